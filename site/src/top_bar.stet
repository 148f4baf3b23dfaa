import icons { Icon }
import ./help
import ./places { today }
import ./rooms
import ./session

pub view TopBar() {
  <header>
    <h1>"The Restless Bubble"</h1>
    <nav>
      <button on.click={rooms.show()}><Icon name={icons.house}/><span>"Shelves"</span></button>
      <button on.click={session.open(today())}>
        <Icon name={icons.calendar_days}/><span>"Daily shelf"</span>
      </button>
      <button on.click={help.show()}>
        <Icon name={icons.circle_question_mark}/><span>"How to play"</span>
      </button>
    </nav>
  </header>
}
