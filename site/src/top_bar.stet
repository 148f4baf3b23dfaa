import icons { Icon }
import widgets/tooltips { Tooltips }
import ./calendar
import ./help
import ./rooms
import ./session
import ./sound
import ./wall_clock

pub view TopBar() {
  <header>
    <h1>"The Restless Bubble"</h1>
    <nav>
      <button on.click={rooms.show()}><Icon name={icons.house}/><span>"Shelves"</span></button>
      <button on.click={session.open(:daily(wall_clock.today()))}>
        <Icon name={icons.sun}/><span>"Daily shelf"</span>
      </button>
      <button on.click={calendar.show()}>
        <Icon name={icons.calendar_days}/><span>"Calendar"</span>
      </button>
      <button on.click={help.show()}>
        <Icon name={icons.circle_question_mark}/><span>"How to play"</span>
      </button>
      <button
        class="icon"
        aria-label="Sound"
        aria-pressed={sound.is_on}
        data-tip={if sound.is_on { "Turn sound off" } else { "Turn sound on" }}
        on.click={sound.toggle()}
      >
        <Icon name={if sound.is_on { icons.volume_2 } else { icons.volume_x }}/>
      </button>
    </nav>
    <Tooltips/>
  </header>
}
