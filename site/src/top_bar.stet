import icons { Icon }
import ./rooms

pub view TopBar() {
  <header>
    <h1>"The Restless Bubble"</h1>
    <nav>
      <button on.click={rooms.show()}><Icon name={icons.house}/><span>"Shelves"</span></button>
    </nav>
  </header>
}
