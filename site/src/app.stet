import ./bench { Bench }
import ./keys
import ./scene { Scene }
import ./session
import ./ticket { Ticket }
import ./tools { Tools }

view Page() {
  <div class="page light room-{session.room.name}" on.keydown={keys.press(event)}>
    <header><h1>"The Restless Bubble"</h1></header>
    <main>
      <div class="wall"><Scene/></div>
      <div class="worktop"><Bench/><Tools/><Ticket/></div>
    </main>
  </div>
}
