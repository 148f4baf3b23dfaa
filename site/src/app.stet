import ./bench { Bench }
import ./help { Help, Welcome }
import ./keys
import ./rooms { Rooms }
import ./scene { Scene }
import ./session
import ./ticket { Ticket }
import ./tools { Tools }
import ./top_bar { TopBar }

view Page() {
  <div class="page light room-{session.room.name}" on.keydown={keys.press(event)}>
    <TopBar/>
    <main>
      <Welcome/>
      <div class="wall"><Scene/></div>
      <div class="worktop"><Bench/><Tools/><Ticket/></div>
    </main>
    <Rooms/>
    <Help/>
  </div>
}
