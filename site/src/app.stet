import ./scene { Scene }
import ./session

view Page() {
  <div class="page light room-{session.room.name}">
    <header><h1>"The Restless Bubble"</h1></header>
    <main>
      <div class="wall"><Scene/></div>
    </main>
  </div>
}
