import widgets/dialog
import widgets/toasts { ToastList }
import ./bench { Bench }
import ./calendar { Calendar }
import ./daily
import ./help { Help, Welcome }
import ./hint
import ./keys
import ./progress
import ./rooms { Rooms }
import ./scene { Scene }
import ./session
import ./share { BrowserCopier, Copier }
import ./solver
import ./ticket { Ticket }
import ./tools { Tools }
import ./top_bar { TopBar }
import ./wording

with Copier = BrowserCopier {}

// No handler can search for a win without going through the function that charges for it.
claim never uses hint.way_to_win except [session.give_hint]
claim never uses solver.Solver.solve except [session.give_hint, daily.daily_shelf]

// No handler can clear the shelves without going through the action that asks first.
claim never uses session.clear_shelves except [rooms.knock_crooked]
claim never uses progress.Progress.clear except [session.clear_shelves]

view Page() {
  <div class="page light room-{session.room.name}" on.keydown={keys.press(event)}>
    <TopBar/>
    <main>
      <BadLink/>
      <Welcome/>
      <div class="wall"><Scene/></div>
      <div class="worktop"><Bench/><Tools/><Ticket/></div>
    </main>
    <Rooms/>
    <Calendar/>
    <Help/>
    <dialog.ConfirmDialog/>
    <ToastList/>
  </div>
}

// This isn't a toast, since it has to show until a shelf is opened.
view BadLink() {
  link = session.followed_link else return
  reason = wording.describe_link(link) else return

  <p class="bad-link" role="alert">{reason}</p>
}
