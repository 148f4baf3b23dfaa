// What takes the keyboard's place once a game has stopped.
import ./rooms
import ./score { score_of }
import ./session
import ./share { CopyResult }
import ./stars { Stars }
import ./streak_counts { StreakCounts }
import ./wording

pub view Solved() {
  game = session.game
  next = session.next_shelf

  <div class="ending">
    <span class="award"><Stars count={game.stars()}/></span>
    <div role="status">
      <h2>
        if next is none and session.place is :house(_) {
          "The whole house is level!"
        } else {
          "Dead level!"
        }
      </h2>
      <p class="verdict">{wording.verdict(game)}</p>
    </div>
    <p class="par-route">
      "The carpenter's way: "<span>{wording.describe_route(game.puzzle.solution)}</span>
    </p>
    if session.place is :daily(_) { <StreakCounts/> }
    <div class="row">
      <button on.click={session.start_over()}>"Play again"</button>
      if score_of(game) is some(score) { <CopyResult class="copy" score={score}/> }
      if next is some(number) {
        <MainButton on.click={session.open(:house(number))}>"Next shelf"</MainButton>
      } else {
        <MainButton on.click={rooms.show()}>"See the house"</MainButton>
      }
    </div>
  </div>
}

pub view OutOfMoves() {
  <div class="ending">
    <div role="status">
      <h2>"Out of moves"</h2>
      <p class="verdict">"The shelf is still crooked. Undoing a move gives it back."</p>
    </div>
    <div class="row">
      <button on.click={session.start_over()}>"Start from the top"</button>
      <MainButton on.click={session.undo()}>"Undo the last move"</MainButton>
    </div>
  </div>
}

// The Enter that made the last move may still be held down, and mustn't press this as well.
view MainButton(children: view(), ...button) {
  <button class="primary" autofocus on.keydown={if event.repeat { event.prevent_default() }} ...>
    children()
  </button>
}
