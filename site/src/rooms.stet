// The list of every shelf in the house, from which to choose one.
import widgets/dialog
import widgets/toasts
import ./game { most_stars }
import ./house { Room, shelves }
import ./panel { Panel }
import ./session
import ./stars { Stars }

var is_open = false

pub fn show() { @is_open = true }

// The dialog hands the focus back as it closes, so the shelf has to be opened after that.
action choose(number: Int) {
  skip if running

  @is_open = false
  await next_draw()
  session.open(:house(number))
}

action knock_crooked() {
  skip if running

  is_sure = await dialog.confirm(
    "Clear your stars and saved moves from every shelf, in the house and in the calendar?",
    detail: "This can't be undone.",
    accept: "Clear them",
    decline: "Keep them",
    is_destructive: true,
  )

  if not is_sure { return }
  @is_open = false
  await next_draw()
  session.clear_shelves()
  toasts.show("Every shelf is crooked again.")
}

pub view Rooms() {
  if not @is_open { return }

  progress = session.progress

  <Panel title="The house" on.close={@is_open = false}>
    <p class="tally">
      "{progress.straight_shelves()} of {shelves.size} shelves straight, "
      "{progress.house_stars()} of {shelves.size * most_stars} stars"
    </p>
    for room in Room.all {
      <section class="room room-{room.name}" aria-label={room.title}>
        <h3>{room.title}</h3>
        for number, shelf in shelves key number {
          if shelf.room == room { <Choice number={number}/> }
        }
      </section>
    }
    <footer>
      <button disabled={not progress.can_clear()} on.click={knock_crooked()}>
        "Knock them all crooked"
      </button>
    </footer>
  </Panel>
}

view Choice(number: Int) {
  puzzle = shelves[number].puzzle
  stars = session.progress.stars(puzzle.name())
  is_current = session.place == :house(number)

  <button
    class="plain choice"
    class.crooked={stars == 0}
    aria-label="{puzzle.name()}, par {puzzle.par()}, {stars.with_noun("star", "stars")}"
    aria-current={is_current}
    autofocus={is_current}
    on.click={choose(number)}
  >
    <b>{puzzle.name()}</b>
    if stars > 0 { <Stars count={stars}/> } else { <small>"Par {puzzle.par()}"</small> }
  </button>
}
