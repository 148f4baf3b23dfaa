// What the player is doing now, and everything that they can do about it.
import browser
import router
import time { Date }
import ./backup
import ./game { Game }
import ./hint { way_to_win }
import ./letters { Letter, changed_places }
import ./level { Level, Refusal }
import ./link { Link, read_link }
import ./marks { marked_days }
import ./places { Place, bookmark_for, bookmarked_place, shelf_at }
import ./progress { Deed }
import ./sound
import ./tab_sync
import ./wall_clock
import ./wording

pub live progress = tab_sync.saves.progress
pub live marked = marked_days(tab_sync.saves.marks, @progress)

// The link that the page was opened by. It stays in the address, for a reload to find.
pub var followed_link: Link? =
  router.query("day").map(text => read_link(text, wall_clock.shown_date))

live linked_place: Place? = if @followed_link is some(:opens(day)) { :daily(day) } else { none }

pub var place = opening_place(wall_clock.shown_date)
live shelf = shelf_at(@place)
pub var game = saved_game()
pub live room = @shelf.room
pub live next_shelf = @progress.next_crooked(if @place is :house(number) { number + 1 } else { 0 })
pub live has_pencilled = not @game.pencilled_places().is_empty()
pub live can_undo = @has_pencilled or (@game.route.moves() > 0 and @game.stage() != :solved)

// The tile that the next letter goes on.
pub var cursor = 0

// Why the last thing that the player tried was refused. A toast would be too far from the letters.
pub var complaint: Text? = none

// Where the next move leads, if the player has asked for a hint.
pub var suggestion: Level? = none

pub live marked_tiles =
  @suggestion.map(next => changed_places(@game.level().letters, next.letters)) else []

fn opening_place(today: Date) -> Place { @linked_place else bookmarked_place(@progress, today) }

fn saved_game() -> Game { @progress.resume(@shelf.puzzle) }

task reopen_after_kill {
  await until backup.is_restored
  @place = opening_place(wall_clock.today())
  @game = saved_game()
  start_turn(at_tile: 0)
}

pub fn select(at: Int) {
  @cursor = at
  Window.focus("tile-{at}")
}

// On a short screen, scrolling to the tile would take the keys from under the player's finger.
fn select_without_scrolling(at: Int) {
  @cursor = at
  if document.get_element_by_id("tile-{at}") is some(tile) { tile.focus(prevent_scroll: true) }
}

// A tapped letter leaves the cursor where it is, so that several can be tried on one tile.
pub fn tap_letter(letter: Letter) {
  _ = pencil(letter)
  select_without_scrolling(@cursor)
}

// A typed letter moves the cursor on, so that a whole word can be typed over the old one.
pub fn type_letter(letter: Letter) {
  if pencil(letter) { select(min(@cursor + 1, @game.draft.size - 1)) }
}

fn pencil(letter: Letter) -> Bool {
  if @game.stage() != :playing { return false }
  if not @game.pencil(@cursor, letter) {
    complain("A move changes two letters at most. Put one back first.")
    return false
  }

  @complaint = none
  sound.knock(letter)
  true
}

fn complain(reason: Str) {
  @complaint = reason
  sound.thud()
}

// Puts back the letter at the cursor, or else the nearest one before it, or else the last one.
pub fn put_back() {
  pencilled = @game.pencilled_places()
  at = (pencilled.last_where(tile => tile <= @cursor) else pencilled.last()) else return
  @game.erase(at)
  @complaint = none
  select_without_scrolling(at)
}

pub fn put_all_back() {
  @game.erase_all()
  @complaint = none
}

pub fn release() {
  drift = @game.forecast().drift
  @game.release() catch failure {
    if failure is Refusal(reason) {
      complain(wording.describe_refusal(reason, @game))
      select(@cursor)
    }

    return
  }

  save(:play)
  if @game.stage() == :solved { sound.chime() } else { sound.glug(drift) }
  start_turn(at_tile: @cursor)
}

// Pencilled letters are the latest thing that was done, so they're undone before any move is.
pub fn undo() {
  if @has_pencilled {
    put_all_back()
    select(@cursor)
  } else if @can_undo {
    @game.undo()
    save(:play)
    start_turn(at_tile: @cursor)
  }
}

// The first press marks the tiles to change, and the second pencils the letters in.
pub fn give_hint() {
  if @game.stage() != :playing { return }
  @complaint = none
  if @suggestion is some(next) {
    save(:hint)
    @game.pencil_row(next.letters)
  } else if way_to_win(@game) is some(route) {
    save(:hint)
    @game.erase_all()
    @suggestion = route.levels[1]
    @cursor = @marked_tiles.first() else @cursor
  } else {
    complain(
      "It can't be done from here in {@game.moves_left().with_noun("move", "moves")}. Try Undo."
    )
  }

  select(@cursor)
}

pub fn start_over() {
  save(:restart)
  start_turn(at_tile: 0)
}

// The game is read inside a change, which sees what's newest even if this tab has been asleep.
pub fn open(destination: Place) {
  if @linked_place != destination { forget_link() }
  @place = destination
  (puzzle, bookmark) = (@shelf.puzzle, bookmark_for(@place))
  @game = tab_sync.change(it => {
    it.progress.bookmark = bookmark
    it.progress.resume(puzzle)
  })

  start_turn(at_tile: 0)
}

pub fn clear_shelves() {
  tab_sync.change(it => it.clear())
  open(:house(0))
}

fn forget_link() {
  if @followed_link is none { return }
  @followed_link = none
  router.replace(Href.on_this_site(window.location.pathname) else "/")
}

fn start_turn(at_tile: Int) {
  @cursor = at_tile
  @complaint = none
  @suggestion = none
  if @game.stage() == :playing { select(@cursor) }
}

fn save(deed: Deed) {
  (played, bookmark, today) = (@game, bookmark_for(@place), wall_clock.today())
  @game = tab_sync.change(it => {
    it.progress.bookmark = bookmark
    it.note(played, deed, today)
  })
}
