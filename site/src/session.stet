// What the player is doing now, and everything that they can do about it.
import ./game { Game }
import ./house { shelves }
import ./letters { Letter }
import ./level { Refusal }
import ./wording

pub var shelf_number = 0
pub var game = Game(shelves[0].puzzle)
pub live room = shelves[@shelf_number].room
pub live can_undo = @game.route.moves() > 0 and @game.stage() != :solved

// The tile that the next letter goes on.
pub var cursor = 0

// Why the last thing that the player tried was refused.
pub var complaint: Text? = none

pub fn select(at: Int) {
  @cursor = at
  Window.focus("tile-{at}")
}

// A tapped letter leaves the cursor where it is, so that several can be tried on one tile.
pub fn tap_letter(letter: Letter) {
  _ = pencil(letter)
  select(@cursor)
}

// A typed letter moves the cursor on, so that a whole word can be typed over the old one.
pub fn type_letter(letter: Letter) {
  if pencil(letter) { select(min(@cursor + 1, @game.draft.size - 1)) }
}

fn pencil(letter: Letter) -> Bool {
  if @game.stage() != :playing { return false }
  is_written = @game.pencil(@cursor, letter)
  @complaint = if is_written {
    none
  } else {
    "A move changes two letters at most. Put one back first."
  }

  is_written
}

// Puts back the letter at the cursor, or else the nearest one before it, or else the last one.
pub fn put_back() {
  changed = @game.changed_places()
  at = (changed.last_where(place => place <= @cursor) else changed.last()) else return
  @game.erase(at)
  @complaint = none
  select(at)
}

pub fn put_all_back() {
  @game.erase_all()
  @complaint = none
}

pub fn release() {
  if @game.stage() != :playing { return }
  @complaint = none
  @game.release() catch Refusal(reason) {
    @complaint = if reason is :nothing_happens {
      "On a tie the bubble stays put, so change a letter first."
    } else {
      wording.describe_bad_split(@game)
    }
  }

  if @game.stage() == :playing { select(@cursor) }
}

pub fn undo() {
  if not @can_undo { return }
  @game.undo()
  @complaint = none
  select(@cursor)
}

pub fn start_over() { begin(Game(@game.puzzle)) }

pub fn open_next() {
  @shelf_number = (@shelf_number + 1) % shelves.size
  begin(Game(shelves[@shelf_number].puzzle))
}

fn begin(fresh: Game) {
  @game = fresh
  @complaint = none
  select(0)
}
