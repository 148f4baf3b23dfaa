// What's kept between visits.
import json { Json }
import ./game { Game, most_stars }
import ./hint_cost { ShelfHint }
import ./house { shelves }
import ./puzzle { Puzzle }
import ./route { Route }

// The best result on a puzzle, and the latest attempt at it in any tab. Its hint is saved as two
// flags, since the first version of the page had only `is_helped`.
data Record {
  stars: Int where 0 <= it <= most_stars,
  route: Text,
  is_helped: Bool,
  has_fresh_hint: Bool = false,
}

Record is Json

fn Record.new(stars: Int, route: Text, hint: ShelfHint) -> Record {
  Record { stars, route, is_helped: hint != :not_taken, has_fresh_hint: hint == :owed }
}

fn Record.hint(self) -> ShelfHint {
  if @has_fresh_hint { :owed } else if @is_helped { :paid_for } else { :not_taken }
}

fn Record.is_won(self) -> Bool {
  Route.read(@route) is some(route) and route.end().is_solved()
}

// Moves are slow to read, so they're read only where they can matter.
fn Record.hint_after_restart(self) -> ShelfHint {
  @hint().after_restart(@hint() == :paid_for and @is_won())
}

// What the player has done to a game, or in the case of a restart, has asked for.
pub type Deed = play | hint | restart

// Records and the bookmark go by a puzzle's name, so shelves can be added or reordered later.
pub type Progress { records: Map<Text, Record> = Map(), pub bookmark: Text = "" }
pub Progress is Json

pub fn Progress.new() -> Progress { Progress {} }

pub fn Progress.names(self) -> List<Text> { @records.keys() }

pub fn Progress.stars(self, name: Str) -> Int { @records.get(name)?.stars else 0 }

pub fn Progress.has_moves(self, name: Str) -> Bool {
  record = @records.get(name) else return false
  Route.read(record.route) is some(route) and route.moves() > 0
}

pub fn Progress.hint(self, name: Str) -> ShelfHint { @records.get(name)?.hint() else :not_taken }

// The game's shelf keeps the better of its stars and the game's, and the others keep their own.
pub spec fn adds_stars(before: Progress, game: Game, after: Progress) -> Bool {
  every name: Text {
    after.stars(name)
      == max(before.stars(name), if name == game.puzzle.name() { game.stars() } else { 0 })
  }
}

// Records a deed, and returns the game to go on with. Another tab may have taken a hint or wiped
// one since this game was last noted, so the record says whether there is one, unless this game
// took it.
pub fn Progress.note(edit self, game: Game, deed: Deed) -> Game {
  spec shelf = game.puzzle.name()
  spec is_won = game.level().is_solved()
  spec had_own_hint = game.hint == :its_own
  spec was_owed = old @hint(shelf) == :owed or had_own_hint
  spec was_helped = old @hint(shelf) != :not_taken or had_own_hint

  // The game is left as it is, unless it's restarted.
  claim result.puzzle == game.puzzle
  claim if deed == :restart {
    result.route.moves() == 0 and result.draft == game.puzzle.start().letters
  } else {
    result.route == game.route and result.draft == game.draft
  }

  // Its moves are the ones that are saved.
  claim @records.get(shelf)?.route == result.route.text()

  // A hint counts from when it's taken, and is wiped only by playing again after a later win.
  claim result.is_helped() == (@hint(shelf) != :not_taken)
  claim result.is_helped() == match deed {
    :play => was_helped
    :hint => true
    :restart => was_helped and (was_owed or not is_won)
  }

  claim (@hint(shelf) == :owed) == ((deed == :hint or was_owed) and result.stars() == 0)

  // Whichever tab it comes from, the first win after a hint doesn't earn all three stars.
  claim if was_owed {
    result.stars() < 3 and (result.stars() > 0 or @hint(shelf) == :owed)
  }

  // A game that took a hint pays for it when it's won, whatever has become of the record.
  claim (result.hint == :its_own) == ((deed == :hint or had_own_hint) and result.stars() == 0)
  claim if had_own_hint { result.stars() < 3 }

  // The shelf keeps its best result, so no star is lost, and no other shelf is touched.
  claim adds_stars(old self, result, self)
  claim every other: Text {
    other == shelf or @records.get(other) == (old @records).get(other)
  }

  // Nothing but a win adds a star, so playing again can't bring back stars that were cleared.
  claim if deed == :restart or not is_won {
    every any_shelf: Text { @stars(any_shelf) == old @stars(any_shelf) }
  }

  name = game.puzzle.name()
  has_own_hint = deed == :hint or game.hint == :its_own
  var hint = if has_own_hint { ShelfHint.owed } else { @hint(name) }
  if deed == :restart { hint = hint.after_restart(game.stage() == :solved) }
  var noted = if deed == :restart { Game(game.puzzle) } else { copy game }
  if noted.stage() == :solved { hint = hint.after_win() }
  noted.hint = if has_own_hint and hint == :owed { :its_own } else { hint.for_game() }
  @records[name] = Record(max(@stars(name), noted.stars()), noted.route.text(), hint)
  noted
}

// Takes the stars and the moves off every shelf.
pub fn Progress.clear(edit self) {
  claim every name: Text { @stars(name) == 0 and not @has_moves(name) }
  claim every puzzle: Puzzle {
    @resume(puzzle).level() == puzzle.start() and @resume(puzzle).moves_left() == puzzle.allowance
  }

  // A hint goes only if it's paid for and the saved game is a win.
  claim every name: Text {
    @hint(name) == match (old @records).get(name) {
      some(record) if record.hint() == :paid_for and record.is_won() => ShelfHint.not_taken
      else => old @hint(name)
    }
  }

  // Clearing is no way to take a hint for free.
  claim every name: Text { (@hint(name) == :owed) == (old @hint(name) == :owed) }

  @records.retain((_, record) => record.hint_after_restart() != :not_taken)
  for _, edit record in @records {
    record.stars = 0
    record.route = ""
  }
}

// The saved moves are played again under the rules, and dropped if they don't hold up. A hint is
// kept either way.
pub fn Progress.resume(self, puzzle: Puzzle) -> Game {
  claim result.puzzle == puzzle and result.is_helped() == (@hint(puzzle.name()) != :not_taken)

  var game = @replay(puzzle) else Game(puzzle)
  game.hint = @hint(puzzle.name()).for_game()
  game
}

fn Progress.replay(self, puzzle: Puzzle) -> Game? {
  record = try @records.get(puzzle.name())
  route = try Route.read(record.route)
  if route.start() != puzzle.start() { return none }
  var game = Game(puzzle)
  for level in route.levels[1..] {
    game.pencil_row(level.letters)
    game.release() catch _ { return none }
  }

  game
}

pub fn Progress.has_any_star(self) -> Bool { @records.any((_, record) => record.stars > 0) }

pub fn Progress.can_clear(self) -> Bool {
  claim result == any name: Text { @stars(name) > 0 or @has_moves(name) }

  @has_any_star() or @records.any((name, _) => @has_moves(name))
}

pub fn Progress.house_stars(self) -> Int { shelves.sum(shelf => @stars(shelf.puzzle.name())) }

pub fn Progress.straight_shelves(self) -> Int {
  shelves.count(shelf => @stars(shelf.puzzle.name()) > 0)
}

// Returns the first shelf from `start` on that has never been straightened, going round the house.
pub fn Progress.next_crooked(self, start: Int) -> Int? {
  for step in 0..shelves.size {
    number = (start + step) % shelves.size
    if @stars(shelves[number].puzzle.name()) == 0 { return number }
  }

  none
}
