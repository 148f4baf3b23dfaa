// What's kept between visits.
import json { Json }
import ./game { Game, most_stars }
import ./house { shelves }
import ./puzzle { Puzzle }
import ./route { Route }

// The best result on a puzzle, and the latest attempt at it in any tab.
data Record {
  stars: Int where 0 <= it <= most_stars,
  route: Text,
  is_helped: Bool,
  // A hint has been taken since the last win, so there's nothing yet that can wipe it.
  has_fresh_hint: Bool = false,
}

Record is Json

fn Record.is_won(self) -> Bool {
  Route.read(@route) is some(route) and route.end().is_solved()
}

// What the player has done to a game, or in the case of a restart, has asked for.
pub type Deed = play | hint | restart

// Records and the bookmark go by a puzzle's name, so shelves can be added or reordered later.
pub type Progress { records: Map<Text, Record> = Map(), pub bookmark: Text = "" }
pub Progress is Json

pub fn Progress.new() -> Progress { Progress {} }

pub fn Progress.names(self) -> List<Text> { @records.keys() }

pub fn Progress.stars(self, name: Str) -> Int { @records.get(name)?.stars else 0 }

pub fn Progress.has_moves(self, name: Str) -> Bool {
  record = @records.get(name) else return false
  Route.read(record.route) is some(route) and route.moves() > 0
}

pub fn Progress.has_fresh_hint(self, name: Str) -> Bool {
  @records.get(name)?.has_fresh_hint else false
}

pub fn Progress.is_helped(self, name: Str) -> Bool {
  @has_fresh_hint(name) or (@records.get(name)?.is_helped else false)
}

// The game's shelf keeps the better of its stars and the game's, and the others keep their own.
pub spec fn adds_stars(before: Progress, game: Game, after: Progress) -> Bool {
  every name: Text {
    after.stars(name)
      == max(before.stars(name), if name == game.puzzle.name() { game.stars() } else { 0 })
  }
}

// Records a deed, and returns the game to go on with. Another tab may have taken a hint or wiped
// one since this game was last noted, so the record says whether there is one, unless this game
// took it.
pub fn Progress.note(edit self, game: Game, deed: Deed) -> Game {
  spec shelf = game.puzzle.name()
  spec is_won = game.level().is_solved()
  spec had_fresh_hint = old @has_fresh_hint(shelf) or game.owes_for_hint
  spec was_helped = old @is_helped(shelf) or game.owes_for_hint

  // The game is left as it is, unless it's restarted.
  claim result.puzzle == game.puzzle
  claim if deed == :restart {
    result.route.moves() == 0
  } else {
    result.route == game.route and result.draft == game.draft
  }

  // Its moves are the ones that are saved.
  claim @records.get(shelf)?.route == result.route.text()

  // A hint is marked when it's taken, and wiped only by playing again after a later win.
  claim result.is_helped == @is_helped(shelf)
  claim @is_helped(shelf) == match deed {
    :play => was_helped
    :hint => true
    :restart => was_helped and (had_fresh_hint or not is_won)
  }

  claim @has_fresh_hint(shelf) == ((deed == :hint or had_fresh_hint) and result.stars() == 0)

  // Whichever tab it comes from, the first win after a hint doesn't earn all three stars.
  claim if had_fresh_hint {
    result.stars() < 3 and (result.stars() > 0 or @has_fresh_hint(shelf))
  }

  // A game that took a hint pays for it when it's won, whatever has become of the record.
  claim result.owes_for_hint == ((deed == :hint or game.owes_for_hint) and result.stars() == 0)
  claim if game.owes_for_hint { result.stars() < 3 }

  // The shelf keeps its best result, and no other shelf is touched.
  claim @stars(shelf) == max(old @stars(shelf), result.stars())
  claim adds_stars(old self, result, self)
  claim every other: Text {
    other == shelf or @records.get(other) == (old @records).get(other)
  }

  // Playing again, however badly, never loses a star.
  claim every name, record in old @records { @stars(name) >= record.stars }

  // Nothing but a win adds one, so playing again can't bring back stars that were cleared.
  claim if deed == :restart or not is_won {
    every any_shelf: Text { @stars(any_shelf) == old @stars(any_shelf) }
  }

  name = game.puzzle.name()
  owes_for_hint = deed == :hint or game.owes_for_hint
  has_fresh_hint = owes_for_hint or @has_fresh_hint(name)
  var current = copy game
  current.is_helped = @is_helped(name)
  var noted = if deed == :restart { current.restarted() } else { current }
  if has_fresh_hint { noted.is_helped = true }
  noted.owes_for_hint = owes_for_hint and noted.stage() != :solved
  @records[name] = Record {
    stars: max(@stars(name), noted.stars()),
    route: noted.route.text(),
    is_helped: noted.is_helped,
    has_fresh_hint: has_fresh_hint and noted.stage() != :solved,
  }

  noted
}

// Takes the stars and the moves off every shelf. A hint goes only where Play again would wipe it.
pub fn Progress.clear(edit self) {
  claim every name: Text { @stars(name) == 0 and not @has_moves(name) }
  claim every puzzle: Puzzle {
    @resume(puzzle).level() == puzzle.start() and @resume(puzzle).moves_left() == puzzle.allowance
  }

  claim every name: Text {
    @is_helped(name)
      == (old @has_fresh_hint(name)
        or ((old @records).get(name) is some(record) and record.is_helped and not record.is_won()))
  }

  // Clearing is no way to take a hint for free.
  claim every name: Text { @has_fresh_hint(name) == old @has_fresh_hint(name) }

  @records.retain(
    (_, record) => record.has_fresh_hint or (record.is_helped and not record.is_won())
  )
  for _, edit record in @records {
    record.stars = 0
    record.route = ""
  }
}

// The saved moves are played again under the rules, and dropped if they don't hold up. A hint is
// kept either way.
pub fn Progress.resume(self, puzzle: Puzzle) -> Game {
  claim result.puzzle == puzzle and result.is_helped == @is_helped(puzzle.name())

  var game = @replay(puzzle) else Game(puzzle)
  game.is_helped = @is_helped(puzzle.name())
  game
}

fn Progress.replay(self, puzzle: Puzzle) -> Game? {
  record = try @records.get(puzzle.name())
  route = try Route.read(record.route)
  if route.start() != puzzle.start() { return none }
  var game = Game(puzzle)
  for level in route.levels[1..] {
    game.pencil_row(level.letters)
    game.release() catch _ { return none }
  }

  game
}

pub fn Progress.has_any_star(self) -> Bool { @records.any((_, record) => record.stars > 0) }

pub fn Progress.can_clear(self) -> Bool {
  claim result == any name: Text { @stars(name) > 0 or @has_moves(name) }

  @has_any_star() or @records.any((name, _) => @has_moves(name))
}

pub fn Progress.house_stars(self) -> Int { shelves.sum(shelf => @stars(shelf.puzzle.name())) }

pub fn Progress.straight_shelves(self) -> Int {
  shelves.count(shelf => @stars(shelf.puzzle.name()) > 0)
}

// Returns the first shelf from `start` on that has never been straightened, going round the house.
pub fn Progress.next_crooked(self, start: Int) -> Int? {
  for step in 0..shelves.size {
    number = (start + step) % shelves.size
    if @stars(shelves[number].puzzle.name()) == 0 { return number }
  }

  none
}
