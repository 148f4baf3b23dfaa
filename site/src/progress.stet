// What's kept between visits.
import json { Json }
import ./game { Game, most_stars }
import ./house { shelves }
import ./puzzle { Puzzle }
import ./route { Route }

// The best result on a puzzle, and the latest attempt at it.
data Record { stars: Int where 0 <= it <= most_stars, route: Text, is_helped: Bool }
Record is Json

// Records and the bookmark go by a puzzle's name, so shelves can be added or reordered later.
pub type Progress { records: Map<Text, Record> = Map(), pub bookmark: Text = "" }
pub Progress is Json

pub fn Progress.new() -> Progress { Progress {} }

pub fn Progress.stars(self, name: Str) -> Int { @records.get(name)?.stars else 0 }

pub fn Progress.note(edit self, game: Game) {
  // Playing again, however badly, never loses a star.
  claim every name, record in old @records { @stars(name) >= record.stars }

  name = game.puzzle.name()
  stars = max(@stars(name), game.stars())
  @records[name] = Record { stars, route: game.route.text(), is_helped: game.is_helped }
}

// The saved moves are played again under the rules, and dropped if they don't hold up.
pub fn Progress.resume(self, puzzle: Puzzle) -> Game {
  record = @records.get(puzzle.name()) else return Game(puzzle)
  route = Route.read(record.route) else return Game(puzzle)
  if route.start() != puzzle.start() { return Game(puzzle) }
  var game = Game(puzzle)
  game.is_helped = record.is_helped
  for level in route.levels[1..] {
    game.pencil_row(level.letters)
    game.release() catch _ { return Game(puzzle) }
  }

  game
}

pub fn Progress.has_any_star(self) -> Bool { @records.any((_, record) => record.stars > 0) }

pub fn Progress.house_stars(self) -> Int { shelves.sum(shelf => @stars(shelf.puzzle.name())) }

pub fn Progress.straight_shelves(self) -> Int {
  shelves.count(shelf => @stars(shelf.puzzle.name()) > 0)
}

// Returns the first shelf from `start` on that has never been straightened, going round the house.
pub fn Progress.next_crooked(self, start: Int) -> Int? {
  for step in 0..shelves.size {
    number = (start + step) % shelves.size
    if @stars(shelves[number].puzzle.name()) == 0 { return number }
  }

  none
}
