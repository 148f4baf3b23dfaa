// A puzzle can't be made without its solution, so there's no such thing as an unsolvable one.
import time { Date }
import ./level { Level }
import ./route { Route }

const spare_moves = 2

// Earlier days are already saved under their words alone, and no two in 2027 have the same ones.
const first_dated_year = 2028

pub type Puzzle { pub readonly solution: Route, pub readonly allowance: Int, pub day: Date? = none }
  claim @solution.end().is_solved() and not @solution.start().is_solved()
  claim 1 <= @solution.moves() and @allowance == @solution.moves() + 2

// This is none unless the route goes from a crooked shelf to a straight one.
pub fn Puzzle.of(solution: Route) -> Puzzle? {
  claim (result is none) == (solution.start().is_solved() or not solution.end().is_solved())
  claim if result is some(puzzle) { puzzle.solution == solution }

  if solution.start().is_solved() or not solution.end().is_solved() { return none }
  Puzzle { solution, allowance: solution.moves() + spare_moves }
}

pub fn Puzzle.start(self) -> read Level { @solution.start() }

pub fn Puzzle.par(self) -> Int { @solution.moves() }

// A puzzle is saved under the two words that it starts with. A day's has its date as well, since
// another day may draw the same words.
pub fn Puzzle.name(self) -> Text {
  words = @start().text()
  if @day is some(day) and day.year >= first_dated_year { "{words}, {day}" } else { words }
}
