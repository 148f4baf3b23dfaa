// A puzzle can't be made without its solution, so there's no such thing as an unsolvable one.
import ./level { Level }
import ./route { Route }

const spare_moves = 2

pub type Puzzle { pub readonly solution: Route, pub readonly allowance: Int }
  claim @solution.end().is_solved() and not @solution.start().is_solved()
  claim 1 <= @solution.moves() and @allowance == @solution.moves() + 2

// This is none unless the route goes from a crooked shelf to a straight one.
pub fn Puzzle.of(solution: Route) -> Puzzle? {
  claim (result is none) == (solution.start().is_solved() or not solution.end().is_solved())
  claim if result is some(puzzle) { puzzle.solution == solution }

  if solution.start().is_solved() or not solution.end().is_solved() { return none }
  Puzzle { solution, allowance: solution.moves() + spare_moves }
}

pub fn Puzzle.start(self) -> read Level { @solution.start() }

pub fn Puzzle.par(self) -> Int { @solution.moves() }

// A puzzle goes by the two words that it starts with.
pub fn Puzzle.name(self) -> Text { @start().text() }
