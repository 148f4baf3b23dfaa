// The daily shelf, which is the same for everyone on a given date.
import random { Rng }
import time { Date }
import ./house { Room, Shelf }
import ./level { Level }
import ./puzzle { Puzzle }
import ./route { Route }
import ./solver { Solver, is_made_of, keeps_to }
import ./words { words_of_size }

const daily_par = 3

// About one pair of words in four makes a puzzle, so this takes only a few tries.
pub fn daily_shelf(date: Date) -> Shelf {
  claim is_fair(result.puzzle) and result.puzzle.day == date

  var rng = random.new(date.day_number())
  room = Room.all[rng.below(Room.all.size)]
  loop {
    var puzzle = puzzle_from(draw_level(edit rng)) else continue
    puzzle.day = date
    return Shelf { room, puzzle }
  }
}

// Draws two words that leave the bubble one place from the center.
fn draw_level(edit rng: Rng) -> Level {
  claim is_made_of(result, :everyday)

  left_size = if rng.below(2) == 0 { 3 } else { 5 }
  left = rng.choice(words_of_size(left_size, :everyday)) else panic("no words")
  right = rng.choice(words_of_size(8 - left_size, :everyday)) else panic("no words")
  Level.of(left + right, left_size) else panic("a listed word wasn't found")
}

// Par has to be within reach of everyday words, and no rarer word may beat it.
pub spec fn is_fair(puzzle: Puzzle) -> Bool {
  puzzle.par() == 3
    and is_made_of(puzzle.start(), :everyday)
    and keeps_to(puzzle.solution, :everyday)
    and every route: Route {
      if route.start() == puzzle.start() and route.end().is_solved() { route.moves() >= 3 }
    }
}

fn puzzle_from(start: Level) -> Puzzle? {
  claim if is_made_of(start, :everyday) and result is some(puzzle) { is_fair(puzzle) }

  var full = Solver(:full), everyday = Solver(:everyday)
  if full.solve(start, daily_par - 1) is not none { return none }
  Puzzle.of(try everyday.solve(start, daily_par))
}
