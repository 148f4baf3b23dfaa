// The daily shelf, which is the same for everyone on a given date.
import random { Rng }
import time { Date }
import ./house { Room, Shelf }
import ./level { Level }
import ./puzzle { Puzzle }
import ./solver { Solver }
import ./words { words_of_size }

const daily_par = 3

// About one pair of words in four makes a puzzle, so this takes only a few tries.
pub fn daily_shelf(date: Date) -> Shelf {
  var rng = random.new(date.day_number())
  room = Room.all[rng.below(Room.all.size)]
  loop {
    if puzzle_from(draw_level(edit rng)) is some(puzzle) { return Shelf { room, puzzle } }
  }
}

// Draws two words that leave the bubble one place from the center.
fn draw_level(edit rng: Rng) -> Level {
  left_size = if rng.below(2) == 0 { 3 } else { 5 }
  left = rng.choice(words_of_size(left_size, :everyday)) else panic("no words")
  right = rng.choice(words_of_size(8 - left_size, :everyday)) else panic("no words")
  Level.of(left + right, left_size) else panic("a listed word wasn't found")
}

// Par has to be within reach of everyday words, and no rarer word may beat it.
fn puzzle_from(start: Level) -> Puzzle? {
  var full = Solver(:full), everyday = Solver(:everyday)
  if full.solve(start, daily_par - 1) is not none { return none }
  Puzzle.of(try everyday.solve(start, daily_par))
}
