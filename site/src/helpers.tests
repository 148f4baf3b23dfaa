import time { Date }
import ./game { Game }
import ./letters { Letter, read_letters }
import ./level { Level }
import ./puzzle { Puzzle }
import ./route { Route }

pub fn row(text: Str) -> List<Letter> { read_letters(text) else panic("not letters: {text}") }

pub fn level_of(text: Str) -> Level { Level.read(text) else panic("not two words: {text}") }

pub fn puzzle_of(solution: Str) -> Puzzle {
  Puzzle.of(Route.read(solution) else panic("illegal")) else panic("not a solution")
}

// Pencils in a whole row, and lets the bubble go.
pub fn play(edit game: Game, letters: Str) {
  for at, letter in row(letters) { expect game.pencil(at, letter) }
  game.release()
}

pub fn date(text: Str) -> Date { Date.parse(text) else panic("no such day: {text}") }

pub fn solved(puzzle: Puzzle) -> Game {
  var game = Game(puzzle)
  for level in puzzle.solution.levels[1..] {
    game.pencil_row(level.letters)
    game.release()
  }

  game
}
