import ./helpers { play, puzzle_of, row }
import ./level { Refusal }

fn tea_pot() -> Game { Game(puzzle_of("tea pot, tip pot")) }

test "a third change is refused until another is erased" {
  var game = tea_pot()
  expect game.pencil(0, 's') and game.pencil(3, 'h')
  expect not game.pencil(5, 'p')
  expect game.pencil(3, 'd') and game.pencil(5, 't')
  expect game.draft == row("seadot") and game.pencilled_places() == [0, 3]
  game.erase(0)
  expect game.pencil(5, 'g')
  expect game.draft == row("teadog")
  game.erase_all()
  expect game.draft == row("teapot")
}

test "a refused move costs nothing, and keeps the pencilled letters" {
  var game = tea_pot()
  expect play(edit game, "zeapot") fails Refusal.not_words
  expect game.moves_left() == 3 and game.draft == row("zeapot")
}

test "a solved game takes no more letters or moves" {
  var game = tea_pot()
  play(edit game, "tippot")
  expect game.stage() == :solved
  expect not game.pencil(1, 'o')
  expect game.release() fails GameOver {}
}

test "the last allowed move can win" {
  var game = tea_pot()
  for letters in ["tospot", "jotpot", "jotbow"] { play(edit game, letters) }
  expect game.moves_left() == 0 and game.stage() == :solved
}

test "when the moves run out the game stops, until one is undone" {
  var game = tea_pot()
  for letters in ["tospot", "myspot", "myshot"] { play(edit game, letters) }
  expect game.stage() == :out_of_moves
  expect not game.pencil(5, 'p')
  expect game.release() fails GameOver {}
  game.undo()
  expect game.stage() == :playing and game.moves_left() == 1 and game.draft == row("myspot")
}

test "a win earns a star, with one more for par and one more for taking no hint" {
  (moves, hint, stars) = each(
    ("tippot", GameHint.not_taken, 3),
    ("tippot", GameHint.from_shelf, 2),
    ("tippot", GameHint.its_own, 2),
    ("tospot jotpot jotbow", GameHint.not_taken, 2),
    ("tospot jotpot jotbow", GameHint.from_shelf, 1),
    ("tospot jotpot", GameHint.not_taken, 0),
  )

  var game = tea_pot()
  game.hint = hint
  for letters in moves.words() { play(edit game, letters) }
  expect game.stars() == stars
}

test "undoing a move doesn't wipe a hint" {
  var game = tea_pot()
  game.hint = :from_shelf
  play(edit game, "tospot")
  game.undo()
  play(edit game, "tippot")
  expect game.stars() == 2
}
