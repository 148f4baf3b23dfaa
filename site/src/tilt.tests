import ./helpers { puzzle_of }

test "the shelf leans to the heavier side, and is straight only once the move is made" {
  var game = Game(puzzle_of("tea pot, tip pot"))
  expect tilt(game) == 18
  expect game.pencil(0, 'z')
  expect tilt(game) == -24
  expect game.pencil(0, 't') and game.pencil(1, 'i') and game.pencil(2, 'p')
  expect tilt(game) == 7
  game.release()
  expect tilt(game) == 0
}
