// Hints, which are worked out from wherever the player has got to.
import ./game { Game }
import ./route { Route }
import ./solver { Solver }

// Returns a way to win in the moves that are left, in everyday words if there is one.
pub fn way_to_win(game: Game) -> Route? {
  claim if result is some(route) {
    route.start() == game.level() and route.end().is_solved() and route.moves() <= game.moves_left()
  }

  var everyday = Solver(:everyday)
  if everyday.solve(game.level(), game.moves_left()) is some(route) { return route }
  var full = Solver(:full)
  full.solve(game.level(), game.moves_left())
}
