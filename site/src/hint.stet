// Hints, which are worked out from wherever the player has got to.
import ./game { Game }
import ./route { Route }
import ./solver { Solver, keeps_to, wins_from }

// Returns a way to win in the moves that are left, in everyday words if there is one.
pub fn way_to_win(game: Game) -> Route? {
  claim if result is some(route) {
    route.start() == game.level() and route.end().is_solved() and route.moves() <= game.moves_left()
  }

  // "It can't be done from here" is never said while any run of legal moves could still win.
  claim every other: Route {
    if other.start() == game.level()
        and other.end().is_solved()
        and other.moves() <= game.moves_left() {
      result is not none
    }
  }

  // A hint costs its own star and no other, so it makes par if any run of legal moves still could.
  claim every other: Route {
    if other.start() == game.level()
        and other.end().is_solved()
        and game.route.moves() + other.moves() <= game.puzzle.par() {
      result is some(route) and game.route.moves() + route.moves() <= game.puzzle.par()
    }
  }

  // If everyday words can win, it's one of their shortest ways.
  claim every other: Route {
    if wins_from(game.level(), other, :everyday) and other.moves() <= game.moves_left() {
      result is some(route) and keeps_to(route, :everyday) and route.moves() <= other.moves()
    }
  }

  var everyday = Solver(:everyday)
  if everyday.solve(game.level(), game.moves_left()) is some(route) { return route }

  // Any legal move leaves words of the full list, so this search leaves nothing out.
  prove every other: Route { keeps_to(other, :full) }
  var full = Solver(:full)
  full.solve(game.level(), game.moves_left())
}
