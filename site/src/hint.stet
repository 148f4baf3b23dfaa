// Hints, which are worked out from wherever the player has got to.
import ./game { Game }
import ./level { Level }
import ./route { Route }
import ./solver { Solver, keeps_to, wins_from }

// Returns a way to win in the moves that are left. Par comes first, and then everyday words.
pub fn way_to_win(game: Game) -> Route? {
  claim if result is some(route) {
    route.start() == game.level() and route.end().is_solved() and route.moves() <= game.moves_left()
  }

  // "It can't be done from here" is never said while any run of legal moves could still win.
  claim every other: Route {
    if other.start() == game.level()
        and other.end().is_solved()
        and other.moves() <= game.moves_left() {
      result is not none
    }
  }

  // A hint costs its own star and no other, so it makes par if any run of legal moves still could.
  claim every other: Route {
    if other.start() == game.level()
        and other.end().is_solved()
        and game.route.moves() + other.moves() <= game.puzzle.par() {
      result is some(route) and game.route.moves() + route.moves() <= game.puzzle.par()
    }
  }

  // If everyday words can win, it's one of their shortest ways, unless rarer ones save par.
  claim every other: Route {
    if wins_from(game.level(), other, :everyday) and other.moves() <= game.moves_left() {
      result is some(route)
        and route.moves() <= other.moves()
        and (keeps_to(route, :everyday)
          or route.moves() <= game.puzzle.par() - game.route.moves() < other.moves())
    }
  }

  // Any legal move leaves words of the full list, so a search of that leaves nothing out.
  prove every other: Route { keeps_to(other, :full) }
  moves_to_par = game.puzzle.par() - game.route.moves()
  if moves_to_par > 0 and way_within(game.level(), moves_to_par) is some(route) { return route }
  way_within(game.level(), game.moves_left())
}

fn way_within(start: Level, most_moves: Size) -> Route? {
  var everyday = Solver(:everyday)
  if everyday.solve(start, most_moves) is some(route) { return route }
  var full = Solver(:full)
  full.solve(start, most_moves)
}
