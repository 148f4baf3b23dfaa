// How crooked the shelf looks.
import ./game { Game }

// Returns the shelf's slope in tenths of a degree, which is positive when its right end is lower.
pub fn tilt(game: Game) -> Int {
  spec weights = game.forecast()
  spec is_solved = game.stage() == :solved
  claim (result == 0) == is_solved
  claim if not is_solved and weights.right_weight > weights.left_weight { result > 0 }
  claim if not is_solved and weights.right_weight < weights.left_weight { result < 0 }

  if game.stage() == :solved { return 0 }
  forecast = game.forecast()
  surplus = forecast.right_weight - forecast.left_weight
  slope = 12 + 3 * min(surplus.abs(), 9)
  if surplus != 0 {
    return if surplus > 0 { slope } else { -slope }
  }

  // A tie isn't yet a win, so the shelf stays a little high at the bubble's end.
  if game.level().bubble > game.level().center() { -7 } else { 7 }
}
