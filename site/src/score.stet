// The result of a daily win, as it's shared.
import time { Date }
import ./game { Game, most_stars }

// This has nowhere to hold a letter, so its text can't give one away. `bubbles` is where the bubble
// started, and where it was after each move.
pub data Score { day: Date, stars: Int, par: Int, is_helped: Bool, bubbles: List<Int> }

pub fn score_of(game: Game) -> Score? {
  claim (result is not none) == (game.level().is_solved() and game.puzzle.day is not none)
  claim if result is some(score) {
    game.puzzle.day == score.day
      and score.stars == game.stars()
      and score.par == game.puzzle.par()
      and score.bubbles == game.route.levels.map(level => level.bubble)
  }

  // A hint is mentioned just when it cost a star.
  claim if result is some(score) {
    score.is_helped == (score.stars < 2 + Int(game.route.moves() <= score.par))
  }

  Score {
    day: try game.day_won(),
    stars: game.stars(),
    par: game.puzzle.par(),
    is_helped: game.is_helped(),
    bubbles: game.route.levels.map(level => level.bubble),
  }
}

// `address` is the page's own, with no query or fragment.
pub fn Score.text(self, address: Str) -> Text {
  stars = "★".repeat(@stars) + "☆".repeat(most_stars - @stars)
  arrows = List.filled_by(@bubbles.size - 1, move => arrow(@bubbles[move], @bubbles[move + 1]))
  help = if @is_helped { ", with a hint" } else { "" }
  "The Restless Bubble, {@day}\n"
    + "{stars} {arrows.size.with_noun("move", "moves")}, par {@par}{help}: {arrows.join(" ")}\n"
    + "{address}?day={@day}"
}

fn arrow(from: Int, to: Int) -> Text {
  if to < from { "←" } else if to > from { "→" } else { "=" }
}
