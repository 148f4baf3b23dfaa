// What the page says about a game.
import ./game { Game }
import ./letters { count_changes, spell, total_weight }
import ./level { Forecast, Level, Refusal }
import ./link { Link }
import ./route { Route }
import ./words { is_word, longest_word }

pub fn describe_forecast(forecast: Forecast) -> Text {
  (left, right) = (forecast.left_weight, forecast.right_weight)
  match forecast.drift {
    :left => "{left} against {right}, so the bubble will drift left:"
    :stay => "{left} against {right}, so the bubble will stay put:"
    :right => "{left} against {right}, so the bubble will drift right:"
  }
}

// Says what would bring the bubble closer to a win.
pub fn advice(level: Level) -> Text {
  if level.bubble == level.center() {
    "The bubble is on the mark. Change up to two letters so that both words weigh the same."
  } else if level.bubble < level.center() {
    "To draw the bubble right, make the right side lighter. A tie holds it where it is."
  } else {
    "To draw the bubble left, make the left side lighter. A tie holds it where it is."
  }
}

// Says why the pencilled letters don't make a move.
pub fn describe_refusal(reason: Refusal, game: Game) -> Text {
  if reason is :nothing_happens {
    return "On a tie the bubble stays put, so change a letter first."
  }

  bubble = game.forecast().bubble
  (left, right) = (game.draft[..bubble], game.draft[bubble..])
  if left.is_empty() or right.is_empty() {
    "The bubble would drift off the end, and it needs a word on each side."
  } else if max(left.size, right.size) > longest_word {
    "The word list stops at {longest_word} letters, so the bubble can't drift that far."
  } else if not is_word(left) and not is_word(right) {
    "Neither {spell(left)} nor {spell(right)} is in the word list."
  } else {
    "{spell(if is_word(left) { right } else { left })} isn't in the word list."
  }
}

// Says what the next move does, without giving its letters away.
pub fn describe_hint(from: Level, to: Level) -> Text {
  change = match count_changes(from.letters, to.letters) {
    0 => "Change nothing at all"
    1 => "Change the marked letter"
    else => "Change the two marked letters"
  }

  if to.bubble == from.bubble {
    "{change} to make a tie."
  } else {
    "{change}, and let the bubble drift {if to.bubble < from.bubble { "left" } else { "right" }}."
  }
}

// Sums up a solved game.
pub fn verdict(game: Game) -> Text {
  level = game.level()
  (left, right) = (level.letters[..level.bubble], level.letters[level.bubble..])
  over = game.route.moves() - game.puzzle.par()
  score = if over > 0 { "{over} over par" } else { "right on par" }
  help = if game.is_helped() { ", with a hint" } else { "" }
  "{spell(left)} and {spell(right)} weigh {total_weight(left)} each. "
    + "You took {game.route.moves().with_noun("move", "moves")}, {score}{help}."
}

// The space in each level is one that doesn't break, so a line never ends between its two words.
pub fn describe_route(route: Route) -> Text {
  route.levels.map(level => level.text().replace(" ", "\u{a0}")).join(" → ")
}

// Says why a link didn't open a shelf, if it didn't.
pub fn describe_link(link: Link) -> Str? {
  match link {
    :opens(_) => none
    :not_up_yet => "That day's shelf isn't up yet."
    :no_such_shelf => "There's no shelf for that day."
  }
}
