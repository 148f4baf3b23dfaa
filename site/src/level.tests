import ./helpers { level_of, row }

fn after(start: Str, letters: Str) -> Text { level_of(start).after_move(row(letters)).text() }

test "the bubble drifts one place toward the lighter end" {
  // WAX is 14 and YAPES is 12, but it's WAXY and APES that have to be words.
  expect after("wax paper", "waxyapes") == "WAXY APES"

  // PLANT is 10 and EXT is 11.
  expect after("plant pot", "plantext") == "PLAN TEXT"
}

test "it's the new letters that are weighed" {
  // BY is 10 and HAND is 9, but with these changes MY is 8 and BAND is 11.
  expect forecast(row("byhand"), 2).drift == :right
  expect forecast(row("myband"), 2)
    == Forecast { left_weight: 8, right_weight: 11, drift: :left, bubble: 1 }
  expect after("by hand", "myband") fails Refusal.not_words
}

test "the bubble stays put on a tie, even away from the center" {
  expect after("my pots", "mypits") == "MY PITS"
  expect not level_of("my pits").is_solved()
}

test "a move may change nothing, so long as the bubble drifts" {
  expect after("jaw spine", "jawspine") == "JAWS PINE"
  expect after("my pots", "mypots") fails Refusal.nothing_happens
}

test "a move is refused unless both pieces are words once the bubble has drifted" {
  expect after("wax paper", "waxtaper") fails Refusal.not_words
  expect after("wax paper", "waxyaper") fails Refusal.not_words
}

test "the bubble can't drift off either end" {
  expect after("a spoon", "aswoon") fails Refusal.not_words
  expect after("spoon a", "swoona") fails Refusal.not_words
}

expect after("tea pot", "seaale") fails Refusal.too_many_changes
expect after("tea pot", each("teapo", "teapots")) fails Refusal.wrong_length

expect level_of("jam jaw").is_solved() == false
expect level_of("jar tax").is_solved()
expect Level.read(each("", "tea", "tea ", " pot", "tea pot pie", "tae pot")) is none
