import ./helpers { level_of, puzzle_of, row }

fn complaint(solution: Str, letters: Str) -> Text {
  var game = Game(puzzle_of(solution))
  for at, letter in row(letters) { expect game.pencil(at, letter) }
  describe_refusal(:not_words, game)
}

expect complaint("jack planes, jacks lakes, packs wakes", "lace")
  == "The word list stops at 6 letters, so the bubble can't drift that far."

expect advice(level_of("spare key")).starts_with("To draw the bubble left, make the left side")
expect advice(level_of("tea pot")).starts_with("The bubble is on the mark.")

expect describe_hint(level_of("jaw spine"), level_of("jaws pine"))
  == "Change nothing at all, and let the bubble drift right."

expect describe_hint(level_of("spar key"), level_of("spa rely")).ends_with("drift left.")

expect describe_hint(level_of("my pots"), level_of("my pits"))
  == "Change the marked letter to make a tie."
