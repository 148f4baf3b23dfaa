// The carpenter's level, and what a move does to it.
import ./letters { Letter, count_changes, read_letters, spell, total_weight }
import ./words { is_word }

pub const most_changes = 2

// `bubble` is the number of letters to the bubble's left.
pub type Level { pub readonly letters: List<Letter>, pub readonly bubble: Int }
  claim 0 < @bubble < @letters.size
  claim is_word(@letters[..@bubble]) and is_word(@letters[@bubble..])

pub table Drift | step: Int {
  left          | -1
  stay          | 0
  right         | 1
}

// What the bubble would do among some letters, whether or not that would leave two words.
pub data Forecast { left_weight: Int, right_weight: Int, drift: Drift, bubble: Int }

pub type Refusal = wrong_length | too_many_changes | not_words | nothing_happens

// This is none unless the bubble has a word on each side.
pub fn Level.of(letters: [Letter], bubble: Int) -> Level? {
  claim (result is not none) == splits_into_words(letters, bubble)
  claim if result is some(level) { level.letters == letters and level.bubble == bubble }

  if not splits_into_words(letters, bubble) { return none }
  Level { letters, bubble }
}

// Reads two words with a space between them, as `text` writes them.
pub fn Level.read(text: Str) -> Level? {
  (left, right) = text.cut(' ')
  Level.of(try read_letters(left + try right), left.size)
}

pub fn Level.text(self) -> Text { "{spell(@letters[..@bubble])} {spell(@letters[@bubble..])}" }

fn splits_into_words(letters: [Letter], bubble: Int) -> Bool {
  0 < bubble < letters.size and is_word(letters[..bubble]) and is_word(letters[bubble..])
}

pub fn Level.center(self) -> Int { @letters.size / 2 }

pub fn Level.is_solved(self) -> Bool {
  claim result
    == (@letters[..@bubble].size == @letters[@bubble..].size
      and total_weight(@letters[..@bubble]) == total_weight(@letters[@bubble..]))

  2 * @bubble == @letters.size and forecast(@letters, @bubble).drift == :stay
}

pub fn forecast(letters: [Letter], bubble: Int) -> Forecast {
  require 0 < bubble < letters.size
  claim result.left_weight == total_weight(letters[..bubble])
  claim result.right_weight == total_weight(letters[bubble..])
  claim result.bubble == destination(letters, bubble)
  claim result.bubble == bubble + result.drift.step

  left_weight = total_weight(letters[..bubble])
  right_weight = total_weight(letters[bubble..])
  drift: Drift = if left_weight == right_weight {
    :stay
  } else if left_weight < right_weight {
    :left
  } else {
    :right
  }

  Forecast { left_weight, right_weight, drift, bubble: bubble + drift.step }
}

// Returns the level after its row is replaced by `letters` and the bubble has drifted.
pub fn Level.after_move(self, letters: [Letter]) -> Level {
  claim succeeds == is_legal(self, letters)
  claim if succeeds { result.letters == letters and is_move(self, result) }

  if letters.size != @letters.size { fail Refusal.wrong_length }
  if count_changes(@letters, letters) > most_changes { fail Refusal.too_many_changes }
  bubble = forecast(letters, @bubble).bubble
  if bubble == @bubble and letters == @letters { fail Refusal.nothing_happens }
  Level.of(letters, bubble) else fail Refusal.not_words
}

// The rules of a move, as the brief gives them. The new letters are weighed on each side of where
// the bubble was, and it goes one place toward the lighter end.
pub spec fn destination(letters: [Letter], bubble: Int) -> Int {
  require 0 <= bubble <= letters.size

  surplus = total_weight(letters[..bubble]) - total_weight(letters[bubble..])
  if surplus > 0 { bubble + 1 } else if surplus < 0 { bubble - 1 } else { bubble }
}

pub spec fn is_legal(from: Level, letters: [Letter]) -> Bool {
  if letters.size != from.letters.size { return false }
  to = destination(letters, from.bubble)
  range_list(0, letters.size).count(at => from.letters[at] != letters[at]) <= 2
    and is_word(letters[..to])
    and is_word(letters[to..])
    and (to != from.bubble or letters != from.letters)
}

pub spec fn is_move(from: Level, to: Level) -> Bool {
  is_legal(from, to.letters) and to.bubble == destination(to.letters, from.bubble)
}

// Whatever the player does, the bubble never jumps, and never goes toward the heavier side.
pub proof fn drifts_fairly(from: Level, to: Level) {
  require is_move(from, to)

  spec left = total_weight(to.letters[..from.bubble])
  spec right = total_weight(to.letters[from.bubble..])
  claim from.bubble - 1 <= to.bubble <= from.bubble + 1
  claim if left >= right { to.bubble >= from.bubble }
  claim if left <= right { to.bubble <= from.bubble }
}

// A bubble that drifts hands one more letter to the side that was already heavier. So it never
// arrives at the center in balance, and the winning move is always a tie. The help says so, and
// the solver counts on it.
pub proof fn only_a_tie_wins(from: Level, to: Level) {
  require is_move(from, to) and to.is_solved()
  claim to.bubble == from.bubble
}
