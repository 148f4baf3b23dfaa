// Which days have a shelf, and which day a saved name belongs to.
import time { Date }

pub const first_day = Date { year: 2027, month: 1, day: 1 }

// The days of 2027 are saved under their words alone. Drawing a year of puzzles to learn their
// dates would take seconds, so they're listed, in order and seven to a line.
const undated_text: Str = embed "words/days_of_2027.txt"

const undated_names: List<Text> =
  undated_text.lines().flat_map(line => line.split_text(", ").list()).map(name => "{name}")

// Undoes `Puzzle.name` for a day's puzzle. It's none for a shelf of the house.
pub fn day_named(name: Str) -> Date? {
  if name.cut_text(", ") is (_, some(date)) { return Date.parse(date) }
  first_day.plus_days(try undated_names.find(name))
}
