// Which days have a shelf, and what has been saved for each.
import time { Date, YearMonth }
import ./progress { Progress }

pub const first_day = Date { year: 2027, month: 1, day: 1 }

// The days of 2027 are saved under their words alone. Drawing a year of puzzles to learn their
// dates would take seconds, so they're listed, in order and seven to a line.
const undated_text: Str = embed "words/days_of_2027.txt"

const undated_names: List<Text> =
  undated_text.lines().flat_map(line => line.split_text(", ").list()).map(name => "{name}")

// Undoes `Puzzle.name` for a day's puzzle. It's none for a shelf of the house.
pub fn day_named(name: Str) -> Date? {
  if name.cut_text(", ") is (_, some(date)) { return Date.parse(date) }
  first_day.plus_days(try undated_names.find(name))
}

pub fn has_shelf(day: Date, today: Date) -> Bool {
  claim result == (day.year >= 2027 and day <= today)

  first_day <= day and day <= today
}

pub fn nearest_day(day: Date, today: Date) -> Date {
  claim if today.year >= 2027 { has_shelf(result, today) }
  claim if has_shelf(day, today) { result == day }

  max(first_day, min(day, today))
}

pub type Standing = under_way | won(stars: Int)

fn standing_of(name: Str, progress: Progress) -> Standing? {
  stars = progress.stars(name)
  if stars > 0 { :won(stars) } else if progress.has_moves(name) { :under_way } else { none }
}

// This leaves out the days that have neither stars nor moves.
pub fn standings_in(month: YearMonth, progress: Progress) -> Map<Date, Standing> {
  var standings = Map<Date, Standing>()
  for name in progress.names() {
    day = day_named(name) else continue
    if day.year_month() == month and standing_of(name, progress) is some(standing) {
      standings[day] = standing
    }
  }

  standings
}
