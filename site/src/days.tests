import ./daily { daily_shelf }
import ./house { shelves }

test "every day of 2027, and the first weeks after it, is found from its puzzle's name" {
  set_time_limit(120s)
  for day in first_day.through(Date { year: 2028, month: 1, day: 31 }) {
    expect day_named(daily_shelf(day).puzzle.name()) == day
  }

  expect undated_names.size == 365
}

test "any later day is found too" (day: Date) {
  if day >= first_day { expect day_named(daily_shelf(day).puzzle.name()) == day }
}

expect shelves.all(shelf => day_named(shelf.puzzle.name()) is none)
expect day_named(each("", ", ", "GOD REEFS, soon")) is none
