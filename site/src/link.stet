// What the day in a link such as ?day=2027-03-01 leads to.
import time { Date }
import ./days { first_day, has_shelf }

pub type Link = opens(Date) | not_up_yet | no_such_shelf

pub fn read_link(text: Str, today: Date) -> Link {
  claim result == match Date.parse(text) {
    some(day) if day.year >= 2027 => if day <= today { Link.opens(day) } else { Link.not_up_yet }
    else => Link.no_such_shelf
  }

  // No link opens a day that's still to come, or any day but the one that it names.
  claim if result is :opens(day) { day <= today and text == "{day}" }

  day = Date.parse(text) else return :no_such_shelf
  if has_shelf(day, today) {
    :opens(day)
  } else if day < first_day {
    :no_such_shelf
  } else {
    :not_up_yet
  }
}
