// Which shelf is on the wall: one of the house's, or a day's.
import locale
import time { Date }
import ./daily { daily_shelf }
import ./house { Shelf, shelves }

const daily_bookmark = "daily"

pub type Place = house(Int) | daily(Date)

pub fn today() -> Place {
  :daily(locale.local_date(Clock.now()) else time.date(Clock.now()))
}

pub fn shelf_at(place: Place) -> Shelf {
  match place {
    :house(number) => shelves[number]
    :daily(date) => daily_shelf(date)
  }
}

pub fn place_title(place: Place) -> Text {
  match place {
    :house(number) => "{shelves[number].room.title}, shelf {number + 1}"
    :daily(date) => "Daily, {locale.date(date)}"
  }
}

pub fn bookmark_for(place: Place) -> Text {
  match place {
    :house(number) => shelves[number].puzzle.name()
    :daily(_) => daily_bookmark
  }
}

// Someone who left off on a daily shelf comes back to today's.
pub fn bookmarked_place(bookmark: Str) -> Place {
  if bookmark == daily_bookmark { return today() }
  :house(shelves.find_where(shelf => shelf.puzzle.name() == bookmark) else 0)
}
