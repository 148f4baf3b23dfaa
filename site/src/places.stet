// Which shelf is on the wall: one of the house's, or a day's.
import locale
import time { Date }
import ./daily { daily_shelf }
import ./house { Shelf, shelves }
import ./progress { Progress }

const daily_bookmark = "daily"

pub type Place = house(Int) | daily(Date)

pub fn shelf_at(place: Place) -> Shelf {
  match place {
    :house(number) => shelves[number]
    :daily(date) => daily_shelf(date)
  }
}

pub fn place_title(place: Place) -> Text {
  match place {
    :house(number) => "{shelves[number].room.title}, shelf {number + 1}"
    :daily(date) => "Daily, {locale.date(date)}"
  }
}

pub fn bookmark_for(place: Place) -> Text {
  match place {
    :house(number) => shelves[number].puzzle.name()
    :daily(date) => "{daily_bookmark} {date}"
  }
}

// Someone who left off on a daily shelf comes back to today's, unless they were partway through.
pub fn bookmarked_place(progress: Progress, today: Date) -> Place {
  (first_word, rest) = progress.bookmark.cut(' ')
  if first_word != daily_bookmark {
    return :house(shelves.find_where(shelf => shelf.puzzle.name() == progress.bookmark) else 0)
  }

  // An older bookmark has no date.
  date = Date.parse(rest else "") else return :daily(today)
  game = progress.resume(daily_shelf(date).puzzle)
  :daily(if game.route.moves() > 0 and game.stage() != :solved { date } else { today })
}
