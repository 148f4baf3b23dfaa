import codec
import sha256
import test_tabs { BrowserTab, css, open_blank_tab, open_tab, wait }
import ./game { Game }
import ./house { shelves }
import ./player { follow_hint, look_up_tally, make_move, moves_left, no_stars, ticket }
import ./progress { Progress }

fn day(offset: Int) -> Date {
  Date.parse("2027-01-01")?.plus_days(offset) else panic("no such day")
}

fn name_on(date: Str) -> Text {
  daily_shelf(Date.parse(date) else panic("no such day")).puzzle.name()
}

// Saved games and stars go by a puzzle's words, so a change to a day's puzzle loses them. The seed,
// the order of the draws, the weights and the word lists all decide which one it is.
test name_on {
  "1969-12-31" => "SHEAR HEW"
  "2027-01-01" => "CREPT WOE"
  "2027-01-09" => "OILED TAP"
  "2028-02-29" => "TUTOR HUM, 2028-02-29"
  "2038-01-20" => "MUCKS NEW, 2038-01-20"
}

test "no day of 2027 has changed its puzzle" {
  set_time_limit(120s)
  names = List.filled_by(365, offset => daily_shelf(day(offset)).puzzle.name())
  expect codec.hex(sha256.sha256(names.join(", ")))
    == "97f2af7a69059577dcf182cb34c5787cd56b81dd0e2711704b83e102b2f46015"
}

test "no day of the four years after that has changed its puzzle" {
  set_time_limit(120s)
  ways = day(365).through(day(1825)).map(date => daily_shelf(date).puzzle.solution.text())
  expect codec.hex(sha256.sha256(ways.join("; ")))
    == "9e9dc60d816e30b2ccc79998638658b467521fe577c735f10498e39e73c21290"
}

test "every day of a year has a different puzzle, whose par is three" {
  set_time_limit(120s)
  var names = Set<Text>(), solver = Solver(:full)
  for offset in 0..365 {
    puzzle = daily_shelf(day(offset)).puzzle
    expect puzzle.par() == 3 and puzzle.allowance == 5
    expect solver.solve(puzzle.start(), 5)?.moves() == 3
    names.add(puzzle.name())
  }

  expect names.size == 365
}

test "for five years, each day's shelf is untouched by the house and by the days before it" {
  set_time_limit(120s)
  var progress = Progress()
  for shelf in shelves { _ = progress.note(Game(shelf.puzzle), :hint) }
  for offset in 0..5 * 365 {
    puzzle = daily_shelf(day(offset)).puzzle
    expect progress.resume(puzzle) == Game(puzzle)
    _ = progress.note(Game(puzzle), :hint)
  }
}

test "any date at all has a puzzle" (date: Date) { expect daily_shelf(date).puzzle.par() == 3 }

test "the daily shelf is shared, survives a reload and changes the next day" with test_tabs {
  tab = open_tab("/")
  tab.click("Daily shelf")
  first = ticket(tab)
  expect first != ["TEA POT"] and moves_left(tab) == "5 moves left"
  friend = open_tab("/", browser: "friend")
  friend.click("Daily shelf")
  expect ticket(friend) == first

  follow_hint(tab)
  tab.reload()
  expect ticket(tab)[..1] == first and moves_left(tab) == "4 moves left"
  title = tab.texts(css(".ticket h2"))
  wait(24h)
  tab.click("Daily shelf")
  expect ticket(tab)[..1] != first and moves_left(tab) == "5 moves left"
  expect tab.texts(css(".ticket h2")) != title
}

test "after the daily shelf, the house carries on where it was" with test_tabs {
  tab = open_tab("/")
  tab.click("Daily shelf")
  for _ in 0..3 { follow_hint(tab) }
  tab.click("Next shelf")
  expect ticket(tab) == ["TEA POT"]
  expect look_up_tally(tab) == no_stars
}

fn open_daily_in(zone: Str) -> BrowserTab {
  tab = open_blank_tab()
  tab.set_time_zone(zone)
  tab.visit("/")
  tab.click("Daily shelf")
  tab
}

fn heading_and_start(tab: BrowserTab) -> Text {
  tab.texts(css(".ticket h2, .ticket .words")).join(": ")
}

test "the daily shelf goes by the player's date, and turns over at their midnight" with test_tabs {
  (zone, tonight, tomorrow) = each(
    ("Pacific/Honolulu", "Daily, Feb 28, 2027: FADES ARM", "Daily, Mar 1, 2027: RUG MOTTO"),
    ("Pacific/Kiritimati", "Daily, Mar 1, 2027: RUG MOTTO", "Daily, Mar 2, 2027: NOT PACKS"),
  )

  // It's just after 23:00 in both zones.
  tab = open_daily_in(zone)
  expect heading_and_start(tab) == tonight
  wait(55m)
  tab.reload()
  expect heading_and_start(tab) == tonight

  // The shelf isn't taken away at midnight. With no move made, the next visit has the new day's.
  wait(10m)
  expect heading_and_start(tab) == tonight
  tab.reload()
  expect heading_and_start(tab) == tomorrow
}

test "a daily game that's under way survives a reload after midnight" with test_tabs {
  tab = open_daily_in("Pacific/Kiritimati")
  make_move(tab, "bug")
  wait(65m)
  tab.reload()
  expect heading_and_start(tab) == "Daily, Mar 1, 2027: RUG MOTTO: BUG MOTTO"
  tab.click("Daily shelf")
  expect heading_and_start(tab) == "Daily, Mar 2, 2027: NOT PACKS"
}

test "a past day's game that's out of moves is kept too, since Undo can save it" with test_tabs {
  tab = open_daily_in("Pacific/Kiritimati")
  for letters in ["bug", "big", "bag", "beg", "bog"] { make_move(tab, letters) }
  wait(65m)
  tab.reload()
  expect tab.is_visible("Out of moves") and ticket(tab).last() == "BOG MOTTO"
}

test "a day that draws an earlier day's words doesn't open already won" with test_tabs {
  tab = open_tab("/")
  wait(186 * 24h)
  tab.click("Daily shelf")
  expect heading_and_start(tab) == "Daily, Sep 3, 2027: GOD REEFS"
  for _ in 0..3 { follow_hint(tab) }
  expect tab.is_visible("Dead level!")
  wait(519 * 24h)
  tab.click("Daily shelf")
  expect heading_and_start(tab) == "Daily, Feb 3, 2029: GOD REEFS"
}
