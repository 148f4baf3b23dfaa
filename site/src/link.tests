import test_tabs { css, open_blank_tab, open_tab, wait }
import ./player {
  choose_day, february_28, make_move, make_moves, open_shelf, stars_won, ticket, write,
}

with test_tabs

const not_up_yet = "That day's shelf isn't up yet."
const no_shelf = "There's no shelf for that day."

test "a link opens its day, and a reload stays there until another shelf is opened" {
  tab = open_tab("/")
  open_shelf(tab, "JAM SPOON")
  tab.visit("/?day=2027-02-27")
  expect ticket(tab) == ["SAG TAMES"] and tab.count(css(".bad-link")) == 0
  tab.reload()
  expect ticket(tab) == ["SAG TAMES"] and ticket(open_tab("/")) == ["JAM SPOON"]
  choose_day(tab, "2027-02-27")
  tab.reload()
  expect ticket(tab) == ["SAG TAMES"]
  open_shelf(tab, "TEA POT")
  expect tab.is_focused(css("#tile-0"))
  tab.reload()
  expect ticket(tab) == ["TEA POT"] and tab.address() == "/"
}

test "a link has the visitor's own moves and hint, and a reload keeps it once it's won" {
  tab = open_tab("/")
  choose_day(tab, "2027-02-28")
  make_moves(tab, "FADES FRY")
  for button in ["Hint", "Daily shelf"] { tab.click(button) }
  tab.visit("/?from=chat&day=2027-02-28#top")
  expect ticket(tab) == ["FADES ARM", "FADES FRY"]
  make_moves(tab, "FADE AWRY, FADE ALLY")
  tab.reload()
  expect ticket(tab)[1..].join(", ") == february_28 and stars_won(tab) == 2
  expect ticket(open_tab("/?day=2027-02-28", browser: "friend")) == ["FADES ARM"]

  // Coming back by the calendar doesn't bring the link back.
  tab.click("Daily shelf")
  choose_day(tab, "2027-02-28")
  tab.reload()
  expect ticket(tab) == ["RUG MOTTO"]
}

test "a link to a day with no shelf opens the page as usual, and says why" {
  (day, message) = each(
    ("2027-03-02", not_up_yet),
    ("9999-12-31", not_up_yet),
    ("2026-12-31", no_shelf),
    ("2027-02-30", no_shelf),
    ("2027-2-3", no_shelf),
    ("soon", no_shelf),
    ("", no_shelf),
    ("2027-04-31", no_shelf),
    ("2027-02-27T09:00", no_shelf),
    ("%202027-02-27", no_shelf),
    ("%ff", no_shelf),
  )

  tab = open_tab("/?day={day}")
  expect ticket(tab) == ["TEA POT"] and tab.texts(css(".bad-link")) == [message]
  expect tab.texts(css(".piece b")) == ["TE", "APOT"]
    and tab.count(css(".mistake, .piece svg")) == 0
  write(tab, "l")
  expect tab.count(css(".mistake svg")) == 2
  tab.click("Daily shelf")
  expect tab.count(css(".bad-link")) == 0 and tab.address() == "/"
}

test "a refused link is explained on a shelf that's already won" {
  tab = open_tab("/")
  make_move(tab, "tip")
  tab.visit("/?day=2027-03-02")
  expect tab.is_visible("Dead level!") and tab.is_visible(not_up_yet)
}

test "a link goes by the visitor's own date, and works once their day has come" {
  tab = open_blank_tab()
  tab.set_time_zone("Pacific/Honolulu")
  tab.visit("/?day=2027-03-01")
  expect ticket(tab) == ["TEA POT"] and tab.is_visible(not_up_yet)
  wait(1h)
  tab.reload()
  expect ticket(tab) == ["RUG MOTTO"] and not tab.is_visible(not_up_yet)
}
