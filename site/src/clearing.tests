// Knocking them all crooked. A clearing that can't be saved is in local_storage.tests, and what a
// clearing does to a hint is in hint_cost.tests.
import test_tabs { BrowserTab, css, open_tab, wait }
import ./house { shelves }
import ./old_saves { old_save }
import ./player {
  choose_day, clear_them, february_28, knock_button, look_up_tally, make_move, make_moves, march_1,
  moves_left, no_stars, open_shelf, square, streaks, ticket,
}

with test_tabs

fn can_knock(tab: BrowserTab) -> Bool {
  tab.click("Shelves")
  is_enabled = tab.is_enabled(knock_button)
  tab.click("Close")
  is_enabled
}

fn win_two_shelves(tab: BrowserTab) {
  make_moves(tab, "TIP POT")
  tab.click("Next shelf")
  make_moves(tab, "JAMS BOON, JAMS BODY")
}

test "there's nothing to knock crooked until some shelf has a star or a saved move" {
  tab = open_tab("/")
  expect not can_knock(tab)
  choose_day(tab, "2027-02-27")
  make_moves(tab, "BAG TAMES")
  expect can_knock(tab)
  tab.click("Undo")
  expect not can_knock(tab)
  tab.click("Hint")
  expect not can_knock(tab)
}

test "Keep them has the focus, and like Escape it changes nothing and leaves Shelves open" {
  tab = open_tab("/")
  win_two_shelves(tab)
  tab.click("Shelves")
  before = tab.stored(:local, "progress")
  for key in ["enter", "escape"] {
    tab.press_in(knock_button, "enter")
    expect tab.is_visible(
      "Clear your stars and saved moves from every shelf, in the house and in the calendar?"
    )
    expect tab.is_visible("This can't be undone.") and tab.is_focused("Keep them")
    tab.press(key)
    expect tab.count(css("dialog")) == 1 and tab.is_focused(knock_button)
    expect tab.texts(css(".tally")) == ["2 of 24 shelves straight, 6 of 72 stars"]
    expect tab.stored(:local, "progress") == before
  }

  tab.reload()
  expect look_up_tally(tab) == "2 of 24 shelves straight, 6 of 72 stars"
}

test "Clear them puts every shelf back to its start, opens TEA POT and leaves the sound on" {
  tab = open_tab("/")
  win_two_shelves(tab)
  tab.click("Next shelf")
  make_moves(tab, "JOTS CONE")
  tab.click("Sound")
  clear_them(tab)
  expect ticket(tab) == ["TEA POT"] and moves_left(tab) == "3 moves left"
  expect tab.count(css("dialog")) == 0 and tab.is_visible(css(".welcome"))
  expect tab.is_visible("Every shelf is crooked again.")
  tab.reload()
  expect ticket(tab) == ["TEA POT"] and tab.attribute("Sound", "aria-pressed") == "true"
  expect look_up_tally(tab) == no_stars and not can_knock(tab)
  for name in ["JAM SPOON", "HOT SCONE"] {
    open_shelf(tab, name, saying: "par 2, 0 stars")
    expect ticket(tab) == [name] and moves_left(tab) == "4 moves left"
  }
}

test "a cleared shelf earns just the stars of its new win" {
  tab = open_tab("/")
  open_shelf(tab, "JAM SPOON")
  make_moves(tab, "JAMS BOON, JAMS BODY")
  clear_them(tab)
  open_shelf(tab, "JAM SPOON", saying: "par 2, 0 stars")
  make_moves(tab, "YAM SPOON, JAMS BOON, JAMS BODY")
  expect look_up_tally(tab) == "1 of 24 shelves straight, 2 of 72 stars"
}

test "clearing takes the days' stars and moves, and leaves the link behind" {
  tab = open_tab("/")
  choose_day(tab, "2027-02-28")
  make_moves(tab, february_28)
  tab.visit("/?day=2027-02-27")
  make_moves(tab, "BAG TAMES")
  clear_them(tab)
  tab.reload()
  expect ticket(tab) == ["TEA POT"] and tab.address() == "/"
  for button in ["Calendar", "Previous month"] { tab.click(button) }
  expect square(tab, "2027-02-28") == "" and square(tab, "2027-02-27") == ""
  tab.click("Close")
  for (day, start) in [("2027-02-28", "FADES ARM"), ("2027-02-27", "SAG TAMES")] {
    choose_day(tab, day)
    expect ticket(tab) == [start] and moves_left(tab) == "5 moves left"
  }
}

test "clearing keeps the marks and the streak, and another tab's calendar loses just the stars" {
  (tab, other) = (open_tab("/"), open_tab("/"))
  choose_day(tab, "2027-03-01")
  make_moves(tab, march_1)
  other.click("Calendar")
  expect square(other, "2027-03-01") == "***o"
  clear_them(tab)
  expect square(other, "2027-03-01") == "o" and streaks(other, part: "dialog") == "1 and 1"
  wait(24h)
  choose_day(tab, "2027-03-01")
  make_moves(tab, march_1)
  expect square(other, "2027-03-01") == "***o" and streaks(tab) == "1 and 1"
}

test "clearing keeps an older page's marks, even if this tab slept or the storage was full" {
  tab = open_tab("/")
  make_moves(tab, "TIP POT")
  tab.store(:local, "progress", old_save("FADES ARM", stars: 3), is_heard: each(false, true))
  tab.set_storage_full(each(false, true))
  clear_them(tab)
  tab.set_storage_full(false)
  make_moves(tab, "TO SPOT")
  tab.reload()
  for button in ["Calendar", "Previous month"] { tab.click(button) }
  expect square(tab, "2027-02-28") == "o" and streaks(tab, part: "dialog") == "1 and 1"
}

test "other tabs keep their games through a clearing, and only a new win earns stars" {
  (first, second, third) = (open_tab("/"), open_tab("/"), open_tab("/"))
  make_move(first, "tip")
  open_shelf(second, "JAM SPOON", saying: "par 2, 0 stars")
  make_moves(second, "JAMS BOON")
  clear_them(third)
  for key in ["enter", "?", "control+z"] { first.press_in(css("#tile-0"), key) }
  expect ticket(first) == ["TEA POT", "TIP POT"] and look_up_tally(first) == no_stars
  first.click("Play again")
  expect look_up_tally(first) == no_stars
  make_moves(second, "JAMS BODY")
  for tab in [first, second, third] {
    expect look_up_tally(tab) == "1 of 24 shelves straight, 3 of 72 stars"
  }
}

test "a tab that slept through a clearing doesn't bring the stars back" {
  (clearer, sleeper) = (open_tab("/"), open_tab("/", browser: "sleeper"))
  for tab in [clearer, sleeper] { make_move(tab, "tip") }
  clear_them(clearer)
  sleeper.store(:local, "progress", clearer.stored(:local, "progress"), is_heard: false)
  sleeper.click(each("Play again", "Next shelf"))
  expect look_up_tally(sleeper) == no_stars
  sleeper.reload()
  expect look_up_tally(sleeper) == no_stars
}

test "what another tab wins while the question is open is cleared too" {
  (first, second) = (open_tab("/"), open_tab("/"))
  make_move(first, "tos")
  for button in ["Shelves", knock_button] { first.click(button) }
  make_move(second, "tip")
  first.click("Clear them")
  expect ticket(first) == ["TEA POT"] and look_up_tally(second) == no_stars
}

test "the shelves can be cleared from the keyboard, on a small phone" {
  tab = open_tab("/")
  tab.set_reduced_motion(true)
  tab.resize(360, 700)
  make_moves(tab, "TIP POT")
  tab.press_in("Shelves", "enter")
  for _ in shelves { tab.press("tab") }
  expect tab.is_focused(knock_button)
  tab.press("space")
  for target in [knock_button, css("dialog:not(.panel)"), "Keep them", "Clear them"] {
    box = tab.bounding_box(target)
    expect box.x >= 0.0 and box.x + box.width <= 360.0
    expect box.y >= 0.0 and box.y + box.height <= 700.0
  }

  expect not tab.overflows_horizontally(css("html, dialog"))
  for key in ["tab", "enter"] { tab.press(key) }
  expect ticket(tab) == ["TEA POT"] and tab.is_focused(css("#tile-0"))
}

fn expect_no_stray_tap(tab: BrowserTab, width: Int, height: Int) {
  tab.resize(width, height)
  tab.scroll_by(css("dialog"), 0.0, 5000.0)
  pressed = tab.bounding_box(knock_button)
  expect pressed.y >= 0.0 and pressed.y + pressed.height <= F64(height)
  tab.tap(knock_button)
  expect not pressed.overlaps(tab.bounding_box("Clear them"))
  tab.press("escape")
}

test "Clear them doesn't appear under the finger, in a window of any shape" {
  set_time_limit(120s)
  tab = open_tab("/")
  tab.set_reduced_motion(true)
  make_moves(tab, "TIP POT")
  tab.click("Shelves")

  // The first four are phones on their sides.
  devices = [(640, 280), (640, 320), (740, 300), (844, 340), (360, 700), (1280, 800)]
  for (width, height) in devices { expect_no_stray_tap(tab, width, height) }
  for width in [320, 400, 480, 570, 700, 920, 1400] {
    for height in [200, 250, 300, 400, 600, 1000] { expect_no_stray_tap(tab, width, height) }
  }
}
