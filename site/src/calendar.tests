import json
import test_tabs { BrowserTab, css, open_blank_tab, open_tab, wait }
import ./daily { daily_shelf }
import ./helpers { date, solved }
import ./old_saves { two_wins_before_the_calendar }
import ./player {
  cell, choose_day, clear_them, february_28, follow_hint, make_moves, march_1, march_2, moves_left,
  open_shelf, square, streaks, ticket,
}
import ./saves { Saves }

with test_tabs

fn month_shown(tab: BrowserTab) -> Text { tab.texts(css("#month")).join("") }

fn look_up_streaks(tab: BrowserTab) -> Text {
  tab.click("Calendar")
  shown = streaks(tab, part: "dialog")
  tab.click("Close")
  shown
}

test "the calendar runs from January 1, 2027 to today, in weeks from Monday" {
  tab = open_tab("/")
  tab.click("Calendar")
  expect month_shown(tab) == "March 2027" and streaks(tab, part: "dialog") == "0 and 0"
  expect tab.texts(css(".weekday")) == ["Mon", "Tue", "Wed", "Thu", "Fri", "Sat", "Sun"]
  expect tab.count(css(".blank")) == 0 and tab.count(css(".day")) == 31
  expect tab.texts(css(".day:enabled")) == ["1"] and tab.is_disabled("Next month")
  tab.click("Previous month")
  expect month_shown(tab) == "February 2027" and tab.count(css(".day:enabled")) == 28
  tab.click("Previous month")
  expect month_shown(tab) == "January 2027" and tab.is_disabled("Previous month")
  expect tab.count(css(".blank")) == 4
  tab.click("Friday, January 1, 2027")
  expect ticket(tab) == ["CREPT WOE"] and moves_left(tab) == "5 moves left"

  // It starts at the open day's month, or else at this one.
  tab.click("Calendar")
  expect month_shown(tab) == "January 2027"
  tab.click("Next month")
  expect month_shown(tab) == "February 2027"
  tab.click("Close")
  open_shelf(tab, "TEA POT")
  tab.click("Calendar")
  expect month_shown(tab) == "March 2027"
}

test "a past day can be left under way and then won, for its stars but no mark" {
  tab = open_tab("/")
  choose_day(tab, "2027-02-28")
  make_moves(tab, "FADES FRY")
  tab.click("Daily shelf")
  expect ticket(tab) == ["RUG MOTTO"]
  for button in ["Calendar", "Previous month"] { tab.click(button) }
  expect square(tab, "2027-02-28") == "under way" and square(tab, "2027-02-27") == ""
  tab.click("Sunday, February 28, 2027, under way")
  expect ticket(tab) == ["FADES ARM", "FADES FRY"] and moves_left(tab) == "4 moves left"
  make_moves(tab, "FADE AWRY, FADE ALLY")
  expect streaks(tab) == "0 and 0"

  // A replay that's under way doesn't hide the stars.
  tab.click("Play again")
  make_moves(tab, "FADES FRY")
  tab.click("Calendar")
  expect square(tab, "2027-02-28") == "***" and streaks(tab, part: "dialog") == "0 and 0"
}

test "a day isn't under way for a hint, or for a move that was undone" {
  tab = open_tab("/")
  tab.click("Daily shelf")
  make_moves(tab, "BUG MOTTO")
  for button in ["Undo", "Hint", "Calendar"] { tab.click(button) }
  expect square(tab, "2027-03-01") == ""
}

test "a missed day ends the streak, and catching up doesn't mend it" {
  tab = open_tab("/")
  for levels in [march_1, march_2] {
    tab.click("Daily shelf")
    make_moves(tab, levels)
    wait(24h)
  }

  expect look_up_streaks(tab) == "2 and 2"
  wait(24h)
  expect look_up_streaks(tab) == "0 and 2"
  choose_day(tab, "2027-03-03")
  make_moves(tab, "VIA CLAIM, VIAL LAID, VIAL JAIL")
  expect streaks(tab) == "0 and 2"
  choose_day(tab, "2027-03-04")
  make_moves(tab, "AXE LANDS, AXES AIDS, AXES AXIS")
  expect streaks(tab) == "1 and 2"
  tab.click("Calendar")
  expect [1, 2, 3, 4].map(day => square(tab, "2027-03-0{day}")) == ["***o", "***o", "***", "***o"]
  expect tab.is_visible("Thursday, March 4, 2027, 3 stars, won on the day")
}

test "a game that's finished just after midnight has its stars and no mark" {
  tab = open_tab("/")
  wait(14h + 58m)
  tab.click("Daily shelf")
  make_moves(tab, "BUG MOTTO, BUGS ONTO")
  wait(4m)
  make_moves(tab, "OURS ONTO")
  tab.click("Calendar")
  expect square(tab, "2027-03-01") == "***" and streaks(tab, part: "dialog") == "0 and 0"
}

test "wins that were saved before the calendar count as won on the day, even once replayed" {
  tab = open_blank_tab()
  tab.store(:local, "progress", two_wins_before_the_calendar)
  tab.visit("/")
  for button in ["Calendar", "Previous month"] { tab.click(button) }
  expect square(tab, "2027-02-27") == "**o" and square(tab, "2027-02-28") == "***o"
  expect streaks(tab, part: "dialog") == "2 and 2"
  tab.click(cell("2027-02-28"))
  tab.click("Play again")
  expect look_up_streaks(tab) == "2 and 2"
  make_moves(tab, february_28)
  expect streaks(tab) == "2 and 2"
  tab.click("Daily shelf")
  make_moves(tab, march_1)
  expect streaks(tab) == "3 and 3"
}

test "a calendar that's open at midnight offers the new day" {
  tab = open_tab("/")
  tab.click("Calendar")
  wait(15h)
  expect tab.texts(css(".day:enabled")) == ["1", "2"]
  expect tab.texts(css(".day[aria-current]")) == ["2"]
}

test "a month of six weeks fits a small phone, and its buttons stay put as it's turned" {
  tab = open_tab("/")
  tab.set_reduced_motion(true)
  tab.resize(360, 700)
  wait(91 * 24h)
  tab.click("Daily shelf")
  follow_hint(tab)
  tab.click("Calendar")
  expect square(tab, "2027-05-31") == "under way"
  expect not tab.overflows_horizontally(css("html, dialog, .day"))
  for box in tab.bounding_boxes(css(".day")) {
    expect box.width >= 40.0 and box.x >= 0.0 and box.x + box.width <= 360.0
    expect box.y + box.height <= 700.0
  }

  before = tab.bounding_box("Previous month")
  tab.click("Previous month")
  expect tab.bounding_box("Previous month") == before
}

test "the keys move by days, weeks and months, and stop at the first day and at today" {
  tab = open_tab("/")
  wait(9 * 24h)
  tab.press_in("Calendar", "enter")
  expect tab.is_focused(cell("2027-03-10"))
  steps = [
    ("right", "03-10"), ("home", "03-08"), ("down", "03-10"), ("up", "03-03"), ("up", "02-24"),
    ("end", "02-28"), ("right", "03-01"), ("pageup", "02-01"), ("left", "01-31"),
    ("pagedown", "02-28"), ("pageup", "01-28"), ("pageup", "01-01"), ("left", "01-01"),
    ("down", "01-08"), ("x", "01-08"), ("right", "01-09"),
  ]

  for (key, day) in steps {
    tab.press(key)
    expect tab.is_focused(cell("2027-{day}")) and tab.count(css(`.day[tabindex="0"]`)) == 1
  }

  tab.press("enter")
  expect ticket(tab) == ["OILED TAP"] and tab.is_focused(css("#tile-0"))
}

test "the focus stays in the calendar when a month's button runs out, and Escape hands it back" {
  tab = open_tab("/")
  tab.press_in("Calendar", "enter")
  for key in ["shift+tab", "enter"] { tab.press(key) }
  expect month_shown(tab) == "February 2027" and tab.is_focused("Previous month")
  tab.press("enter")
  expect tab.is_focused(cell("2027-01-01"))
  tab.press("escape")
  expect tab.count(css("dialog")) == 0 and tab.is_focused("Calendar")
}

test "five years of wins are all found, with the one that came late, and can be cleared" {
  set_time_limit(120s)
  var saves = Saves {}
  for day in first_day.through(date("2031-12-31")) {
    won_on = if day == date("2031-12-01") { date("2031-12-02") } else { day }
    _ = saves.note(solved(daily_shelf(day).puzzle), :play, won_on)
  }

  tab = open_blank_tab()
  tab.store(:local, "progress", json.encode(saves.progress))
  tab.store(:local, "marks", json.encode(saves.marks))
  wait(1766 * 24h)
  tab.visit("/")
  tab.click("Calendar")
  expect month_shown(tab) == "December 2031" and streaks(tab, part: "dialog") == "30 and 1795"
  expect tab.count(css(".day .earned")) == 93 and tab.count(css(".day .bubble")) == 30
  for _ in 0..48 { tab.press("pageup") }
  expect month_shown(tab) == "December 2027"
  expect tab.count(css(".day .earned")) == 93 and tab.count(css(".day .bubble")) == 31
  tab.click("Close")
  clear_them(tab)
  tab.click("Calendar")
  expect tab.count(css(".day .earned")) == 0 and tab.count(css(".day .bubble")) == 30
  expect streaks(tab, part: "dialog") == "30 and 1795"
}
