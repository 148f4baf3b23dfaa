import test_tabs { css, open_blank_tab, open_tab, wait }
import ./old_saves { old_save }
import ./player { make_move, make_moves, march_1, march_2, stars_won, streaks }

with test_tabs

test "a daily win shows the streaks, which follow the date, and a shelf of the house doesn't" {
  tab = open_tab("/")
  make_move(tab, "tip")
  expect tab.is_visible("Dead level!") and streaks(tab) == ""
  tab.click("Daily shelf")
  make_moves(tab, march_1)
  expect tab.texts(css(".streaks dt")) == ["Streak", "Best streak"] and streaks(tab) == "1 and 1"
  wait(24h)
  tab.click("Daily shelf")
  make_moves(tab, march_2)
  expect streaks(tab) == "2 and 2"
  wait(38h + 58m)
  expect streaks(tab) == "2 and 2"
  wait(2m)
  expect streaks(tab) == "0 and 2"
}

test "a game has to be won by the player's own midnight, wherever they are" {
  (zone, until_23_58) =
    each(("UTC", 14h + 58m), ("Pacific/Kiritimati", 58m), ("America/Lima", 19h + 58m))
  (pause, expected) = each((1m, "1 and 1"), (4m, "0 and 0"))
  tab = open_blank_tab()
  tab.set_time_zone(zone)
  tab.visit("/")
  wait(until_23_58)
  tab.click("Daily shelf")
  make_moves(tab, "BUG MOTTO, BUGS ONTO")
  wait(pause)
  make_moves(tab, "OURS ONTO")
  expect stars_won(tab) == 3 and streaks(tab) == expected
}

test "a mark outlasts all that another tab does to the same day, and a reload" {
  (first, second) = (open_tab("/"), open_tab("/"))
  for tab in [first, second] { tab.click("Daily shelf") }
  make_moves(first, march_1)
  wait(24h)
  make_moves(second, "BIG MOTTO")
  for button in ["Hint", "Undo"] { second.click(button) }
  make_moves(second, march_1)
  expect streaks(second) == "1 and 1"
  second.click("Play again")
  expect streaks(first) == "1 and 1"
  first.reload()
  make_moves(first, march_2)
  expect streaks(first) == "2 and 2"
}

test "a mark outlasts another tab's save at the same moment" {
  tab = open_tab("/")
  tab.click("Daily shelf")
  before = tab.stored(:local, "progress")
  make_moves(tab, march_1)
  tab.store(:local, "progress", before)
  wait(24h)
  tab.reload()
  make_moves(tab, march_2)
  expect streaks(tab) == "2 and 2"
}

test "a late win keeps the mark of an older page's win, even one that this tab slept through" {
  tab = open_tab("/")
  tab.click("Daily shelf")
  tab.store(:local, "progress", old_save("RUG MOTTO", stars: 3), is_heard: false)
  wait(24h)
  make_moves(tab, march_1)
  expect streaks(tab) == "1 and 1"
}

test "a win that couldn't be saved is saved later as it was, on the day or not" {
  (delay, expected) = each((1m, "2 and 2"), (24h, "1 and 1"))
  tab = open_tab("/")
  tab.click("Daily shelf")
  wait(delay)
  tab.set_storage_full(true)
  make_moves(tab, march_1)
  tab.set_storage_full(false)
  tab.click(each("Play again", "Next shelf"))
  wait(25h - delay)
  tab.reload()
  tab.click("Daily shelf")
  make_moves(tab, march_2)
  expect streaks(tab) == expected
}
