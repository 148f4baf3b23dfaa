import test_tabs { css, open_blank_tab, open_tab, wait }
import ./player { make_move, make_moves, march_1, march_2, stars_won, streaks }

with test_tabs

test "a daily win shows the streaks, which follow the date, and a shelf of the house doesn't" {
  tab = open_tab("/")
  make_move(tab, "tip")
  expect tab.is_visible("Dead level!") and streaks(tab) == ""
  tab.click("Daily shelf")
  make_moves(tab, march_1)
  expect tab.texts(css(".streaks dt")) == ["Streak", "Best streak"] and streaks(tab) == "1 and 1"
  wait(24h)
  tab.click("Daily shelf")
  make_moves(tab, march_2)
  expect streaks(tab) == "2 and 2"
  wait(38h + 58m)
  expect streaks(tab) == "2 and 2"
  wait(2m)
  expect streaks(tab) == "0 and 2"
}

test "a game has to be won by the player's own midnight, wherever they are" {
  (zone, until_23_58) =
    each(("UTC", 14h + 58m), ("Pacific/Kiritimati", 58m), ("America/Lima", 19h + 58m))
  (pause, expected) = each((1m, "1 and 1"), (4m, "0 and 0"))
  tab = open_blank_tab()
  tab.set_time_zone(zone)
  tab.visit("/")
  wait(until_23_58)
  tab.click("Daily shelf")
  make_moves(tab, "BUG MOTTO, BUGS ONTO")
  wait(pause)
  make_moves(tab, "OURS ONTO")
  expect stars_won(tab) == 3 and streaks(tab) == expected
}
