// Which shelf and game the page opens at.
import test_tabs { css, open_tab, role, wait }
import ./player { follow_hint, make_move, moves_left, open_shelf, ticket }

with test_tabs

test "a reload keeps the shelf, its moves and the hint that was taken" {
  tab = open_tab("/")
  make_move(tab, "tip")
  tab.click("Next shelf")
  make_move(tab, "jamsb")
  tab.click("Hint")
  tab.reload()
  expect ticket(tab) == ["JAM SPOON", "JAMS BOON"] and moves_left(tab) == "3 moves left"
  make_move(tab, "jamsbody")
  expect tab.is_visible(role(:img, "2 of 3 stars"))
}

test "however much later it comes, a reload leaves only a day's shelf that's not under way" {
  set_time_limit(120s)
  (is_daily, moves, absence) = (each(false, true), each(0..=3), each(1m, 16h, 400 * 24h))
  tab = open_tab("/")
  if is_daily { tab.click("Daily shelf") } else { open_shelf(tab, "MY CAKE") }
  for _ in 0..moves { follow_hint(tab) }
  before = tab.texts(css(".ticket"))
  wait(absence)
  tab.reload()
  after = tab.texts(css(".ticket"))
  if is_daily and absence > 1m and moves is 0 | 3 {
    tab.click("Daily shelf")
    expect after != before and after == tab.texts(css(".ticket"))
  } else {
    expect after == before
  }
}

test "a new tab opens at the shelf that was last played on, in any tab" {
  first = open_tab("/")
  second = open_tab("/")
  second.click("Daily shelf")
  make_move(first, "tos")
  expect ticket(open_tab("/")) == ["TEA POT", "TO SPOT"]
}
