import test_tabs { BrowserTab, css, open_tab }
import ./player { choose_day, february_28, make_move, make_moves, march_1, streaks, write }

fn copy_lines(tab: BrowserTab) -> List<Text> {
  tab.click("Copy result")
  copied = tab.copied() else panic("nothing was copied")
  copied.lines().map(line => "{line}")
}

test "a daily win is copied as three lines, whose link has just its own day" with test_tabs {
  tab = open_tab(each("/", "/?day=2027-02-28&from=chat#top"))
  choose_day(tab, "2027-02-28")
  expect not tab.is_visible("Copy result")
  make_moves(tab, february_28)
  expect not tab.is_visible("Result copied.")
  expect copy_lines(tab) == [
    "The Restless Bubble, 2027-02-28",
    "★★★ 3 moves, par 3: = ← =",
    "https://page.test/?day=2027-02-28",
  ]
  expect tab.is_visible("Result copied.") and tab.count(css("dialog")) == 0
}

test "a shelf of the house has no result to copy" with test_tabs {
  tab = open_tab("/")
  make_move(tab, "tip")
  expect tab.is_visible("Play again") and not tab.is_visible("Copy result")
}

test "a hint from a link's tab shows in the result, and that tab can't undo the win"
    with test_tabs {
  first = open_tab("/?day=2027-03-01")
  first.click("Hint")
  second = open_tab("/")
  choose_day(second, "2027-03-01")
  make_moves(second, "BIG MOTTO, {march_1}")
  expect copy_lines(second)[1] == "★☆☆ 4 moves, par 3, with a hint: = = → ="
  expect streaks(second) == "1 and 1"
  make_moves(first, "BUG MOTTO")
  for tab in [first, second] {
    tab.click("Calendar")
    expect tab.is_visible("Monday, March 1, 2027, 1 star, won on the day")
  }
}

test "the result is the game's on the screen, and not the day's best" with test_tabs {
  tab = open_tab("/?day=2027-03-01")
  tab.click("Hint")
  make_moves(tab, march_1)
  expect copy_lines(tab)[1] == "★★☆ 3 moves, par 3, with a hint: = → ="
  tab.click("Play again")
  other = open_tab("/")
  make_moves(tab, march_1)

  // A hint that comes after the win cost it nothing.
  other.click("Hint")
  expect copy_lines(tab)[1] == "★★★ 3 moves, par 3: = → ="
  make_moves(other, march_1)
  tab.click("Play again")
  make_moves(tab, "BIG MOTTO, {march_1}")
  expect copy_lines(tab)[1] == "★★☆ 4 moves, par 3: = = → ="
}

type RefusingClipboard {}

RefusingClipboard is Copier {
  fn write(self, _text: Str) -> Copier.write { :refused }
}

test "lines that the browser won't copy are shown" with test_tabs, Copier = RefusingClipboard {} {
  tab = open_tab("/?day=2027-03-01")
  make_moves(tab, march_1)
  tab.press_in("Copy result", "enter")
  expect tab.value(css("#result"))
    == "The Restless Bubble, 2027-03-01\n★★★ 3 moves, par 3: = → =\nhttps://page.test/?day=2027-03-01"
  expect tab.is_focused(css("#result")) and not tab.is_visible("Result copied.")
  tab.press("escape")
  expect tab.count(css("dialog")) == 0 and tab.is_focused("Copy result")
}
