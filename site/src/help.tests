import test_tabs { css, open_tab }

test "the help works through an example, whose sums are right" with test_tabs {
  tab = open_tab("/")
  tab.click("How to play")
  expect tab.texts(css(".example .tiles b")).join("") == "WAXYAPESWAXYAPESWARYAPEX"
  expect tab.texts(css(".example .changed b")) == ["Y", "S", "R", "X"]
  expect tab.texts(css(".example .totals")) == ["14 against 12", "19 against 7", "13 against 13"]
  tab.click("Close")
  expect tab.count(css("dialog")) == 0
}

test "a newcomer is told how to start, until they've straightened a shelf" with test_tabs {
  tab = open_tab("/")
  expect tab.is_visible(css(".welcome"))
  for key in ["t", "i", "p", "enter"] { tab.press(key) }
  expect not tab.is_visible(css(".welcome"))
}

test "the help explains the calendar and the streak" with test_tabs {
  tab = open_tab("/")
  tab.click("How to play")
  expect tab.texts(css(".days h3")) == ["The calendar", "Your streak"]
}
