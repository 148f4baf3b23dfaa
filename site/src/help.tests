import test_tabs { css, open_tab }
import ./player { choose_day, february_28, make_moves, moves_left, open_shelf, stars_won, ticket }

test "the help works through an example, whose sums are right" with test_tabs {
  tab = open_tab("/")
  tab.click("How to play")
  expect tab.texts(css(".example .tiles b")).join("") == "WAXYAPESWAXYAPESWARYAPEX"
  expect tab.texts(css(".example .changed b")) == ["Y", "S", "R", "X"]
  expect tab.texts(css(".example .totals")) == ["14 against 12", "19 against 7", "13 against 13"]
  tab.click("Close")
  expect tab.count(css("dialog")) == 0
}

test "a newcomer is told how to start, until they've straightened a shelf" with test_tabs {
  tab = open_tab("/")
  expect tab.is_visible(css(".welcome"))
  for key in ["t", "i", "p", "enter"] { tab.press(key) }
  expect not tab.is_visible(css(".welcome"))
}

test "a newcomer can see the example, take a hint, run out of moves and still win" with test_tabs {
  tab = open_tab("/")
  tab.click("See an example")
  expect tab.texts(css("dialog h2")) == ["How to play"]
  for button in ["Close", "Hint"] { tab.click(button) }
  make_moves(tab, "TO SPOT, MY SPOT, MY SHOT")
  tab.click("Start from the top")
  expect ticket(tab) == ["TEA POT"] and moves_left(tab) == "3 moves left"
  make_moves(tab, "TIP POT")
  expect tab.texts(css(".verdict"))
    == ["TIP and POT weigh 6 each. You took 1 move, right on par, with a hint."]
  expect stars_won(tab) == 2
}

test "a friend who comes by a link is welcomed too, until they have a star" with test_tabs {
  tab = open_tab("/?day=2027-02-28")
  expect tab.is_visible(css(".welcome"))
  open_shelf(tab, "JAM SPOON")
  expect not tab.is_visible(css(".welcome"))
  choose_day(tab, "2027-02-28")
  expect tab.is_visible(css(".welcome"))
  make_moves(tab, february_28)
  expect not tab.is_visible(css(".welcome"))
  choose_day(tab, "2027-02-27")
  expect not tab.is_visible(css(".welcome"))
  open_shelf(tab, "TEA POT", saying: "par 1, 0 stars")
  expect not tab.is_visible(css(".welcome"))
}

test "the welcome is clear of a day's shelf, whichever way that leans" with test_tabs {
  tab = open_tab("/?day={each("2027-02-28", "2027-03-01")}")
  tab.set_reduced_motion(true)
  for (width, height) in [(1280, 800), (360, 700), (1024, 768), (1024, 1000), (1920, 1080)] {
    tab.resize(width, height)
    note = tab.bounding_box(css(".welcome"))
    expect note.y >= 0.0 and not tab.overflows_horizontally(css("html"))
    for box in tab.bounding_boxes(css(".scene :is(path, rect, circle, ellipse)")) {
      expect not box.overlaps(note)
    }
  }
}

test "the help explains the calendar and the streak" with test_tabs {
  tab = open_tab("/")
  tab.click("How to play")
  expect tab.texts(css(".days h3")) == ["The calendar", "Your streak"]
}
