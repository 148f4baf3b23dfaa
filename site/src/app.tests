import test_tabs { css, open_tab }
import ./player { open_shelf, stars_won, ticket, write }

with test_tabs

test "the first shelf shows its letters, their weights and each side's total" {
  tab = open_tab("/")
  expect tab.texts(css(".tile .letter")) == ["T", "E", "A", "P", "O", "T"]
  expect tab.texts(css(".tile .weight")) == ["2", "1", "1", "3", "1", "2"]
  expect tab.texts(css(".total.left")) == ["4"] and tab.texts(css(".total.right")) == ["6"]
}

test "the README's first shelf plays as it's shown there" {
  tab = open_tab("/")
  for key in ["t", "i", "p"] { tab.press(key) }
  expect tab.texts(css(".forecast")) == ["6 against 6, so the bubble will stay put:"]
  tab.press("enter")
  expect tab.texts(css(".verdict")) == ["TIP and POT weigh 6 each. You took 1 move, right on par."]
  expect stars_won(tab) == 3
  tab.click("Play again")
  moves = [
    ("tos", "5 against 6, so the bubble will drift left:", "TO SPOT"),
    ("jot", "9 against 8, so the bubble will drift right:", "JOT POT"),
    ("jotbow", "11 against 11, so the bubble will stay put:", "JOT BOW"),
  ]

  for (letters, forecast, words) in moves {
    write(tab, letters)
    expect tab.texts(css(".forecast")) == [forecast]
    tab.press("enter")
    expect ticket(tab).last() == words
  }

  expect stars_won(tab) == 2
}

test "How to play, Calendar, Shelves and the longest level fit a small phone" {
  tab = open_tab("/")
  tab.set_reduced_motion(true)
  tab.resize(340, 700)
  for button in ["How to play", "Calendar", "Shelves"] {
    tab.click(button)
    expect not tab.overflows_horizontally(css("dialog"))
    tab.press("escape")
  }

  open_shelf(tab, "GLUE BOTTLE")
  expect not tab.overflows_horizontally(css("html"))
  for box in tab.bounding_boxes(css(".tile .face, .key, .release, nav button")) {
    expect box.x >= 0.0 and box.x + box.width <= 340.0 and box.y + box.height <= 700.0
  }
}

test "clicking and typing at random never breaks the page" {
  set_time_limit(120s)
  open_tab("/").run_random_steps(100)
}

test "every button of the top bar is on the screen, with its label or without" {
  tab = open_tab("/")
  for width in [320, 360, 768, 864] {
    tab.resize(width, 700)
    expect not tab.overflows_horizontally(css("header"))
  }
}
