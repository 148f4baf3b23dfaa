import test_tabs { css, open_tab }
import ./player { open_shelf }

with test_tabs

test "the first shelf shows its letters, their weights and each side's total" {
  tab = open_tab("/")
  expect tab.texts(css(".tile .letter")) == ["T", "E", "A", "P", "O", "T"]
  expect tab.texts(css(".tile .weight")) == ["2", "1", "1", "3", "1", "2"]
  expect tab.texts(css(".total.left")) == ["4"] and tab.texts(css(".total.right")) == ["6"]
}

test "How to play, Calendar, Shelves and the longest level fit a small phone" {
  tab = open_tab("/")
  tab.set_reduced_motion(true)
  tab.resize(340, 700)
  for button in ["How to play", "Calendar", "Shelves"] {
    tab.click(button)
    expect not tab.overflows_horizontally(css("dialog"))
    tab.press("escape")
  }

  open_shelf(tab, "GLUE BOTTLE")
  expect not tab.overflows_horizontally(css("html"))
  for box in tab.bounding_boxes(css(".tile .face, .key, .release, nav button")) {
    expect box.x >= 0.0 and box.x + box.width <= 340.0 and box.y + box.height <= 700.0
  }
}

test "clicking and typing at random never breaks the page" {
  set_time_limit(120s)
  open_tab("/").run_random_steps(100)
}

test "every button of the top bar is on the screen, with its label or without" {
  tab = open_tab("/")
  for width in [320, 360, 768, 864] {
    tab.resize(width, 700)
    expect not tab.overflows_horizontally(css("header"))
  }
}
