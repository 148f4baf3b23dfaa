import test_tabs { BrowserTab, css, open_tab, wait }
import ./player { write }

with test_tabs

fn middle_x(tab: BrowserTab, target: Str) -> F64 {
  box = tab.bounding_box(target)
  box.x + box.width / 2.0
}

// Counts the tiles that are drawn to the bubble's left.
fn bubble_place(tab: BrowserTab) -> Int {
  wait(2s)
  bubble = middle_x(tab, css(".skin"))
  tab.bounding_boxes(css(".tile .face")).count(box => box.x + box.width / 2.0 < bubble)
}

// Returns how many pixels lower the last tile is drawn than the first.
fn drop(tab: BrowserTab) -> F64 {
  wait(2s)
  tab.bounding_box(css("#tile-5 .face")).y - tab.bounding_box(css("#tile-0 .face")).y
}

test "the bubble is drawn between the two words, and points where it will go" {
  tab = open_tab("/")
  tab.set_reduced_motion(true)
  expect bubble_place(tab) == 3 and tab.attribute(css(".arrow"), "transform") == "scale(-1 1)"
  write(tab, "tos")
  expect bubble_place(tab) == 3
  tab.press("enter")
  expect bubble_place(tab) == 2
  write(tab, "jot")
  expect tab.attribute(css(".arrow"), "transform") == "scale(1 1)"
  tab.press("enter")
  expect bubble_place(tab) == 3
}

test "each total hangs below the middle of its word" {
  tab = open_tab("/")
  tab.set_reduced_motion(true)
  write(tab, "tip")
  tab.press("enter")
  wait(2s)
  expect (middle_x(tab, css(".total.left")) - middle_x(tab, css("#tile-1 .face"))).abs() < 1.0
  expect (middle_x(tab, css(".total.right")) - middle_x(tab, css("#tile-4 .face"))).abs() < 1.0
}

test "the heavy end hangs lower, and the cat sleeps only once the shelf is straight" {
  tab = open_tab("/")
  tab.set_reduced_motion(true)
  expect drop(tab) > 5.0
  write(tab, "z")
  expect drop(tab) < -5.0
  write(tab, "tip")
  expect drop(tab) > 2.0 and tab.count(css(".cat.asleep")) == 0
  tab.press("enter")
  expect drop(tab).abs() < 0.01 and tab.count(css(".cat.asleep")) == 1
}
