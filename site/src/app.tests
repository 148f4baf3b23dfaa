import test_tabs { css, open_blank_tab, open_tab, role, wait }
import ./old_saves { old_save }
import ./player { follow_hint, make_move, moves_left, open_shelf, ticket }

with test_tabs

test "the first shelf shows its letters, their weights and each side's total" {
  tab = open_tab("/")
  expect tab.texts(css(".tile .letter")) == ["T", "E", "A", "P", "O", "T"]
  expect tab.texts(css(".tile .weight")) == ["2", "1", "1", "3", "1", "2"]
  expect tab.texts(css(".total.left")) == ["4"] and tab.texts(css(".total.right")) == ["6"]
}

test "a reload keeps the shelf, its moves and the hint that was taken" {
  tab = open_tab("/")
  make_move(tab, "tip")
  tab.click("Next shelf")
  make_move(tab, "jamsb")
  tab.click("Hint")
  tab.reload()
  expect ticket(tab) == ["JAM SPOON", "JAMS BOON"] and moves_left(tab) == "3 moves left"
  make_move(tab, "jamsbody")
  expect tab.is_visible(role(:img, "2 of 3 stars"))
}

test "however much later it comes, a reload leaves only a day's shelf that's not under way" {
  set_time_limit(120s)
  (is_daily, moves, absence) = (each(false, true), each(0..=3), each(1m, 16h, 400 * 24h))
  tab = open_tab("/")
  if is_daily { tab.click("Daily shelf") } else { open_shelf(tab, "MY CAKE") }
  for _ in 0..moves { follow_hint(tab) }
  before = tab.texts(css(".ticket"))
  wait(absence)
  tab.reload()
  after = tab.texts(css(".ticket"))
  if is_daily and absence > 1m and moves is 0 | 3 {
    tab.click("Daily shelf")
    expect after != before and after == tab.texts(css(".ticket"))
  } else {
    expect after == before
  }
}

test "the game starts afresh if what's saved can't be read" {
  tab = open_blank_tab()
  tab.store(
    :local,
    "progress",
    each("junk", `{"records":{"TEA POT":{"stars":9}}}`, `{"bookmark":"NO SUCH"}`),
  )
  tab.visit("/")
  expect ticket(tab) == ["TEA POT"]
}

test "the game goes on when nothing can be saved" {
  tab = open_tab("/")
  tab.set_storage_full(true)
  make_move(tab, "tip")
  tab.click("Next shelf")
  expect ticket(tab) == ["JAM SPOON"]
}

test "How to play, Calendar, Shelves and the longest level fit a small phone" {
  tab = open_tab("/")
  tab.set_reduced_motion(true)
  tab.resize(340, 700)
  for button in ["How to play", "Calendar", "Shelves"] {
    tab.click(button)
    expect not tab.overflows_horizontally(css("dialog"))
    tab.press("escape")
  }

  open_shelf(tab, "GLUE BOTTLE")
  expect not tab.overflows_horizontally(css("html"))
  for box in tab.bounding_boxes(css(".tile .face, .key, .release, nav button")) {
    expect box.x >= 0.0 and box.x + box.width <= 340.0 and box.y + box.height <= 700.0
  }
}

test "clicking and typing at random never breaks the page" {
  set_time_limit(120s)
  open_tab("/").run_random_steps(100)
}

test "a daily game that the first version saved is picked up" {
  tab = open_blank_tab()
  tab.store(:local, "progress", old_save("RUG MOTTO, BUG MOTTO", stars: 0, bookmark: "daily"))
  tab.visit("/")
  expect ticket(tab) == ["RUG MOTTO", "BUG MOTTO"] and moves_left(tab) == "4 moves left"
}

test "every button of the top bar is on the screen, with its label or without" {
  tab = open_tab("/")
  for width in [320, 360, 768, 864] {
    tab.resize(width, 700)
    expect not tab.overflows_horizontally(css("header"))
  }
}
