// What's kept when a save fails.
import test_tabs { BrowserTab, open_tab }
import ./player { clear_them, is_warning, look_up_tally, make_moves, open_shelf }

with test_tabs

// The first tab has failed to save JAMS BOON, and the second has won OX TAIL since.
fn overtaken_tabs() -> (BrowserTab, BrowserTab) {
  first = open_tab("/")
  make_moves(first, "TIP POT")
  first.click("Next shelf")
  second = open_tab("/")
  first.set_storage_full(true)
  make_moves(first, "JAMS BOON")
  expect is_warning(first)
  first.set_storage_full(false)
  open_shelf(second, "OX TAIL")
  make_moves(second, "AXE AIL, AGE AIM")
  (first, second)
}

fn expect_kept(tabs: [BrowserTab], tally: Str) {
  for tab in tabs { expect not is_warning(tab) and look_up_tally(tab) == tally }
  for tab in tabs {
    tab.reload()
    expect look_up_tally(tab) == tally
  }
}

test "a tab whose save failed goes on saving, and another tab's stars stay" {
  (first, second) = overtaken_tabs()
  first.click("Dismiss")
  make_moves(first, "JAMS BODY")
  open_shelf(first, "HOT SCONE")
  make_moves(first, "JOTS CONE, JOTS COVE")
  expect_kept([first, second], "4 of 24 shelves straight, 12 of 72 stars")
}

test "a tab whose save failed can clear the shelves, with what another tab has won since" {
  (first, second) = overtaken_tabs()
  clear_them(first)
  expect_kept([first, second], "0 of 24 shelves straight, 0 of 72 stars")
}

test "every save that fails shows the warning, once, even if it was dismissed" {
  tab = open_tab("/")
  tab.set_storage_full(true)
  make_moves(tab, "TO SPOT")
  expect is_warning(tab)
  tab.click("Dismiss")
  expect not is_warning(tab)
  make_moves(tab, "JOT POT")
  expect is_warning(tab)
  for button in ["Hint", "Undo", "Sound", "Sound", "Restart", "Daily shelf"] {
    tab.click("Dismiss")
    tab.click(button)
    expect is_warning(tab)
  }

  tab.click("Hint")
  expect tab.count("Dismiss") == 1
}
