// Each tab has a game of its own, but they share a shelf's stars and the mark of its hint.
import test_tabs { BrowserTab, css, open_blank_tab, open_tab }
import ./player { make_move, ticket }

with test_tabs

fn stars_won(tab: BrowserTab) -> Int { tab.count(css(".award .earned")) }

test "moving and restarting in another tab doesn't wipe a hint" {
  first = open_tab("/")
  second = open_tab("/")
  first.click("Hint")
  make_move(second, "tos")
  second.click("Restart")
  first.reload()
  make_move(first, "tip")
  expect stars_won(first) == 2
}

test "a hint in one tab costs a star in another" {
  first = open_tab("/")
  second = open_tab("/")
  first.click("Hint")
  make_move(second, "tip")
  expect stars_won(second) == 2
  first.click("Shelves")
  expect first.is_visible("TEA POT, par 1, 2 stars")
}

test "playing again doesn't wipe a hint that another tab took after the win" {
  first = open_tab("/")
  second = open_tab("/")
  make_move(second, "tip")
  first.click("Hint")
  second.click("Play again")
  make_move(second, "tip")
  expect stars_won(second) == 2
}

test "playing again wipes a hint for good, whatever another tab does before and after" {
  first = open_tab("/")
  first.click("Hint")
  second = open_tab("/")
  make_move(first, "tip")
  make_move(second, "tos")
  first.click("Play again")
  second.click("Restart")
  make_move(first, "tip")
  expect stars_won(first) == 3
}

test "Show me counts as a hint, if another tab has wiped the first press" {
  first = open_tab("/")
  second = open_tab("/")
  first.click("Hint")
  make_move(second, "tip")
  second.click("Play again")
  first.click("Show me")
  first.press("enter")
  expect stars_won(first) == 2
}

test "a tab that slept through another's hint still counts it" {
  first = open_tab("/")
  for key in ["?", "?", "enter"] { first.press(key) }
  won = first.stored(:local, "progress")
  first.click("Play again")
  first.click("Hint")

  sleeper = open_blank_tab(browser: "sleeper")
  sleeper.store(:local, "progress", won)
  sleeper.visit("/")
  sleeper.store(:local, "progress", first.stored(:local, "progress"), is_heard: false)
  sleeper.click("Shelves")
  sleeper.click("TEA POT, par 1, 2 stars")
  expect ticket(sleeper) == ["TEA POT"]
  make_move(sleeper, "tip")
  expect stars_won(sleeper) == 2
}

test "a hint costs its star even when nothing can be saved" {
  tab = open_tab("/")
  tab.set_storage_full(true)
  tab.click("Hint")
  make_move(tab, "tip")
  expect stars_won(tab) == 2
}

test "a win that the first version saved has its hint until it's played again" {
  tab = open_blank_tab()
  tab.store(
    :local,
    "progress",
    `{"records":{"TEA POT":{"stars":2,"route":"TEA POT, TIP POT","is_helped":true}}}`,
  )
  tab.visit("/")
  expect stars_won(tab) == 2
  tab.click("Play again")
  make_move(tab, "tip")
  expect stars_won(tab) == 3
}
