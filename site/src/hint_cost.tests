// When a hint costs a star, and what wipes it, in one tab or several.
import test_tabs { open_blank_tab, open_tab, role }
import ./old_saves { old_save }
import ./player { clear_them, follow_hint, make_move, open_shelf, stars_won, ticket }

with test_tabs

test "Undo doesn't give back the star that a hint cost" {
  tab = open_tab("/")
  make_move(tab, "tos")
  for button in ["Hint", "Show me", "Undo", "Undo"] { tab.click(button) }
  make_move(tab, "tip")
  expect ticket(tab) == ["TEA POT", "TIP POT"] and tab.is_visible(role(:img, "2 of 3 stars"))
}

test "moving and restarting in another tab doesn't wipe a hint" {
  first = open_tab("/")
  second = open_tab("/")
  first.click("Hint")
  make_move(second, "tos")
  second.click("Restart")
  first.reload()
  make_move(first, "tip")
  expect stars_won(first) == 2
}

test "a hint in one tab costs a star in another" {
  first = open_tab("/")
  second = open_tab("/")
  first.click("Hint")
  make_move(second, "tip")
  expect stars_won(second) == 2
  first.click("Shelves")
  expect first.is_visible("TEA POT, par 1, 2 stars")
}

test "playing again doesn't wipe a hint that another tab took after the win" {
  first = open_tab("/")
  second = open_tab("/")
  make_move(second, "tip")
  first.click("Hint")
  second.click("Play again")
  make_move(second, "tip")
  expect stars_won(second) == 2
}

test "playing again wipes a hint for good, whatever another tab does before and after" {
  first = open_tab("/")
  first.click("Hint")
  second = open_tab("/")
  make_move(first, "tip")
  make_move(second, "tos")
  first.click("Play again")
  second.click("Restart")
  make_move(first, "tip")
  expect stars_won(first) == 3
}

test "Show me counts as a hint, if another tab has wiped the first press" {
  first = open_tab("/")
  second = open_tab("/")
  first.click("Hint")
  make_move(second, "tip")
  second.click("Play again")
  first.click("Show me")
  first.press("enter")
  expect stars_won(first) == 2
}

test "a game that took a hint pays for it, even if another tab wipes the shelf's mark" {
  first = open_tab("/")
  second = open_tab("/")
  for button in ["Hint", "Show me"] { first.click(button) }
  make_move(second, "tip")
  second.click("Play again")
  first.press("enter")
  expect stars_won(first) == 2
}

test "a game that took a hint pays for it, even if another tab saved at the same moment" {
  tab = open_tab("/")
  for button in ["Hint", "Show me"] { tab.click(button) }

  // The other tab read the storage before the hint was saved, and wrote to it after.
  tab.store(:local, "progress", `{"bookmark":"OX TAIL"}`)
  tab.press("enter")
  expect stars_won(tab) == 2
}

test "a tab that slept through another's hint still counts it" {
  first = open_tab("/")
  follow_hint(first)
  won = first.stored(:local, "progress")
  first.click("Play again")
  first.click("Hint")

  sleeper = open_blank_tab(browser: "sleeper")
  sleeper.store(:local, "progress", won)
  sleeper.visit("/")
  sleeper.store(:local, "progress", first.stored(:local, "progress"), is_heard: false)
  open_shelf(sleeper, "TEA POT", saying: "par 1, 2 stars")
  expect ticket(sleeper) == ["TEA POT"]
  make_move(sleeper, "tip")
  expect stars_won(sleeper) == 2
}

test "a hint costs its star even when nothing can be saved" {
  tab = open_tab("/")
  tab.set_storage_full(true)
  tab.click("Hint")
  make_move(tab, "tip")
  expect stars_won(tab) == 2
}

test "a win that the first version saved has its hint until it's played again" {
  tab = open_blank_tab()
  tab.store(:local, "progress", old_save("TEA POT, TIP POT", stars: 2, is_helped: true))
  tab.visit("/")
  expect stars_won(tab) == 2
  tab.click("Play again")
  make_move(tab, "tip")
  expect stars_won(tab) == 3
}

test "clearing wipes a hint that a win has paid for, but not one that's still owed" {
  (letters, stars) = each(("tip", 3), ("tos", 2))
  tab = open_tab("/")
  tab.click("Hint")
  make_move(tab, letters)
  clear_them(tab)
  make_move(tab, "tip")
  expect stars_won(tab) == stars
}
