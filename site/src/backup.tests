// test/killed_browser.mjs kills a real browser. Here, a kill just puts local storage back.
import test_tabs { BrowserTab, css, open_blank_tab, open_tab }
import ./old_saves { old_save }
import ./player {
  clear_them, is_warning, look_up_tally, make_moves, march_1, no_stars, open_shelf, stars_won,
  streaks, ticket,
}

with test_tabs

const one_shelf = "1 of 24 shelves straight, 3 of 72 stars"

// Takes some steps in a tab, and then closes it and has local storage forget them.
fn kill_after(tab: BrowserTab, steps: fn()) {
  on_disk = ["progress", "marks", "backup"].map(name => (name, tab.stored(:local, name)))
  steps()
  for (name, text) in on_disk { tab.store(:local, name, text, is_heard: false) }
  tab.close()
}

test "after a kill, the page opens at the shelf that was left, or at its link" {
  (address, levels) =
    each(("/", "JAM SPOON, JAMS BOON"), ("/?day=2027-02-28", "FADES ARM, FADES FRY"))
  tab = open_tab("/?day=2027-02-28")
  kill_after(tab, () => {
    make_moves(tab, "FADES FRY")
    open_shelf(tab, "JAM SPOON")
    make_moves(tab, "JAMS BOON")
  })

  next = open_tab(address)
  expect ticket(next).join(", ") == levels and not is_warning(next)
  expect next.browser_messages().is_empty()
}

test "a kill straight after the last one loses nothing either" {
  tab = open_tab("/?day=2027-03-01")
  kill_after(tab, () => make_moves(tab, march_1))
  second = open_blank_tab()
  kill_after(second, () => second.visit("/"))
  third = open_tab("/")
  expect stars_won(third) == 3 and streaks(third) == "1 and 1"
}

test "what an older page saved is backed up as soon as this one opens" {
  tab = open_blank_tab()
  kill_after(tab, () => {
    tab.store(:local, "progress", old_save("TEA POT, TIP POT", stars: 3))
    tab.visit("/")
  })

  expect look_up_tally(open_tab("/")) == one_shelf
}

test "the backup doesn't undo a clearing, even one by an older page that knows nothing of it" {
  tab = open_tab("/")
  make_moves(tab, "TIP POT")
  if each(false, true) { clear_them(tab) } else { tab.store(:local, "progress", "\{\}") }
  tab.reload()
  expect look_up_tally(tab) == no_stars
}

test "what a kill took is shown with a warning while there's no room for it, and saved later" {
  tab = open_tab("/")
  kill_after(tab, () => make_moves(tab, "TIP POT"))
  next = open_blank_tab()
  next.set_storage_full(true)
  for _ in 0..2 {
    next.visit("/")
    expect is_warning(next) and look_up_tally(next) == one_shelf
  }

  next.set_storage_full(false)
  next.click("Next shelf")
  next.reload()
  expect ticket(next) == ["JAM SPOON"] and look_up_tally(next) == one_shelf
}

test "a backup that can't be read is replaced, and takes nothing away" {
  tab = open_tab("/")
  make_moves(tab, "TIP POT")
  tab.store_file("backup", "junk")
  tab.reload()
  kill_after(tab, () => tab.click("Next shelf"))
  next = open_tab("/")
  expect ticket(next) == ["JAM SPOON"] and look_up_tally(next) == one_shelf
}
