// What's kept when a save fails, and what's made of one that's old or damaged.
import random
import test_tabs { BrowserTab, css, open_blank_tab, open_tab, wait }
import ./old_saves { old_save }
import ./player {
  clear_them, is_warning, look_up_tally, make_move, make_moves, march_1, march_2, moves_left,
  no_stars, open_shelf, streaks, ticket,
}

with test_tabs

// The first tab has failed to save JAMS BOON, and the second has won OX TAIL since.
fn overtaken_tabs() -> (BrowserTab, BrowserTab) {
  first = open_tab("/")
  make_moves(first, "TIP POT")
  first.click("Next shelf")
  second = open_tab("/")
  first.set_storage_full(true)
  make_moves(first, "JAMS BOON")
  expect is_warning(first)
  first.set_storage_full(false)
  open_shelf(second, "OX TAIL")
  make_moves(second, "AXE AIL, AGE AIM")
  (first, second)
}

fn expect_kept(tabs: [BrowserTab], tally: Str) {
  for tab in tabs { expect not is_warning(tab) and look_up_tally(tab) == tally }
  for tab in tabs {
    tab.reload()
    expect look_up_tally(tab) == tally
  }
}

test "a tab whose save failed goes on saving, and another tab's stars stay" {
  (first, second) = overtaken_tabs()
  first.click("Dismiss")
  make_moves(first, "JAMS BODY")
  open_shelf(first, "HOT SCONE")
  make_moves(first, "JOTS CONE, JOTS COVE")
  expect_kept([first, second], "4 of 24 shelves straight, 12 of 72 stars")
}

test "a tab whose save failed can clear the shelves, with what another tab has won since" {
  (first, second) = overtaken_tabs()
  clear_them(first)
  expect_kept([first, second], no_stars)
}

test "every save that fails shows the warning, once, even if it was dismissed" {
  tab = open_tab("/")
  tab.set_storage_full(true)
  make_moves(tab, "TO SPOT")
  expect is_warning(tab)
  tab.click("Dismiss")
  expect not is_warning(tab)
  make_moves(tab, "JOT POT")
  expect is_warning(tab)
  for button in ["Hint", "Undo", "Sound", "Sound", "Restart", "Daily shelf"] {
    tab.click("Dismiss")
    tab.click(button)
    expect is_warning(tab)
  }

  tab.click("Hint")
  expect tab.count("Dismiss") == 1
}

test "OK takes the warning away until the next failure, and a save that works ends it" {
  tab = open_tab("/")
  tab.set_storage_full(true)
  make_moves(tab, "TO SPOT")
  expect is_warning(tab)
  tab.click("OK")
  expect not is_warning(tab)
  make_moves(tab, "JOT POT")
  expect is_warning(tab)
  tab.set_storage_full(false)
  make_moves(tab, "JOT BOW")
  expect_kept([tab], "1 of 24 shelves straight, 2 of 72 stars")
}

test "the game goes on when nothing can be saved" {
  tab = open_tab("/")
  tab.set_storage_full(true)
  make_move(tab, "tip")
  tab.click("Next shelf")
  expect ticket(tab) == ["JAM SPOON"]
}

test "a win that couldn't be saved is saved later as it was, on the day or not" {
  (delay, expected) = each((1m, "2 and 2"), (24h, "1 and 1"))
  tab = open_tab("/")
  tab.click("Daily shelf")
  wait(delay)
  tab.set_storage_full(true)
  make_moves(tab, march_1)
  tab.set_storage_full(false)
  tab.click(each("Play again", "Next shelf"))
  wait(25h - delay)
  tab.reload()
  tab.click("Daily shelf")
  make_moves(tab, march_2)
  expect streaks(tab) == expected
}

test "a clearing that couldn't be saved is saved at the next move" {
  tab = open_tab("/")
  make_move(tab, "tip")
  tab.set_storage_full(true)
  clear_them(tab)
  expect ticket(tab) == ["TEA POT"] and look_up_tally(tab) == no_stars
  tab.set_storage_full(false)
  make_move(tab, "tos")
  tab.reload()
  expect look_up_tally(tab) == no_stars
}

test "a tab whose save failed follows a clearing, and can't undo it" {
  (clearer, stuck) = (open_tab("/"), open_tab("/"))
  make_move(stuck, "tip")
  stuck.click("Next shelf")
  stuck.set_storage_full(true)
  make_moves(stuck, "JAMS BOON, JAMS BODY")
  stuck.set_storage_full(false)
  clear_them(clearer)
  expect is_warning(stuck) and look_up_tally(stuck) == no_stars
  stuck.click(each("Play again", "Next shelf"))
  expect not is_warning(stuck) and look_up_tally(stuck) == no_stars
  stuck.reload()
  for tab in [clearer, stuck] { expect look_up_tally(tab) == no_stars }
}

test "a tab that failed to save, and then slept through a clearing, can't undo it" {
  (clearer, sleeper) = (open_tab("/"), open_tab("/", browser: "sleeper"))
  for tab in [clearer, sleeper] { make_move(tab, "tip") }
  sleeper.click("Next shelf")
  sleeper.set_storage_full(true)
  make_moves(sleeper, "JAMS BOON, JAMS BODY")
  sleeper.set_storage_full(false)
  clear_them(clearer)
  sleeper.store(:local, "progress", clearer.stored(:local, "progress"), is_heard: false)
  sleeper.click(each("Play again", "Next shelf"))
  sleeper.reload()
  expect look_up_tally(sleeper) == no_stars
}

const wins: List<(Text, Text)> = [
  ("TEA POT", "TIP POT"),
  ("JAM SPOON", "JAMS BOON, JAMS BODY"),
  ("OX TAIL", "AXE AIL, AGE AIM"),
]

fn straight_shelves(tab: BrowserTab) -> Set<Text> {
  tab.click("Shelves")
  names = tab.texts(css(".choice:not(.crooked) b"))
  tab.click("Close")
  Set.of(names)
}

fn dismiss_any_warning(tab: BrowserTab) {
  if is_warning(tab) {
    tab.click(css(".toast[data-kind=error] [aria-label=Dismiss]"))
  }
}

type Step = win | clear | fill_or_free | reload

const step_odds: List<Step> = [:win, :win, :win, :clear, :fill_or_free, :fill_or_free, :reload]

test "whenever the storage is full, what a tab shows without a warning is what's kept" {
  set_time_limit(120s)
  var rng = random.new(each(0..8))
  tabs = [open_tab("/"), open_tab("/")]
  var kept = Set<Text>(), is_full = false
  var shown = [kept, kept]
  for _ in 0..24 {
    (which, step) = (rng.below(2), step_odds[rng.below(step_odds.size)])
    tab = tabs[which]
    dismiss_any_warning(tab)
    match step {
      :win => {
        (name, moves) = wins[rng.below(wins.size)]
        open_shelf(tab, name)
        if tab.is_visible("Play again") { tab.click("Play again") }
        dismiss_any_warning(tab)
        make_moves(tab, moves)
        shown[which].add(name)
      }
      :clear => {
        if shown[which].is_empty() { continue }
        clear_them(tab)
        shown[which] = Set()
      }
      :fill_or_free => {
        is_full = not is_full
        tab.set_storage_full(is_full)
      }
      :reload => {
        tab.reload()
        shown[which] = kept
      }
    }

    if step is :win | :clear {
      if not is_full {
        kept = shown[which]
        shown = [kept, kept]
        expect not is_warning(tab)
      } else if shown[which] != kept {
        expect is_warning(tab)
      }
    }

    for at, each_tab in tabs { expect straight_shelves(each_tab) == shown[at] }
  }

  expect straight_shelves(open_tab("/")) == kept
}

test "a daily game that the first version saved is picked up" {
  tab = open_blank_tab()
  tab.store(:local, "progress", old_save("RUG MOTTO, BUG MOTTO", stars: 0, bookmark: "daily"))
  tab.visit("/")
  expect ticket(tab) == ["RUG MOTTO", "BUG MOTTO"] and moves_left(tab) == "4 moves left"
}

test "the game starts afresh if what's saved can't be read" {
  tab = open_blank_tab()
  tab.store(
    :local,
    "progress",
    each("junk", `{"records":{"TEA POT":{"stars":9}}}`, `{"bookmark":"NO SUCH"}`),
  )
  tab.visit("/")
  expect ticket(tab) == ["TEA POT"]
}

test "a damaged save looks like a new player's, and its text is set aside at the next move" {
  tab = open_tab("/")
  make_moves(tab, "TIP POT")
  tab.click("Next shelf")
  make_moves(tab, "JAMS BOON, JAMS BODY")
  whole = tab.stored(:local, "progress") else panic("nothing was saved")
  damaged = whole[..whole.size - 5]
  tab.store(:local, "progress", damaged, is_heard: each(false, true))
  tab.reload()
  expect ticket(tab) == ["TEA POT"]
  expect look_up_tally(tab) == no_stars
  make_moves(tab, "TO SPOT")
  expect not is_warning(tab)
  tab.reload()
  expect ticket(tab) == ["TEA POT", "TO SPOT"] and tab.stored(:local, "progress.unread") == damaged
}
