// Each tab has a game of its own, but they share a shelf's stars and the mark of its hint.
import random
import test_tabs { BrowserTab, css, open_tab }
import ./player {
  clear_them, is_warning, look_up_tally, make_move, make_moves, no_stars, open_shelf, stars_won,
  ticket,
}

with test_tabs

test "a new tab opens at the shelf that was last played on, in any tab" {
  first = open_tab("/")
  second = open_tab("/")
  second.click("Daily shelf")
  make_move(first, "tos")
  expect ticket(open_tab("/")) == ["TEA POT", "TO SPOT"]
}

test "a tab whose save failed follows a clearing, and can't undo it" {
  (clearer, stuck) = (open_tab("/"), open_tab("/"))
  make_move(stuck, "tip")
  stuck.click("Next shelf")
  stuck.set_storage_full(true)
  make_moves(stuck, "JAMS BOON, JAMS BODY")
  stuck.set_storage_full(false)
  clear_them(clearer)
  expect is_warning(stuck) and look_up_tally(stuck) == no_stars
  stuck.click(each("Play again", "Next shelf"))
  expect not is_warning(stuck) and look_up_tally(stuck) == no_stars
  stuck.reload()
  for tab in [clearer, stuck] { expect look_up_tally(tab) == no_stars }
}

test "a tab that failed to save, and then slept through a clearing, can't undo it" {
  (clearer, sleeper) = (open_tab("/"), open_tab("/", browser: "sleeper"))
  for tab in [clearer, sleeper] { make_move(tab, "tip") }
  sleeper.click("Next shelf")
  sleeper.set_storage_full(true)
  make_moves(sleeper, "JAMS BOON, JAMS BODY")
  sleeper.set_storage_full(false)
  clear_them(clearer)
  sleeper.store(:local, "progress", clearer.stored(:local, "progress"), is_heard: false)
  sleeper.click(each("Play again", "Next shelf"))
  sleeper.reload()
  expect look_up_tally(sleeper) == no_stars
}

test "a clearing that couldn't be saved is saved at the next move" {
  tab = open_tab("/")
  make_move(tab, "tip")
  tab.set_storage_full(true)
  clear_them(tab)
  expect ticket(tab) == ["TEA POT"] and look_up_tally(tab) == no_stars
  tab.set_storage_full(false)
  make_move(tab, "tos")
  tab.reload()
  expect look_up_tally(tab) == no_stars
}

type Step = hint | dawdle | finish | undo | restart | reload | reopen | clear

// A plain model of TEA POT, which is won either at once or by the long way round.
const long_way: List<Text> = ["TEA POT", "TO SPOT", "JOT POT", "JOT BOW"]
const short_way: List<Text> = ["TEA POT", "TIP POT"]

type Hint = not_taken | taken | paid_for

fn is_won(levels: [Text]) -> Bool { levels == short_way or levels == long_way }

test "two tabs agree with a plain model of the moves, the hint and the stars" {
  set_time_limit(120s)
  var rng = random.new(each(0..16))
  tabs = [open_tab("/"), open_tab("/")]
  var latest: List<Text> = ["TEA POT"], hint = Hint.not_taken, best = 0
  var games = [latest, latest], owes = [false, false]
  for _ in 0..57 {
    (which, step) = (rng.below(2), Step.all[rng.below(Step.all.size)])
    tab = tabs[which]
    edit levels = games[which]
    was_won = is_won(levels)
    match step {
      :hint => {
        if was_won { continue }
        tab.press("?")
        tab.press("escape")
        owes[which] = true
      }
      :dawdle | :finish => {
        if was_won { continue }
        way = if step == :finish and levels.size == 1 { short_way } else { long_way }
        for level in way[levels.size..if step == :finish { way.size } else { levels.size + 1 }] {
          make_move(tab, level.replace(" ", "").lower_ascii())
          levels.push(level)
        }
      }
      :undo => {
        if was_won or levels.size == 1 { continue }
        tab.click("Undo")
        _ = levels.pop()
      }
      :restart => {
        if levels.size == 1 { continue }
        tab.click("Restart")
        levels.truncate(1)
        if was_won and hint == :paid_for { hint = :not_taken }
      }
      :reload => {
        tab.reload()
        levels = latest
        owes[which] = false
      }
      :reopen => {
        open_shelf(
          tab,
          "TEA POT",
          saying: "par 1, {best} {if best == 1 { "star" } else { "stars" }}",
        )
        levels = latest
        owes[which] = false
      }
      :clear => {
        if best == 0 and latest.size == 1 { continue }
        clear_them(tab)
        if is_won(latest) and hint == :paid_for { hint = :not_taken }
        levels = ["TEA POT"]
        owes[which] = false
        best = 0
      }
    }

    latest = levels
    if owes[which] { hint = :taken }
    if is_won(levels) { owes[which] = false }
    stars = if is_won(levels) { 1 + Int(levels.size == 2) + Int(hint == :not_taken) } else { 0 }
    if stars > 0 and hint == :taken { hint = :paid_for }
    best = max(best, stars)
    expect ticket(tab) == levels and stars_won(tab) == stars
  }

  tabs[0].click("Shelves")
  expect tabs[0].count(css(".choice .earned")) == best
}
