// Each tab has a game of its own, but they share the stars, the marks and each shelf's hint.
import random
import test_tabs { css, open_tab, wait }
import ./old_saves { old_save }
import ./player {
  clear_them, make_move, make_moves, march_1, march_2, open_shelf, stars_won, streaks, ticket,
}

with test_tabs

test "two tabs add to the same stars, and a worse result takes none away" {
  first = open_tab("/")
  second = open_tab("/")
  make_move(first, "tip")
  for letters in ["tos", "jot", "jotbow"] { make_move(second, letters) }
  second.click("Next shelf")
  for letters in ["yam", "yamssoon", "yamsdown"] { make_move(second, letters) }
  first.click("Shelves")
  expect first.is_visible("TEA POT, par 1, 3 stars")
    and first.is_visible("JAM SPOON, par 2, 2 stars")
  expect first.texts(css(".tally")) == ["2 of 24 shelves straight, 5 of 72 stars"]
  expect first.texts(css(".choice:not(.crooked) b")) == ["TEA POT", "JAM SPOON"]
  expect first.count(css(".choice .earned")) == 5
  expect first.texts(css(".room.room-kitchen small")) == ["Par 2", "Par 2", "Par 2", "Par 3"]
}

test "a mark outlasts all that another tab does to the same day, and a reload" {
  (first, second) = (open_tab("/"), open_tab("/"))
  for tab in [first, second] { tab.click("Daily shelf") }
  make_moves(first, march_1)
  wait(24h)
  make_moves(second, "BIG MOTTO")
  for button in ["Hint", "Undo"] { second.click(button) }
  make_moves(second, march_1)
  expect streaks(second) == "1 and 1"
  second.click("Play again")
  expect streaks(first) == "1 and 1"
  first.reload()
  make_moves(first, march_2)
  expect streaks(first) == "2 and 2"
}

test "a mark outlasts another tab's save at the same moment" {
  tab = open_tab("/")
  tab.click("Daily shelf")
  before = tab.stored(:local, "progress")
  make_moves(tab, march_1)
  tab.store(:local, "progress", before)
  wait(24h)
  tab.reload()
  make_moves(tab, march_2)
  expect streaks(tab) == "2 and 2"
}

test "a late win keeps the mark of an older page's win, even one that this tab slept through" {
  tab = open_tab("/")
  tab.click("Daily shelf")
  tab.store(:local, "progress", old_save("RUG MOTTO", stars: 3), is_heard: false)
  wait(24h)
  make_moves(tab, march_1)
  expect streaks(tab) == "1 and 1"
}

type Step = hint | dawdle | finish | undo | restart | reload | reopen | clear

// A plain model of TEA POT, which is won either at once or by the long way round.
const long_way: List<Text> = ["TEA POT", "TO SPOT", "JOT POT", "JOT BOW"]
const short_way: List<Text> = ["TEA POT", "TIP POT"]

type Hint = not_taken | taken | paid_for

fn is_won(levels: [Text]) -> Bool { levels == short_way or levels == long_way }

test "two tabs agree with a plain model of the moves, the hint and the stars" {
  set_time_limit(120s)
  var rng = random.new(each(0..16))
  tabs = [open_tab("/"), open_tab("/")]
  var latest: List<Text> = ["TEA POT"], hint = Hint.not_taken, best = 0
  var games = [latest, latest], owes = [false, false]
  for _ in 0..57 {
    (which, step) = (rng.below(2), Step.all[rng.below(Step.all.size)])
    tab = tabs[which]
    edit levels = games[which]
    was_won = is_won(levels)
    match step {
      :hint => {
        if was_won { continue }
        tab.press("?")
        tab.press("escape")
        owes[which] = true
      }
      :dawdle | :finish => {
        if was_won { continue }
        way = if step == :finish and levels.size == 1 { short_way } else { long_way }
        for level in way[levels.size..if step == :finish { way.size } else { levels.size + 1 }] {
          make_move(tab, level.replace(" ", "").lower_ascii())
          levels.push(level)
        }
      }
      :undo => {
        if was_won or levels.size == 1 { continue }
        tab.click("Undo")
        _ = levels.pop()
      }
      :restart => {
        if levels.size == 1 { continue }
        tab.click("Restart")
        levels.truncate(1)
        if was_won and hint == :paid_for { hint = :not_taken }
      }
      :reload => {
        tab.reload()
        levels = latest
        owes[which] = false
      }
      :reopen => {
        open_shelf(
          tab,
          "TEA POT",
          saying: "par 1, {best} {if best == 1 { "star" } else { "stars" }}",
        )
        levels = latest
        owes[which] = false
      }
      :clear => {
        if best == 0 and latest.size == 1 { continue }
        clear_them(tab)
        if is_won(latest) and hint == :paid_for { hint = :not_taken }
        levels = ["TEA POT"]
        owes[which] = false
        best = 0
      }
    }

    latest = levels
    if owes[which] { hint = :taken }
    if is_won(levels) { owes[which] = false }
    stars = if is_won(levels) { 1 + Int(levels.size == 2) + Int(hint == :not_taken) } else { 0 }
    if stars > 0 and hint == :taken { hint = :paid_for }
    best = max(best, stars)
    expect ticket(tab) == levels and stars_won(tab) == stars
  }

  tabs[0].click("Shelves")
  expect tabs[0].count(css(".choice .earned")) == best
}
