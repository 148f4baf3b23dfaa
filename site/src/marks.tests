import ./daily { daily_shelf }
import ./helpers { date, solved }
import ./house { shelves }
import ./progress { Deed }
import ./saves { Saves }

fn win_on(day: Str) -> Game { solved(daily_shelf(date(day)).puzzle) }

fn days_of(saves: Saves) -> Set<Date> { marked_days(saves.marks, saves.progress) }

test "a win is marked on its own date, and not a day before or after" {
  today = each("2027-02-28", "2027-03-01", "2027-03-02")
  var saves = Saves {}
  _ = saves.note(win_on("2027-03-01"), :play, date(today))
  expect saves.progress.stars("RUG MOTTO") == 3
  expect days_of(saves).has(date("2027-03-01")) == (today == "2027-03-01")
}

test "wins from before there were marks count, but not the house's or unfinished games" {
  var progress = Progress()
  for game in [win_on("2027-02-27"), win_on("2029-02-03"), solved(shelves[0].puzzle)] {
    _ = progress.note(game, :play)
  }

  _ = progress.note(Game(win_on("2027-02-28").puzzle), :hint)
  expect marked_days(Marks(), progress) == Set.of([date("2027-02-27"), date("2029-02-03")])
}

test "clearing keeps the marks, even those from before there were any, and adds none" {
  var saves = Saves {}
  _ = saves.progress.note(win_on("2027-02-26"), :play)
  _ = saves.progress.note(Game(win_on("2027-02-27").puzzle), :hint)
  for day in ["2027-02-28", "2027-03-01"] { _ = saves.note(win_on(day), :play, date("2027-03-01")) }

  saves.clear()
  expect days_of(saves) == Set.of([date("2027-02-26"), date("2027-03-01")])
}

type Few = Int where 0 <= it < 3
data Turn { day: Few, today: Few, is_won: Bool, deed: Deed, is_cleared_first: Bool }

test "marks agree with a plain set, however the date moves" (turns: List<Turn>) {
  set_time_limit(120s)
  days = ["2027-12-30", "2027-12-31", "2028-01-01"]
  wins = days.map(day => win_on(day))
  var saves = Saves {}, model = Set.of([date(days[0])])
  _ = saves.progress.note(wins[0], :play)
  for turn in turns {
    if turn.is_cleared_first { saves.clear() }
    game = if turn.is_won { wins[turn.day] } else { Game(wins[turn.day].puzzle) }
    _ = saves.note(game, turn.deed, date(days[turn.today]))
    if turn.is_won and turn.deed != :restart and turn.day == turn.today {
      model.add(date(days[turn.day]))
    }

    expect days_of(saves) == model
  }
}
