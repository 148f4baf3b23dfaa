import test_tabs { css, open_tab, wait }
import ./player { moves_left, ticket }

fn day(offset: Int) -> Date {
  Date.parse("2027-01-01")?.plus_days(offset) else panic("no such day")
}

test "every day of a year has a different puzzle, whose par is three" {
  set_time_limit(120s)
  var names = Set<Text>(), solver = Solver(:full)
  for offset in 0..365 {
    puzzle = daily_shelf(day(offset)).puzzle
    expect puzzle.par() == 3 and puzzle.allowance == 5
    expect solver.solve(puzzle.start(), 5)?.moves() == 3
    names.add(puzzle.name())
  }

  expect names.size == 365
}

test "any date at all has a puzzle" (date: Date) { expect daily_shelf(date).puzzle.par() == 3 }

test "the daily shelf is shared, survives a reload and changes the next day" with test_tabs {
  tab = open_tab("/")
  tab.click("Daily shelf")
  first = ticket(tab)
  expect first != ["TEA POT"] and moves_left(tab) == "5 moves left"
  friend = open_tab("/", browser: "friend")
  friend.click("Daily shelf")
  expect ticket(friend) == first

  for key in ["?", "?", "enter"] { tab.press(key) }
  tab.reload()
  expect ticket(tab)[..1] == first and moves_left(tab) == "4 moves left"
  title = tab.texts(css(".ticket h2"))
  wait(24h)
  tab.click("Daily shelf")
  expect ticket(tab)[..1] != first and moves_left(tab) == "5 moves left"
  expect tab.texts(css(".ticket h2")) != title
}

test "after the daily shelf, the house carries on where it was" with test_tabs {
  tab = open_tab("/")
  tab.click("Daily shelf")
  for _ in 0..3 {
    for key in ["?", "?", "enter"] { tab.press(key) }
  }

  tab.click("Next shelf")
  expect ticket(tab) == ["TEA POT"]
  tab.click("Shelves")
  expect tab.texts(css(".tally")) == ["0 of 24 shelves straight, 0 of 72 stars"]
}
