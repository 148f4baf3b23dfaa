import ./helpers { date }

// This span has a new year and a leap day in it.
type Offset = Int where 0 <= it < 70

fn day(offset: Int) -> Date {
  date("2027-12-27").plus_days(offset) else panic("no such day")
}

fn both(marked: [Int], today: Int) -> (Int, Int) {
  streaks = streaks_of(Set.of(marked.map(day)), day(today))
  (streaks.current, streaks.best)
}

test both {
  [], 5            => (0, 0)
  [5], 5           => (1, 1)
  [4, 5], 6        => (2, 2)
  [4, 5], 7        => (0, 2)
  [7, 3, 5, 4], 7  => (1, 3)
  [63, 64, 65], 65 => (3, 3)
  [63, 65], 65     => (1, 1)
  [4, 5, 6], 5     => (2, 3)
}

test "both streaks agree with counting through the days" (marked: List<Offset>, today: Offset) {
  var run = 0, current = 0, best = 0
  for offset in 0..70 {
    if offset == today { current = run + Int(marked.has(today)) }
    run = if marked.has(offset) { run + 1 } else { 0 }
    best = max(best, run)
  }

  expect both(marked.map(offset => Int(offset)), today) == (current, best)
}
