// Runs of days that were won on their own date.
import time { Date }

pub data Streaks { current: Int, best: Int }

pub fn streaks_of(marked: Set<Date>, today: Date) -> Streaks {
  numbers = Set.of(marked.map(day => Int(day.day_number())))
  Streaks { current: current_streak(numbers, today.day_number()), best: best_streak(numbers) }
}

// These `length` days in a row, which end with `last`, are all marked. Days go by their numbers.
spec fn is_run(marked: Set<Int>, last: Int, length: Int) -> Bool {
  length >= 0 and every day in last - length + 1..=last { marked.has(day) }
}

fn current_streak(marked: Set<Int>, today: Int) -> Int {
  spec last = if marked.has(today) { today } else { today - 1 }
  claim is_run(marked, last, result) and not marked.has(last - result)

  // Nobody loses their streak while there's still time to play today.
  claim (result == 0) == (not marked.has(today) and not marked.has(today - 1))

  run_ending(marked, if marked.has(today) { today } else { today - 1 })
}

fn best_streak(marked: Set<Int>) -> Int {
  claim result == 0 or any last in marked { is_run(marked, last, result) }
  claim every last: Int {
    every length: Int {
      if is_run(marked, last, length) { length <= result }
    }
  }

  days = marked.keys()
  (some(earliest), some(latest)) = (days.min(), days.max()) else return 0
  var run = 0, best = 0
  for day in earliest..latest + 1 {
    invariant is_run(marked, day - 1, run) and not marked.has(day - 1 - run)
    invariant best == 0 or any last in marked { is_run(marked, last, best) }
    invariant every last: Int {
      every length: Int {
        if last < day and is_run(marked, last, length) { length <= best }
      }
    }

    run = if marked.has(day) { run + 1 } else { 0 }
    best = max(best, run)
  }

  best
}

fn run_ending(marked: Set<Int>, last: Int) -> Int {
  claim is_run(marked, last, result) and not marked.has(last - result)

  var length = 0
  while marked.has(last - length) { length += 1 }
  length
}
