// Which days were won on their own date.
import json { Json }
import time { Date }
import ./days { day_named }
import ./game { Game }
import ./progress { Progress, adds_stars }

// For each daily puzzle that's been won, by its name: whether any of its wins came on the day.
pub type Marks { on_the_day: Map<Text, Bool> = Map() }
pub Marks is Json

pub fn Marks.new() -> Marks { Marks {} }

// Stars that were never noted here are from before there were marks, and count as won on the day.
fn Marks.has(self, name: Str, has_stars: Bool) -> Bool { @on_the_day.get(name) else has_stars }

// Notes a game that has just been recorded, on a shelf that may have had stars before it.
pub fn Marks.note(edit self, game: Game, had_stars: Bool, today: Date) {
  spec shelf = game.puzzle.name()
  spec is_won_on_the_day = game.level().is_solved() and game.puzzle.day == today

  // Taken with the stars that were recorded, this marks a day just when it's won on its own date.
  claim every before: Progress {
    every after: Progress {
      if game.puzzle.day is not none
          and adds_stars(before, game, after)
          and had_stars == (before.stars(shelf) > 0) {
        every name: Text {
          is_marked(self, after, name)
            == (is_marked(old self, before, name) or (name == shelf and is_won_on_the_day))
        }
      }
    }
  }

  // Whatever has become of the stars, a mark that was noted is never lost, and catching up never
  // mends a streak.
  claim every name, was_on_the_day in old @on_the_day {
    if was_on_the_day or game.puzzle.day != today { @on_the_day.get(name) == was_on_the_day }
  }

  claim if game.puzzle.day is none or not game.level().is_solved() { identical(self, old self) }

  day = game.day_won() else return
  name = game.puzzle.name()
  @on_the_day[name] = day == today or @has(name, had_stars)
}

// Writes down the marks that rest on stars alone, so that they outlast those stars.
pub fn Marks.preserve(edit self, progress: Progress) {
  claim every name: Text {
    is_marked(self, progress, name) == is_marked(old self, progress, name)
  }

  // With the stars gone, just the same days are marked.
  claim every name: Text {
    if day_named(name) is not none { @has(name, false) == is_marked(old self, progress, name) }
  }

  for name in progress.names() {
    if day_named(name) is not none and is_marked(self, progress, name) { @on_the_day[name] = true }
  }
}

pub fn is_marked(marks: Marks, progress: Progress, name: Str) -> Bool {
  marks.has(name, progress.stars(name) > 0)
}

pub fn marked_days(marks: Marks, progress: Progress) -> Set<Date> {
  claim every day: Date {
    result.has(day)
      == any name: Text { is_marked(marks, progress, name) and day_named(name) == day }
  }

  names = marks.on_the_day.keys() + progress.names()
  Set.of(names.filter(name => is_marked(marks, progress, name)).filter_map(day_named))
}
