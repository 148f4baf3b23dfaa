// All that's saved of the player's games.
import json { Json }
import time { Date }
import ./days { day_named }
import ./game { Game }
import ./marks { Marks, is_marked }
import ./progress { Deed, Progress }

pub data Saves { marks: Marks = Marks(), progress: Progress = Progress() }
pub Saves is Json

// Records a deed, and returns the game to go on with.
pub fn Saves.note(edit self, game: Game, deed: Deed, today: Date) -> Game {
  spec is_won_on_the_day =
    deed != :restart and game.level().is_solved() and game.puzzle.day == today

  // A day is marked just when it's won on its own date, whether or not the stars get saved too.
  claim if game.puzzle.day is not none {
    every name: Text {
      is_marked(@marks, @progress, name)
        == (is_marked(old @marks, old @progress, name)
          or (name == game.puzzle.name() and is_won_on_the_day))
    }
  }

  claim if game.puzzle.day is not none {
    every name: Text {
      is_marked(@marks, old @progress, name) == is_marked(@marks, @progress, name)
    }
  }

  had_stars = @progress.stars(game.puzzle.name()) > 0
  noted = @progress.note(game, deed)
  @marks.note(noted, had_stars, today)
  noted
}

pub fn Saves.clear(edit self) {
  claim every name: Text { @progress.stars(name) == 0 }

  // The same days stay marked, whether or not the stars are then taken from the storage.
  claim every name: Text {
    if day_named(name) is not none {
      is_marked(@marks, @progress, name) == is_marked(old @marks, old @progress, name)
        and is_marked(@marks, old @progress, name) == is_marked(old @marks, old @progress, name)
    }
  }

  @marks.preserve(@progress)
  @progress.clear()
}

// Takes in what other tabs have saved, which has changed the storage from `before` to `now`. What
// this tab couldn't save gives way to it, since it may hold stars that have been cleared.
pub fn Saves.catch_up(edit self, before: Saves, now: Saves) {
  claim if now == before { identical(self, old self) }
  claim if now.progress != before.progress { identical(@progress, now.progress) }

  // Stars that aren't saved yet are never parted from the marks that go with them.
  claim identical(@progress, now.progress) or identical(self, old self)

  if now.marks != before.marks {
    self = now
  } else if now.progress != before.progress {
    @progress = now.progress
  }
}
