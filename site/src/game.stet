// One attempt at a puzzle: the moves made so far, and the letters pencilled in for the next.
import time { Date }
import ./hint_cost { GameHint }
import ./letters { Letter, changed_places, count_changes }
import ./level { Forecast, Level, forecast, is_legal, most_changes }
import ./puzzle { Puzzle }
import ./route { Route }

pub const most_stars = 3

pub type Stage = playing | solved | out_of_moves
pub type GameOver {}

pub type Game {
  pub readonly puzzle: Puzzle,
  pub readonly route: Route,
  pub readonly draft: List<Letter>,
  pub hint: GameHint = :not_taken,
}
  claim @route.start() == @puzzle.start()
  claim @route.moves() <= @puzzle.allowance
  claim @draft.size == @route.end().letters.size
  claim count_changes(@route.end().letters, @draft) <= 2

// Playing changes the moves and the pencilled letters, but not the puzzle or the hint.
spec fn is_same_attempt(before: Game, after: Game) -> Bool {
  after.puzzle == before.puzzle and after.hint == before.hint
}

pub fn Game.new(puzzle: Puzzle) -> Game {
  claim result.puzzle == puzzle and result.route.moves() == 0 and result.hint == :not_taken
  claim result.draft == puzzle.start().letters

  Game { puzzle, route: Route(puzzle.start()), draft: puzzle.start().letters }
}

pub fn Game.level(self) -> read Level { @route.end() }

pub fn Game.moves_left(self) -> Int { @puzzle.allowance - @route.moves() }

pub fn Game.stage(self) -> Stage {
  claim (result == :solved) == @level().is_solved()
  claim (result == :playing) == (not @level().is_solved() and @route.moves() < @puzzle.allowance)

  if @level().is_solved() { :solved } else if @moves_left() == 0 { :out_of_moves } else { :playing }
}

pub fn Game.is_helped(self) -> Bool { @hint != :not_taken }

// There's a star for straightening the shelf, one for making par, and one for needing no hint.
pub fn Game.stars(self) -> Int {
  claim 0 <= result <= most_stars and (result > 0) == @level().is_solved()
  claim if @level().is_solved() {
    result == 1 + Int(@route.moves() <= @puzzle.solution.moves()) + Int(@hint == :not_taken)
  }

  if @stage() != :solved { return 0 }
  [true, @route.moves() <= @puzzle.par(), not @is_helped()].count(is_earned => is_earned)
}

// The date of the daily shelf that this game has won, if it has won one.
pub fn Game.day_won(self) -> Date? {
  if @stage() == :solved { @puzzle.day } else { none }
}

pub fn Game.pencilled_places(self) -> List<Int> { changed_places(@level().letters, @draft) }

pub fn Game.forecast(self) -> Forecast { forecast(@draft, @level().bubble) }

// Returns false, and does nothing, if the game is over or this would be a third change.
pub fn Game.pencil(edit self, at: Int, letter: Letter) -> Bool {
  require 0 <= at < @draft.size
  spec wanted = old @draft[..at] + [letter] + old @draft[at + 1..]
  claim result
    == (old @stage() == :playing
      and range_list(0, wanted.size).count(place => (old @level()).letters[place] != wanted[place])
        <= 2)
  claim identical(@route, old @route) and is_same_attempt(old self, self)
  claim if result { @draft == wanted } else { identical(self, old self) }

  var draft = copy @draft
  draft[at] = letter
  if @stage() != :playing or count_changes(@level().letters, draft) > most_changes { return false }
  @draft = draft
  true
}

pub fn Game.erase(edit self, at: Int) {
  require 0 <= at < @draft.size
  claim identical(@route, old @route) and is_same_attempt(old self, self)

  _ = @pencil(at, @level().letters[at])
}

pub fn Game.erase_all(edit self) {
  claim @draft == @level().letters
  claim identical(@route, old @route) and is_same_attempt(old self, self)

  @draft = @level().letters
}

// Pencils in a whole row in place of what's there, as far as a move may change it.
pub fn Game.pencil_row(edit self, letters: [Letter]) {
  require letters.size == @draft.size
  claim identical(@route, old @route) and is_same_attempt(old self, self)

  @erase_all()
  for at, letter in letters { _ = @pencil(at, letter) }
}

pub fn Game.can_release(self) -> Bool {
  claim result == (@stage() == :playing and is_legal(@level(), @draft))

  _ = @level().after_move(@draft) catch _ { return false }
  @stage() == :playing
}

// Lets the bubble go among the pencilled letters. A refused move costs nothing.
pub fn Game.release(edit self) {
  claim succeeds == (old @stage() == :playing and is_legal(old @level(), old @draft))
  claim if fails { identical(self, old self) }
  claim if succeeds {
    @route.moves() == old @route.moves() + 1 and @level().letters == old @draft
  }

  claim if succeeds { @route.levels == old @route.levels + [@level()] }
  claim is_same_attempt(old self, self)

  if @stage() != :playing { fail GameOver {} }
  @route.add_move(@draft)
}

// Takes back the last move, and gives it back to the allowance.
pub fn Game.undo(edit self) {
  claim @route.levels == old @route.levels[..max(old @route.moves(), 1)]
  claim @draft == @level().letters
  claim is_same_attempt(old self, self)

  var route = copy @route
  route.take_back()
  self = Game { ..self, draft: route.end().letters, route }
}
