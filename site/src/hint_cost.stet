// A hint costs a star. These are the rules for how long it goes on doing so.

// A shelf's hint, which is saved, and counts in every tab. It's owed from when it's taken until the
// shelf is next won. After that it's paid for, but still costs each win a star until it's wiped.
pub type ShelfHint = not_taken | owed | paid_for

// The hint that counts against one game. A game that took a hint itself holds on to it until it's
// won, whatever other tabs do to the shelf's.
pub type GameHint = not_taken | from_shelf | its_own

pub fn ShelfHint.after_win(self) -> ShelfHint {
  if self == :owed { :paid_for } else { self }
}

// Nothing else wipes a hint. Clearing the shelves counts as restarting each one's saved game.
pub fn ShelfHint.after_restart(self, was_won: Bool) -> ShelfHint {
  if self == :paid_for and was_won { :not_taken } else { self }
}

pub fn ShelfHint.for_game(self) -> GameHint {
  if self == :not_taken { :not_taken } else { :from_shelf }
}
