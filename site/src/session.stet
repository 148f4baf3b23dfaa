// What the player is doing now.
import ./game { Game }
import ./house { shelves }

pub var room = shelves[0].room
pub var game = Game(shelves[0].puzzle)
