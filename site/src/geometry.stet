// Where things go in the drawing. The center mark is at x = 0.

pub const slot_width = 76

// The level has a slot for each letter, and one more for the bubble.
pub fn slot_x(slot: Int, letter_count: Int) -> Int { (2 * slot - letter_count) * slot_width / 2 }

pub fn tile_x(at: Int, bubble: Int, letter_count: Int) -> Int {
  slot_x(if at < bubble { at } else { at + 1 }, letter_count)
}

// Returns the distance from the center mark to either end of the glass.
pub fn vial_reach(letter_count: Int) -> Int { (letter_count + 1) * slot_width / 2 + 10 }
