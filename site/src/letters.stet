// Letters, and what they weigh.

pub type Letter = u8 where 'a' <= it <= 'z'

// Each tile is cut from one material, and the rarer letters get the heavier ones.
pub table Material | weight: Int | label: Str {
  cork             | 1           | "Cork"
  pine             | 2           | "Pine"
  teak             | 3           | "Teak"
  brass            | 5           | "Brass"
  lead             | 8           | "Lead"
}

pub fn material_of(letter: Letter) -> Material {
  match letter {
    'a' | 'e' | 'i' | 'o' | 'u' => :cork
    'l' | 'n' | 'r' | 's' | 't' => :pine
    'c' | 'd' | 'g' | 'h' | 'm' | 'p' => :teak
    'b' | 'f' | 'k' | 'w' | 'y' => :brass
    else => :lead
  }
}

pub fn letters_made_of(material: Material) -> List<Letter> {
  List.filled_by(26, at => Letter('a' + at)).filter(letter => material_of(letter) == material)
}

pub fn weight_of(letter: Letter) -> Int {
  claim result > 0

  material_of(letter).weight
}

pub fn total_weight(letters: [Letter]) -> Int { letters.sum(weight_of) }

// Counts the places at which two rows of the same length have different letters.
pub fn count_changes(before: [Letter], after: [Letter]) -> Int {
  require before.size == after.size
  claim result == range_list(0, before.size).count(at => before[at] != after[at])

  var changes = 0
  for at in 0..before.size {
    if before[at] != after[at] { changes += 1 }
  }

  changes
}

pub fn changed_places(before: [Letter], after: [Letter]) -> List<Int> {
  require before.size == after.size

  List.filled_by(before.size, at => at).filter(at => before[at] != after[at])
}

// Reads letters in either case. It's none if the text has anything else in it.
pub fn read_letters(text: Str) -> List<Letter>? {
  var letters = List<Letter>()
  for byte in text.lower_ascii().bytes { letters.push(try Letter.of(byte)) }

  letters
}

// Writes letters in capitals, as the tiles show them.
pub fn spell(letters: [Letter]) -> Text {
  letters.map(letter => "{Char(letter)}").join("").upper_ascii()
}
