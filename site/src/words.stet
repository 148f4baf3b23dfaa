// The built-in words.
import ./letters { Letter }

pub const longest_word = 6

// A move may use any word, but hints and the daily shelf keep to everyday ones where they can.
pub type Vocabulary = everyday | full

const everyday_text: Str = embed "words/everyday.txt"
const rarer_text: Str = embed "words/rarer.txt"

// The words of each length, in order and run together, so that the page has nothing to parse or
// index when it starts.
const everyday_words = pack(everyday_text)
const all_words = pack("{everyday_text} {rarer_text}")

fn pack(text: Str) -> List<Text> {
  words = text.words().list().sorted()
  List.filled_by(longest_word + 1, size => words.filter(word => word.size == size).join(""))
}

fn packed(vocabulary: Vocabulary, size: Int) -> [u8] {
  match vocabulary {
    :everyday => everyday_words[size].bytes
    :full => all_words[size].bytes
  }
}

pub fn is_word(letters: [Letter], vocabulary: Vocabulary = :full) -> Bool {
  claim if result { 1 <= letters.size <= longest_word }

  size = letters.size
  if size == 0 or size > longest_word { return false }
  words = packed(vocabulary, size)
  var low = 0, high = words.size / size
  while low < high {
    middle = (low + high) / 2
    word = words[middle * size..(middle + 1) * size]
    if word == letters { return true }
    if word < letters { low = middle + 1 } else { high = middle }
  }

  false
}

// Returns the words of a length, in alphabetical order.
pub fn words_of_size(size: Int, vocabulary: Vocabulary) -> List<List<Letter>> {
  if size < 1 or size > longest_word { return [] }
  packed(vocabulary, size).chunks(size).map(word => word.map(byte => Letter(byte)))
}
