// The built-in words.
import ./letters { Letter }

pub const longest_word = 6

// A move may use any word, but hints and the daily shelf keep to everyday ones where they can.
pub type Vocabulary = everyday | full

const everyday_text: Str = embed "words/everyday.txt"
const rarer_text: Str = embed "words/rarer.txt"

// The words of each length, in order and run together, so that the page has nothing to parse or
// index when it starts.
type WordList { by_size: List<Text> }
  claim @by_size.size == longest_word + 1
  claim every size in 1..=longest_word { is_in_order(@by_size[size].bytes, size) }

const everyday_words = pack(everyday_text)
const all_words = pack("{everyday_text} {rarer_text}")

// A list that couldn't be searched by halves stops the build.
fn pack(text: Str) -> WordList {
  words = text.words().list().sorted()
  by_size =
    List.filled_by(longest_word + 1, size => words.filter(word => word.size == size).join(""))
  for size in 1..by_size.size {
    if not check_order(by_size[size].bytes, size) { panic("a word is listed twice") }
  }

  WordList { by_size }
}

fn word_at(words: [u8], size: Int, at: Int) -> [u8] {
  require size > 0 and 0 <= at < words.size / size
  claim never panics

  words[at * size..(at + 1) * size]
}

spec fn is_in_order(words: [u8], size: Int) -> Bool {
  opaque

  require size > 0

  every later in 1..words.size / size {
    every earlier in 0..later { word_at(words, size, earlier) < word_at(words, size, later) }
  }
}

fn check_order(words: [u8], size: Int) -> Bool {
  require size > 0
  claim if result { is_in_order(words, size) }

  for at in 1..words.size / size {
    if word_at(words, size, at - 1) >= word_at(words, size, at) { return false }
  }

  true
}

fn packed(vocabulary: Vocabulary, size: Int) -> [u8] {
  require 1 <= size <= longest_word
  claim is_in_order(result, size)

  match vocabulary {
    :everyday => everyday_words.by_size[size].bytes
    :full => all_words.by_size[size].bytes
  }
}

pub fn is_word(letters: [Letter], vocabulary: Vocabulary = :full) -> Bool {
  claim if result { 1 <= letters.size <= longest_word }

  size = letters.size
  if size == 0 or size > longest_word { return false }
  search(packed(vocabulary, size), size, letters)
}

spec fn is_among(words: [u8], size: Int, wanted: [u8]) -> Bool {
  require size > 0

  any at in 0..words.size / size { word_at(words, size, at) == wanted }
}

fn search(words: [u8], size: Int, wanted: [u8]) -> Bool {
  proved require size > 0 and is_in_order(words, size)
  claim result == is_among(words, size, wanted)

  var low = 0, high = words.size / size
  while low < high {
    middle = (low + high) / 2
    word = word_at(words, size, middle)
    if word == wanted { return true }
    if word < wanted { low = middle + 1 } else { high = middle }
  }

  false
}

// Returns the words of a length, in alphabetical order.
pub fn words_of_size(size: Int, vocabulary: Vocabulary) -> List<List<Letter>> {
  claim every word in result { word.size == size and is_word(word, vocabulary: vocabulary) }
  claim every word: List<Letter> {
    if word.size == size and is_word(word, vocabulary: vocabulary) { result.has(word) }
  }

  if size < 1 or size > longest_word { return [] }
  words = packed(vocabulary, size)
  List.filled_by(words.size / size, at => word_at(words, size, at).map(byte => Letter(byte)))
}
