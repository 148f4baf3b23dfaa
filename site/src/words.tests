import ./letters { read_letters }

fn knows(text: Str, vocabulary: Vocabulary = :full) -> Bool {
  is_word(read_letters(text) else panic("not letters"), vocabulary: vocabulary)
}

expect knows(each("a", "ox", "jam", "oaks", "level", "bubble", "adze"))
expect not knows(each("", "b", "jamj", "levle", "aaaaaa", "zzzzzz", "bubbles"))

test "every listed word is found, and only the everyday ones count as everyday" {
  for word in everyday_text.words() { expect knows(word) and knows(word, vocabulary: :everyday) }
  for word in rarer_text.words() {
    expect knows(word) and not knows(word, vocabulary: :everyday)
  }
}

test "nothing is found that isn't listed" {
  listed = Set.of("{everyday_text} {rarer_text}".words().list())
  for first in "abcdefghijklmnopqrstuvwxyz".chars {
    for second in "abcdefghijklmnopqrstuvwxyz".chars {
      for word in ["{first}{second}", "{first}a{second}", "s{first}{second}e"] {
        expect knows(word) == listed.has(word)
      }
    }
  }
}
