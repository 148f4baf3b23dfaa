import codec
import sha256
import ./letters { read_letters }

fn knows(text: Str, vocabulary: Vocabulary = :full) -> Bool {
  is_word(read_letters(text) else panic("not letters"), vocabulary: vocabulary)
}

expect knows(each("a", "ox", "jam", "oaks", "level", "bubble", "adze"))
expect not knows(each("", "b", "jamj", "levle", "aaaaaa", "zzzzzz", "bubbles"))

test "every listed word is found, and only the everyday ones count as everyday" {
  for word in everyday_text.words() { expect knows(word) and knows(word, vocabulary: :everyday) }
  for word in rarer_text.words() {
    expect knows(word) and not knows(word, vocabulary: :everyday)
  }
}

test "nothing is found that isn't listed" {
  listed = Set.of("{everyday_text} {rarer_text}".words().list())
  for first in "abcdefghijklmnopqrstuvwxyz".chars {
    for second in "abcdefghijklmnopqrstuvwxyz".chars {
      for word in ["{first}{second}", "{first}a{second}", "s{first}{second}e"] {
        expect knows(word) == listed.has(word)
      }
    }
  }
}

test "the everyday words, which every day's puzzle is drawn from, stay as they are" {
  expect codec.hex(sha256.sha256(everyday_text.words().list().sorted().join(" ")))
    == "ab88c62994e3ad4c1f2b9f567fb58a49cecabd6742a505e0e474b107b8ec02e5"
}
