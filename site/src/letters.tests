fn letters(text: Str) -> List<Letter> { read_letters(text) else panic("not letters") }

test "every letter has its marked weight" {
  weights = letters("abcdefghijklmnopqrstuvwxyz").map(weight_of)
  expect weights == [1, 5, 3, 3, 1, 5, 3, 3, 1, 8, 5, 2, 3, 2, 1, 3, 8, 2, 2, 2, 1, 8, 5, 8, 5, 8]
}

expect total_weight(letters("bubble")) == 19
expect total_weight(letters("")) == 0
expect count_changes(letters("shelf"), letters("shell")) == 1
expect count_changes(letters("stop"), letters("pots")) == 4
expect spell(letters("Jam")) == "JAM"
expect read_letters(each("a b", "é", "1", "[", "`")) is none
