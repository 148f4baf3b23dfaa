fn puzzle_from(text: Str) -> Puzzle? { Puzzle.of(Route.read(text) else panic("illegal")) }

test "a puzzle allows two moves more than its solution takes" {
  puzzle = puzzle_from("ox tail, axe ail, age aim") else panic("no puzzle")
  expect puzzle.name() == "OX TAIL" and puzzle.par() == 2 and puzzle.allowance == 4
}

expect puzzle_from(each("ox tail", "ox tail, axe ail", "tip pot", "tip pot, top pot")) is none
