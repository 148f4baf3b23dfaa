import ./helpers { play, solved }

fn won(number: Int) -> Game { solved(shelves[number].puzzle) }

test "the best stars are kept, along with the latest attempt" {
  var progress = Progress(), game = Game(shelves[0].puzzle)
  _ = progress.note(won(0), :play)
  play(edit game, "tospot")
  game.hint = :from_shelf
  var owing = copy game
  owing.hint = :its_own
  expect progress.note(game, :hint) == owing
  expect progress.stars("TEA POT") == 3 and progress.house_stars() == 3
  expect progress.resume(shelves[0].puzzle) == game
  expect progress.resume(shelves[1].puzzle) == Game(shelves[1].puzzle)
}

test "every shelf is resumed just as it was left, after each move of its solution" {
  for shelf in shelves {
    var progress = Progress(), game = Game(shelf.puzzle)
    for level in shelf.puzzle.solution.levels[1..] {
      game.pencil_row(level.letters)
      game.release()
      _ = progress.note(game, :play)
      expect json.decode<Progress>(json.encode(progress)).resume(shelf.puzzle) == game
    }
  }
}

test "one star makes a shelf straight, and an unfinished game doesn't" {
  var progress = Progress(), game = Game(shelves[0].puzzle)
  for letters in ["tospot", "jotpot"] { play(edit game, letters) }
  _ = progress.note(game, :hint)
  expect not progress.has_any_star() and progress.straight_shelves() == 0
  expect progress.next_crooked(0) == 0
  play(edit game, "jotbow")
  expect progress.note(game, :play).stars() == 1
  expect progress.has_any_star() and progress.straight_shelves() == 1
  expect progress.next_crooked(0) == 1
}

test "saved moves that break the rules are dropped" {
  route = each(
    "",
    "TEA POT, JAR TAX",
    "TO SPOT, JOT POT",
    "TAP POT, TIP POT",
    "TEA POT, TIP POT, TOP POT",
    "TEA POT, TO SPOT, MY SPOT, MY SHOT, MY SPOT",
  )

  var progress = Progress()
  progress.records["TEA POT"] = Record { stars: 0, route, is_helped: false }
  expect progress.resume(shelves[0].puzzle) == Game(shelves[0].puzzle)
}

test "a hint is kept even if the saved moves are dropped" {
  var progress = Progress()
  progress.records["TEA POT"] = Record { stars: 0, route: "TEA POT, JAR TAX", is_helped: true }
  expect progress.resume(shelves[0].puzzle).is_helped()
}

test "a hint is saved as the two flags that older pages read" {
  (hint, flags) = each(
    (ShelfHint.not_taken, `"is_helped":false,"has_fresh_hint":false`),
    (ShelfHint.owed, `"is_helped":true,"has_fresh_hint":true`),
    (ShelfHint.paid_for, `"is_helped":true,"has_fresh_hint":false`),
  )

  saved = `{"stars":2,"route":"TEA POT",` + flags + "}"
  expect json.encode(Record(2, "TEA POT", hint)) == saved
  expect json.decode<Record>(saved).hint() == hint
}

test "the next crooked shelf skips the straight ones, and wraps round" {
  var progress = Progress()
  for number in [0, 2, 23] { _ = progress.note(won(number), :play) }
  expect progress.next_crooked(2) == 3 and progress.next_crooked(23) == 1
  for number in 2..23 { _ = progress.note(won(number), :play) }
  expect progress.next_crooked(2) == 1
  for number in 0..24 { _ = progress.note(won(number), :play) }
  expect progress.next_crooked(5) is none
  expect progress.straight_shelves() == 24 and progress.house_stars() == 72
}

test "clearing leaves every shelf at its start, with no stars" {
  var progress = Progress(), game = Game(shelves[0].puzzle)
  _ = progress.note(game, :hint)
  expect not progress.can_clear()
  play(edit game, "tospot")
  _ = progress.note(game, :play)
  expect progress.can_clear()
  for number in 1..24 { _ = progress.note(won(number), :play) }
  progress.clear()
  expect not progress.can_clear() and progress.house_stars() == 0
  for shelf in shelves {
    expect progress.resume(shelf.puzzle).route == Route(shelf.puzzle.start())
  }

  // A star is enough, without any moves.
  for deed in [Deed.play, :restart] { _ = progress.note(won(1), deed) }
  expect progress.can_clear()
}

test "clearing leaves a hint just as restarting the saved game would, however often it's done" {
  route = each("TEA POT", "TEA POT, TO SPOT", "TEA POT, TIP POT", "TEA POT, JAR TAX")
  (stars, is_helped, has_fresh_hint) = (each(0, 2), each(false, true), each(false, true))
  var cleared = Progress()
  cleared.records["TEA POT"] = Record { stars, route, is_helped, has_fresh_hint }
  var restarted = copy cleared
  game = restarted.note(restarted.resume(shelves[0].puzzle), :restart)
  for _ in 0..2 {
    cleared.clear()
    expect cleared.resume(shelves[0].puzzle) == game and cleared.stars("TEA POT") == 0
    expect (cleared.hint("TEA POT") == :owed) == has_fresh_hint
  }
}
