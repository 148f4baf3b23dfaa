import test_tabs { css, open_tab, role }
import ./helpers { play }
import ./house { shelves }
import ./player { follow_hint, make_move, notice, open_shelf, ticket, tiles, write }

test "following the hints straightens every shelf at par" {
  for shelf in shelves {
    var game = Game(shelf.puzzle)
    while game.stage() == :playing {
      game.pencil_row((way_to_win(game) else panic("no hint")).levels[1].letters)
      game.release()
    }

    expect game.stage() == :solved and game.route.moves() == shelf.puzzle.par()
  }
}

test "a hint keeps to everyday words where those can win" {
  // JAMS BOCK wins as soon, and comes first in the full list.
  expect way_to_win(Game(shelves[1].puzzle))?.text() == "JAM SPOON, JAMS BOON, JAMS BODY"
}

test "a hint falls back on the rarer words where it has to" {
  var game = Game(shelves[1].puzzle)
  play(edit game, "jamspeon")
  expect way_to_win(game)?.text() == "JAMS PEON, AIMS PEON"
}

test "a hint marks the tiles, then pencils them in, and costs a star" with test_tabs {
  tab = open_tab("/")
  write(tab, "z")
  tab.click("Hint")
  expect notice(tab) == "Change the two marked letters to make a tie." and tiles(tab) == "TEAPOT"
  expect tab.count(css(".pointer")) == 2
    and tab.count(css("#tile-3 .pointer, #tile-4 .pointer")) == 2
  write(tab, "z")
  tab.click("Show me")
  expect tiles(tab) == "TEAEAT"
  tab.press("enter")
  expect tab.texts(css(".verdict"))
    == ["TEA and EAT weigh 4 each. You took 1 move, right on par, with a hint."]
  expect tab.is_visible(role(:img, "2 of 3 stars")) and tab.count(css(".pointer")) == 0
  tab.click("Play again")
  make_move(tab, "tip")
  expect tab.is_visible(role(:img, "3 of 3 stars"))
}

test "a hint moves the cursor to the first marked tile" with test_tabs {
  tab = open_tab("/")
  for key in ["?", "e", "a"] { tab.press(key) }
  expect tiles(tab) == "TEAEAT"
}

test "a hint starts from where the player is, and restarting doesn't wipe it" with test_tabs {
  tab = open_tab("/")
  make_move(tab, "tos")
  tab.press("?")
  expect notice(tab) == "Change the two marked letters, and let the bubble drift right."
  tab.click("Restart")
  expect tab.count(css(".pointer")) == 0
  make_move(tab, "tip")
  expect tab.is_visible(role(:img, "2 of 3 stars"))
}

test "a hint says when it's too late, and that costs nothing" with test_tabs {
  tab = open_tab("/")
  for letters in ["tos", "my"] { make_move(tab, letters) }
  tab.click("Hint")
  expect notice(tab) == "It can't be done from here in 1 move. Try Undo."
  tab.click("Undo")
  tab.click("Undo")
  make_move(tab, "tip")
  expect ticket(tab) == ["TEA POT", "TIP POT"] and tab.is_visible(role(:img, "3 of 3 stars"))
}

test "undoing a move takes away the hint that was for it" with test_tabs {
  tab = open_tab("/")
  make_move(tab, "tos")
  tab.click("Hint")
  expect tab.count(css(".pointer")) == 2
  tab.click("Undo")
  expect tab.count(css(".pointer")) == 0
  for key in ["?", "?"] { tab.press(key) }
  expect tiles(tab) == "TEAEAT"
}

test "the key for a hint does nothing once the shelf is straight" with test_tabs {
  tab = open_tab("/")
  make_move(tab, "tip")
  tab.press("?")
  expect tab.is_visible(role(:img, "3 of 3 stars"))
  tab.reload()
  expect tab.is_visible(role(:img, "3 of 3 stars"))
}

test "a hint in rarer words can be followed to a win" with test_tabs {
  tab = open_tab("/")
  open_shelf(tab, "JAM SPOON")
  make_move(tab, "jamspe")
  follow_hint(tab)
  expect ticket(tab) == ["JAM SPOON", "JAMS PEON", "AIMS PEON"] and tab.is_visible("Dead level!")
}

test "a dead end is reported, even with moves to spare" with test_tabs {
  tab = open_tab("/")
  open_shelf(tab, "JAM SPOON")
  make_move(tab, "jambn")
  tab.click("Hint")
  expect notice(tab) == "It can't be done from here in 3 moves. Try Undo."
}

test "following the hints makes par, where only a rarer word can" with test_tabs {
  tab = open_tab("/")
  open_shelf(tab, "SPARE KEY")
  make_move(tab, "sparever")
  follow_hint(tab)
  expect tab.is_visible(role(:img, "2 of 3 stars")) and ticket(tab).size == 3
}

test "holding the key for a hint doesn't give the letters away" with test_tabs {
  tab = open_tab("/")
  tab.key_down("?")
  tab.key_repeat("?")
  expect tab.count(css(".pointer")) == 2 and tiles(tab) == "TEAPOT"
}
