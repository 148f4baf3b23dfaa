import test_tabs { css, open_tab, wait }
import ./player { make_move, notice, open_shelf, ticket, tile, tiles, totals, write }

with test_tabs

test "tapped letters go on the chosen tile, and the totals and the preview follow" {
  tab = open_tab("/")
  expect tab.texts(css(".forecast")) == ["4 against 6, so the bubble will drift left:"]
  expect tab.texts(css(".piece b")) == ["TE", "APOT"] and tab.count(css(".piece.known")) == 0
  tab.click(tile(2))
  tab.click("X, weight 8")
  expect tiles(tab) == "TEXPOT" and totals(tab) == "11 6"
  expect tab.texts(css(".forecast")) == ["11 against 6, so the bubble will drift right:"]
  expect tab.texts(css(".piece b")) == ["TEXP", "OT"]
  tab.click("G, weight 3")
  expect tiles(tab) == "TEGPOT" and tab.texts(css(".old")) == ["A"]
  expect tab.texts(css(".forecast")) == ["6 against 6, so the bubble will stay put:"]
  expect tab.texts(css(".piece.known b")) == ["POT"] and tab.count(css(".release.ready")) == 0
  tab.click(tile(0))
  tab.click("L, weight 2")
  expect tab.texts(css(".piece.known b")) == ["LEG", "POT"]
    and tab.count(css(".release.ready")) == 1
}

test "a piece that isn't a word is red and crossed only while something is pencilled" {
  tab = open_tab("/")
  expect tab.texts(css(".piece b")) == ["TE", "APOT"]
  expect tab.count(css(".mistake")) == 0 and tab.count(css(".piece svg")) == 0
  write(tab, "l")
  expect tab.texts(css(".mistake b")) == ["LE", "APOT"] and tab.count(css(".mistake svg")) == 2
  tab.press("escape")
  expect tab.count(css(".mistake")) == 0 and tab.count(css(".piece svg")) == 0

  // A word has its tick either way.
  for letters in ["tos", "my"] { make_move(tab, letters) }
  expect tab.texts(css(".known b")) == ["MY", "SPOT"] and tab.count(css(".known svg")) == 2
}

test "a third change is refused, and changes can be put back" {
  tab = open_tab("/")
  write(tab, "bigs")
  expect tiles(tab) == "BIAPOT"
  expect notice(tab) == "A move changes two letters at most. Put one back first."
  tab.press("backspace")
  expect tiles(tab) == "BEAPOT" and tab.count(css(".complaint")) == 0
  tab.press("left")
  tab.press("left")
  tab.press("shift+d")
  expect tiles(tab) == "BEAPOD"
  tab.click("Put a letter back")
  expect tiles(tab) == "BEAPOT"
  tab.press("escape")
  expect tiles(tab) == "TEAPOT" and tab.is_disabled("Put a letter back")
}

test "keys that aren't letters, and the browser's shortcuts, leave the tiles alone" {
  tab = open_tab("/")
  for key in ["1", "é", "space", "ctrl+c", "alt+d", "f2", "backspace"] { tab.press(key) }
  expect tiles(tab) == "TEAPOT"
}

test "a refused move says which piece isn't a word" {
  tab = open_tab("/")
  tab.press("enter")
  expect notice(tab) == "Neither TE nor APOT is in the word list."
  make_move(tab, "teg")
  expect notice(tab) == "TEG isn't in the word list." and tiles(tab) == "TEGPOT"
  make_move(tab, "teaaot")
  expect notice(tab) == "AOT isn't in the word list."
}

test "a move carries the bubble past a letter, and the sides are weighed again" {
  tab = open_tab("/")
  write(tab, "tos")
  expect totals(tab) == "5 6"
  tab.click("Let it go")
  expect totals(tab) == "3 8" and tab.count(css(".old")) == 0
  expect notice(tab)
    == "To draw the bubble right, make the right side lighter. A tie holds it where it is."
  make_move(tab, "my")
  tab.press("enter")
  expect notice(tab) == "On a tie the bubble stays put, so change a letter first."
}

test "undo takes back pencilled letters before it takes back a move" {
  tab = open_tab("/")
  make_move(tab, "tos")
  write(tab, "my")
  tab.click("Undo")
  expect tiles(tab) == "TOSPOT"
  tab.click("Undo")
  expect tiles(tab) == "TEAPOT"
}

test "Let it go hands the focus back to the tile" {
  tab = open_tab("/")
  write(tab, "tos")
  tab.click("Let it go")
  expect tab.is_focused(tile(3))
}

test "Enter on another button presses that button, and makes no move" {
  tab = open_tab("/")
  write(tab, "tip")
  tab.press_in("How to play", "enter")
  expect tab.count(css("dialog")) == 1 and tab.texts(css(".old")) == ["E", "A"]
}

test "the bubble can be driven to the last letter, but not off the end" {
  tab = open_tab("/")
  open_shelf(tab, "OX TAIL")
  for letters in ["oxtake", "as"] { make_move(tab, letters) }
  expect totals(tab) == "1 11" and tab.texts(css(".piece b")) == ["nothing", "ASTAKE"]
  tab.press("enter")
  expect notice(tab) == "The bubble would drift off the end, and it needs a word on each side."
}

test "every key shows its letter's weight" {
  tab = open_tab("/")
  expect tab.texts(css(".key b")).join("") == "QWERTYUIOPASDFGHJKLZXCVBNM"
  expect tab.texts(css(".key small")).join("") == "85122511131235338528838523"
}

test "an Enter that's held down makes no second move" {
  tab = open_tab("/")
  write(tab, "tos")
  tab.key_down("enter")
  write(tab, "jot")
  tab.key_repeat("enter")
  expect ticket(tab) == ["TEA POT", "TO SPOT"]
  tab.key_up("enter")
  tab.press("enter")
  expect ticket(tab) == ["TEA POT", "TO SPOT", "JOT POT"]
}

test "tapping a letter on a phone that's on its side leaves the keys on the screen" {
  tab = open_tab("/")
  tab.resize(844, 340)
  tab.scroll_by(css("h1"), 0.0, 330.0)
  wait(1s)
  tab.tap("Z, weight 8")
  expect tiles(tab) == "ZEAPOT" and tab.bounding_box("Z, weight 8").y < 340.0
}

test "no key moves from under the finger, on any screen, and Enter still makes the move" {
  (width, height) = each((667, 320), (375, 550), (320, 256))
  tab = open_tab("/")
  tab.set_reduced_motion(true)
  tab.resize(width, height)
  write(tab, "ti")
  for key in ["Z, weight 8", "Put a letter back", "P, weight 3"] {
    tab.scroll_by(css("html"), 0.0, tab.bounding_box(key).y - 100.0)
    wait(1s)
    before = tab.bounding_box(key)
    tab.tap(key)
    expect tab.bounding_box(key) == before
  }

  tab.press("enter")
  expect ticket(tab) == ["TEA POT", "TIP POT"]
}

test "a double click on Let it go spends one move" {
  tab = open_tab("/")
  write(tab, "tempoi")
  tab.double_click("Let it go")
  expect ticket(tab) == ["TEA POT", "TEMP OI"]
}

test "holding a key or double-clicking, for a move or a hint, does just what one press does" {
  set_time_limit(120s)
  letters = each("", "tos", "tempoi")
  (button, key) = each(("Let it go", "enter"), ("Hint", "?"))
  once = open_tab("/", browser: "once")
  held = open_tab("/", browser: "held")
  doubled = open_tab("/", browser: "doubled")
  for tab in [once, held, doubled] { write(tab, letters) }
  once.click(button)
  held.key_down(key)
  for _ in 0..3 { held.key_repeat(key) }
  doubled.double_click(button)
  expect held.screen() == once.screen() and doubled.screen() == once.screen()
}
