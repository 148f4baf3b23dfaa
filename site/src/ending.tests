import test_tabs { css, open_tab, role }
import ./player { make_move, moves_left, stars_won, ticket, tiles, write }

with test_tabs

test "a win at par earns three stars, and Enter goes on to the next shelf" {
  tab = open_tab("/")
  make_move(tab, "red")
  expect tab.is_visible("Dead level!") and tab.is_visible(role(:img, "3 of 3 stars"))
  expect tab.texts(css(".verdict")) == ["RED and POT weigh 6 each. You took 1 move, right on par."]
  expect tab.is_disabled("Undo")
  tab.press("x")
  tab.press("ctrl+z")
  expect tiles(tab) == "REDPOT"
  tab.press("enter")
  expect ticket(tab) == ["JAM SPOON"] and moves_left(tab) == "4 moves left"
}

test "holding Enter down doesn't skip the ending" {
  tab = open_tab("/")
  write(tab, "tip")
  tab.key_down("enter")
  tab.key_repeat("enter")
  tab.key_up("enter")
  expect tab.is_visible("Dead level!")
}

test "a win on the last move earns two stars, and the ticket has every move" {
  tab = open_tab("/")
  for letters in ["tos", "jot", "jotbow"] { make_move(tab, letters) }
  expect ticket(tab) == ["TEA POT", "TO SPOT", "JOT POT", "JOT BOW"]
  expect tab.texts(css(".ticket .weights")) == ["4 : 6", "3 : 8", "11 : 6", "11 : 11"]
  expect tab.texts(css(".ticket mark")).join("") == "OSJTBW"
  expect tab.texts(css(".verdict")) == ["JOT and BOW weigh 11 each. You took 3 moves, 2 over par."]
  expect tab.is_visible(role(:img, "2 of 3 stars")) and stars_won(tab) == 2
  expect tab.texts(css(".par-route span")).map(text => text.replace("\u{a0}", " "))
    == ["TEA POT → TIP POT"]
  tab.click("Play again")
  expect ticket(tab) == ["TEA POT"] and moves_left(tab) == "3 moves left"
}

test "when the moves run out, undoing gives one back and restarting gives them all" {
  tab = open_tab("/")
  for letters in ["tos", "my", "mysh"] { make_move(tab, letters) }
  expect tab.is_visible("Out of moves") and moves_left(tab) == "0 moves left"
  tab.click("Undo the last move")
  expect tiles(tab) == "MYSPOT" and moves_left(tab) == "1 move left"
  tab.press("ctrl+z")
  expect tiles(tab) == "TOSPOT" and moves_left(tab) == "2 moves left"
  tab.click("Restart")
  expect tiles(tab) == "TEAPOT" and tab.is_disabled("Undo") and tab.is_disabled("Restart")
}

test "the ticket has a line for each allowed move, and marks par" {
  tab = open_tab("/")
  expect tab.texts(css(".allowance span")) == ["Par 1"]
  expect tab.texts(css(".ticket .move")).join("") == "123"
  expect tab.texts(css(".ticket .par .move")) == ["1"]
}

test "the table of weights lists each material's letters" {
  tab = open_tab("/")
  expect tab.texts(css(".tools dt b")) == ["1", "2", "3", "5", "8"]
  expect tab.texts(css(".tools dd")) == ["AEIOU", "LNRST", "CDGHMP", "BFKWY", "JQVXZ"]
}
