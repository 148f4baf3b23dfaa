import test_tabs { css, open_tab }
import ./player {
  follow_hint, look_up_tally, make_move, moves_left, no_stars, open_shelf, ticket, tiles, write,
}

with test_tabs

test "every shelf's label has its name, its par and its stars" {
  pars = [1, 2, 2, 2, 2, 3, 2, 2, 2, 3, 3, 3, 2, 2, 3, 3, 4, 4, 2, 3, 3, 3, 4, 5]
  tab = open_tab("/")
  tab.click("Shelves")
  for number, shelf in shelves {
    name = shelf.puzzle.name()
    expect tab.name_of(css(".choice", showing: name)) == "{name}, par {pars[number]}, 0 stars"
  }
}

test "a shelf can be left half done, and picked up again" {
  tab = open_tab("/")
  make_move(tab, "tos")
  expect look_up_tally(tab) == no_stars
  open_shelf(tab, "GLUE BOTTLE", saying: "par 5, 0 stars")
  expect ticket(tab) == ["GLUE BOTTLE"] and moves_left(tab) == "7 moves left"
  expect tab.texts(css(".ticket h2")) == ["Workshop, shelf 24"] and tab.is_focused(css("#tile-0"))
  tab.press("end")
  tab.press("s")
  open_shelf(tab, "TEA POT", saying: "par 1, 0 stars")
  expect ticket(tab) == ["TEA POT", "TO SPOT"] and tiles(tab) == "TOSPOT"
}

test "Next shelf goes on from this one, and not back to one that was skipped" {
  tab = open_tab("/")
  expect tab.texts(css(".ticket h2")) == ["Kitchen, shelf 1"]
  open_shelf(tab, "JAM SPOON")
  for letters in ["yam", "yamssoon", "yamsdown"] { make_move(tab, letters) }
  expect tab.texts(css(".verdict"))
    == ["YAMS and DOWN weigh 11 each. You took 3 moves, 1 over par."]
  tab.click("Next shelf")
  expect ticket(tab) == ["HOT SCONE"]
}

test "typing behind the list changes nothing" {
  tab = open_tab("/")
  write(tab, "s")
  tab.click("Shelves")
  tab.press("x")
  tab.press("escape")
  expect tiles(tab) == "SEAPOT" and tab.count(css("dialog")) == 0
}

test "the whole house can be straightened, one shelf after another" {
  set_time_limit(120s)
  tab = open_tab("/")
  for number, shelf in shelves {
    expect ticket(tab) == [shelf.puzzle.name()]
    for level in shelf.puzzle.solution.levels[1..] {
      make_move(tab, level.text().replace(" ", "").lower_ascii())
    }

    expect tab.is_visible("The whole house is level!") == (number == 23)
    tab.press("enter")
  }

  expect tab.texts(css(".tally")) == ["24 of 24 shelves straight, 72 of 72 stars"]

  // The daily shelf isn't part of the house.
  tab.press("escape")
  tab.click("Daily shelf")
  for _ in 0..3 { follow_hint(tab) }
  expect tab.is_visible("Dead level!")
}
