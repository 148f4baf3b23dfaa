import test_tabs { BrowserTab, css, open_tab }
import ./player {
  choose_day, clear_them, follow_hint, knock_button, look_up_tally, make_move, make_moves,
  moves_left, no_stars, open_shelf, ticket, tiles, write,
}

with test_tabs

test "every shelf's label has its name, its par and its stars" {
  pars = [1, 2, 2, 2, 2, 3, 2, 2, 2, 3, 3, 3, 2, 2, 3, 3, 4, 4, 2, 3, 3, 3, 4, 5]
  tab = open_tab("/")
  tab.click("Shelves")
  for number, shelf in shelves {
    name = shelf.puzzle.name()
    expect tab.name_of(css(".choice", showing: name)) == "{name}, par {pars[number]}, 0 stars"
  }
}

test "a shelf can be left half done, and picked up again" {
  tab = open_tab("/")
  make_move(tab, "tos")
  expect look_up_tally(tab) == no_stars
  open_shelf(tab, "GLUE BOTTLE", saying: "par 5, 0 stars")
  expect ticket(tab) == ["GLUE BOTTLE"] and moves_left(tab) == "7 moves left"
  expect tab.texts(css(".ticket h2")) == ["Workshop, shelf 24"] and tab.is_focused(css("#tile-0"))
  tab.press("end")
  tab.press("s")
  open_shelf(tab, "TEA POT", saying: "par 1, 0 stars")
  expect ticket(tab) == ["TEA POT", "TO SPOT"] and tiles(tab) == "TOSPOT"
}

test "Next shelf goes on from this one, and not back to one that was skipped" {
  tab = open_tab("/")
  expect tab.texts(css(".ticket h2")) == ["Kitchen, shelf 1"]
  open_shelf(tab, "JAM SPOON")
  for letters in ["yam", "yamssoon", "yamsdown"] { make_move(tab, letters) }
  expect tab.texts(css(".verdict"))
    == ["YAMS and DOWN weigh 11 each. You took 3 moves, 1 over par."]
  tab.click("Next shelf")
  expect ticket(tab) == ["HOT SCONE"]
}

test "typing behind the list changes nothing" {
  tab = open_tab("/")
  write(tab, "s")
  tab.click("Shelves")
  tab.press("x")
  tab.press("escape")
  expect tiles(tab) == "SEAPOT" and tab.count(css("dialog")) == 0
}

test "two tabs add to the same stars, and a worse result takes none away" {
  first = open_tab("/")
  second = open_tab("/")
  make_move(first, "tip")
  for letters in ["tos", "jot", "jotbow"] { make_move(second, letters) }
  second.click("Next shelf")
  for letters in ["yam", "yamssoon", "yamsdown"] { make_move(second, letters) }
  first.click("Shelves")
  expect first.is_visible("TEA POT, par 1, 3 stars")
    and first.is_visible("JAM SPOON, par 2, 2 stars")
  expect first.texts(css(".tally")) == ["2 of 24 shelves straight, 5 of 72 stars"]
  expect first.texts(css(".choice:not(.crooked) b")) == ["TEA POT", "JAM SPOON"]
  expect first.count(css(".choice .earned")) == 5
  expect first.texts(css(".room.room-kitchen small")) == ["Par 2", "Par 2", "Par 2", "Par 3"]
}

test "the whole house can be straightened, one shelf after another" {
  set_time_limit(120s)
  tab = open_tab("/")
  for number, shelf in shelves {
    expect ticket(tab) == [shelf.puzzle.name()]
    for level in shelf.puzzle.solution.levels[1..] {
      make_move(tab, level.text().replace(" ", "").lower_ascii())
    }

    expect tab.is_visible("The whole house is level!") == (number == 23)
    tab.press("enter")
  }

  expect tab.texts(css(".tally")) == ["24 of 24 shelves straight, 72 of 72 stars"]

  // The daily shelf isn't part of the house.
  tab.press("escape")
  tab.click("Daily shelf")
  for _ in 0..3 { follow_hint(tab) }
  expect tab.is_visible("Dead level!")
}

fn can_knock(tab: BrowserTab) -> Bool {
  tab.click("Shelves")
  is_enabled = tab.is_enabled(knock_button)
  tab.click("Close")
  is_enabled
}

fn win_two_shelves(tab: BrowserTab) {
  make_moves(tab, "TIP POT")
  tab.click("Next shelf")
  make_moves(tab, "JAMS BOON, JAMS BODY")
}

test "there's nothing to knock crooked until some shelf has a star or a saved move" {
  tab = open_tab("/")
  expect not can_knock(tab)
  choose_day(tab, "2027-02-27")
  make_moves(tab, "BAG TAMES")
  expect can_knock(tab)
  tab.click("Undo")
  expect not can_knock(tab)
  tab.click("Hint")
  expect not can_knock(tab)
}

test "Keep them has the focus, and like Escape it changes nothing and leaves Shelves open" {
  tab = open_tab("/")
  win_two_shelves(tab)
  tab.click("Shelves")
  before = tab.stored(:local, "progress")
  for key in ["enter", "escape"] {
    tab.press_in(knock_button, "enter")
    expect tab.is_visible(
      "Clear your stars and saved moves from every shelf, in the house and in the calendar?"
    )
    expect tab.is_visible("This can't be undone.") and tab.is_focused("Keep them")
    tab.press(key)
    expect tab.count(css("dialog")) == 1 and tab.is_focused(knock_button)
    expect tab.texts(css(".tally")) == ["2 of 24 shelves straight, 6 of 72 stars"]
    expect tab.stored(:local, "progress") == before
  }

  tab.reload()
  expect look_up_tally(tab) == "2 of 24 shelves straight, 6 of 72 stars"
}

test "Clear them puts every shelf back to its start, opens TEA POT and leaves the sound on" {
  tab = open_tab("/")
  win_two_shelves(tab)
  tab.click("Next shelf")
  make_moves(tab, "JOTS CONE")
  tab.click("Sound")
  clear_them(tab)
  expect ticket(tab) == ["TEA POT"] and moves_left(tab) == "3 moves left"
  expect tab.count(css("dialog")) == 0 and tab.is_visible(css(".welcome"))
  expect tab.is_visible("Every shelf is crooked again.")
  tab.reload()
  expect ticket(tab) == ["TEA POT"] and tab.attribute("Sound", "aria-pressed") == "true"
  expect look_up_tally(tab) == no_stars and not can_knock(tab)
  for name in ["JAM SPOON", "HOT SCONE"] {
    open_shelf(tab, name, saying: "par 2, 0 stars")
    expect ticket(tab) == [name] and moves_left(tab) == "4 moves left"
  }
}

test "a cleared shelf earns just the stars of its new win" {
  tab = open_tab("/")
  open_shelf(tab, "JAM SPOON")
  make_moves(tab, "JAMS BOON, JAMS BODY")
  clear_them(tab)
  open_shelf(tab, "JAM SPOON", saying: "par 2, 0 stars")
  make_moves(tab, "YAM SPOON, JAMS BOON, JAMS BODY")
  expect look_up_tally(tab) == "1 of 24 shelves straight, 2 of 72 stars"
}

test "the shelves can be cleared from the keyboard, on a small phone" {
  tab = open_tab("/")
  tab.set_reduced_motion(true)
  tab.resize(360, 700)
  make_moves(tab, "TIP POT")
  tab.press_in("Shelves", "enter")
  for _ in shelves { tab.press("tab") }
  expect tab.is_focused(knock_button)
  tab.press("space")
  for target in [knock_button, css("dialog:not(.panel)"), "Keep them", "Clear them"] {
    box = tab.bounding_box(target)
    expect box.x >= 0.0 and box.x + box.width <= 360.0
    expect box.y >= 0.0 and box.y + box.height <= 700.0
  }

  // A double tap can't give the answer.
  expect not tab.bounding_box(knock_button).overlaps(tab.bounding_box("Clear them"))
  expect not tab.overflows_horizontally(css("html, dialog"))
  for key in ["tab", "enter"] { tab.press(key) }
  expect ticket(tab) == ["TEA POT"] and tab.is_focused(css("#tile-0"))
}

fn expect_no_stray_tap(tab: BrowserTab, width: Int, height: Int) {
  tab.resize(width, height)
  tab.scroll_by(css("dialog"), 0.0, 5000.0)
  pressed = tab.bounding_box(knock_button)
  expect pressed.y >= 0.0 and pressed.y + pressed.height <= F64(height)
  tab.tap(knock_button)
  expect not pressed.overlaps(tab.bounding_box("Clear them"))
  tab.press("escape")
}

fn open_shelves_with_a_star() -> BrowserTab {
  tab = open_tab("/")
  tab.set_reduced_motion(true)
  make_moves(tab, "TIP POT")
  tab.click("Shelves")
  tab
}

test "Clear them doesn't appear under the finger on a phone on its side" {
  tab = open_shelves_with_a_star()
  (width, height) = each((640, 280), (640, 320), (740, 300), (844, 340), (360, 700), (1280, 800))
  expect_no_stray_tap(tab, width, height)
}

test "Clear them is clear of Knock them all crooked in a window of any shape" {
  set_time_limit(120s)
  tab = open_shelves_with_a_star()
  for width in [320, 400, 480, 570, 700, 920, 1400] {
    for height in [200, 250, 300, 400, 600, 1000] { expect_no_stray_tap(tab, width, height) }
  }
}
