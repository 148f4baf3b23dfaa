import ./helpers { level_of, row }
import ./level { Refusal }

test "moves are added, and taken back as far as the start" {
  var route = Route(level_of("wax paper"))
  route.add_move(row("waxyapes"))
  expect route.add_move(row("waxyapez")) fails Refusal.not_words
  route.add_move(row("waryapex"))
  expect route.text() == "WAX PAPER, WAXY APES, WARY APEX" and route.moves() == 2
  route.take_back()
  expect route.text() == "WAX PAPER, WAXY APES"
  route.take_back()
  route.take_back()
  expect route.text() == "WAX PAPER" and route.moves() == 0
}

expect Route.read("wax paper, waxy apes")?.text() == "WAX PAPER, WAXY APES"
expect Route.read(each("", "wax paper, ", "wax paper, wary apex")) is none

test "a route isn't read if it has the bubble in the wrong place" {
  expect Route.read("jaw spine, jaws pine") is not none
  expect Route.read("jaw spine, jaw spine") is none
}
