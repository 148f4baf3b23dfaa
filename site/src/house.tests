import ./solver { Solver }
import ./words

test "no shelf can be straightened in fewer moves than its par" {
  var solver = Solver(:full)
  for entry in shelves {
    expect solver.solve(entry.puzzle.start(), entry.puzzle.allowance)?.moves() == entry.puzzle.par()
  }
}

test "the solutions use only everyday words" {
  for entry in shelves {
    for level in entry.puzzle.solution.levels {
      expect words.is_word(level.letters[..level.bubble], vocabulary: :everyday)
      expect words.is_word(level.letters[level.bubble..], vocabulary: :everyday)
    }
  }
}

expect Room.all.all(room => shelves.count(entry => entry.room == room) == 6)

// Progress is saved under a puzzle's name.
expect Set.of(shelves.map(entry => entry.puzzle.name())).size == shelves.size

test "no shelf has changed the name that its stars are saved under" {
  released = """
    TEA POT, JAM SPOON, HOT SCONE, OX TAIL, PIE CRUST, MY CAKE
    WAX SEALS, OAK CHAIR, SPARE KEY, MAP CHEST, SIX BOOKS, CHESS SET
    NEW SHOOT, BAY TREES, RED ROSES, GREEN PEA, SWEET PEA, GARDEN HOSE
    JACK PLANES, WOOD MALLET, PINE PLANKS, STEADY HAND, SPIRIT LAMP, GLUE BOTTLE
    """

  for line in released.lines() {
    for name in line.split_text(", ") { expect shelves.any(entry => entry.puzzle.name() == name) }
  }
}
