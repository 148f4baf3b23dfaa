import random
import ./helpers { level_of, row }

fn solution(start: Str, most_moves: Size, vocabulary: Vocabulary = :full) -> Route? {
  var solver = Solver(vocabulary)
  solver.solve(level_of(start), most_moves)
}

// Tries every way to replace two letters, with no word lists or pruning of its own.
fn every_move(level: Level) -> Set<Text> {
  alphabet = row("abcdefghijklmnopqrstuvwxyz")
  var found = Set<Text>()
  for second in 1..level.letters.size {
    for first in 0..second {
      var letters = copy level.letters
      for one in alphabet {
        for other in alphabet {
          letters[first] = one
          letters[second] = other
          next = level.after_move(letters) catch _ { continue }
          found.add(next.text())
        }
      }
    }
  }

  found
}

test "the solver sees just the moves that trying every pair of letters finds" {
  level = level_of(each("tea pot", "my pots", "a spoon", "jaw spine", "chess set", "garden hose"))
  var solver = Solver(:full)
  proposed = solver.next_levels(level, 9).map(next => next.text())
  expect proposed.sorted() == every_move(level).map(text => text).sorted()
}

// A separate program, with a plain breadth-first search, worked out these lengths.
test "it finds a shortest solution, and none when a move is missing" {
  (start, shortest) = each(
    ("tea pot", 1),
    ("ox tail", 2),
    ("my cake", 3),
    ("pour it", 4),
    ("plant pot", 2),
    ("sweet pea", 4),
    ("jack planes", 2),
    ("glue bottle", 5),
  )

  expect solution(start, shortest)?.moves() == shortest
  expect solution(start, shortest + 2)?.moves() == shortest
  expect solution(start, shortest - 1) is none
}

// A plain breadth-first search, which follows every move, however far from the center it leads.
fn fewest_moves(edit solver: Solver, start: Level, most_moves: Int) -> Int? {
  var levels: List<Level> = [start], seen = Set.of([start])
  for moves in 0..=most_moves {
    if levels.any(level => level.is_solved()) { return moves }
    if moves == most_moves { break }
    var further = List<Level>()
    for level in levels {
      for next in solver.next_levels(level, 99) {
        if not seen.has(next) { further.push(next) }
        seen.add(next)
      }
    }

    levels = further
  }

  none
}

test "with no move to spare, it wins whenever a search without pruning does" {
  set_time_limit(120s)
  (left, right) = each((1, 5), (2, 4), (3, 3), (4, 2), (5, 1), (2, 6), (5, 3), (6, 2), (4, 6))
  var solver = Solver(:full), rng = random.new(left * 10 + right)
  (lefts, rights) = (words_of_size(left, :full), words_of_size(right, :full))
  for _ in 0..12 {
    letters = copy lefts[rng.below(lefts.size)] + rights[rng.below(rights.size)]
    start = Level.of(letters, left) else panic("not words")
    fewest = fewest_moves(edit solver, start, 4)
    expect solver.solve(start, Size(fewest else 4))?.moves() == fewest
  }
}

// The bubble starts two places from the center, so the pruning comes into play at once.
expect solution("my rooted", 4)?.moves() == 4 and solution("my rooted", 3) is none

expect solution("jar tax", 0)?.moves() == 0
expect solution("rhythm quiz", 7) is none
expect solution("jam jar", 1)?.end().text() != "JAM JAM"

test "an everyday solution has only everyday words" {
  route = solution("big atlas", 3, vocabulary: :everyday) else panic("no solution")
  for level in route.levels {
    expect words.is_word(level.letters[..level.bubble], vocabulary: :everyday)
    expect words.is_word(level.letters[level.bubble..], vocabulary: :everyday)
  }
}
