// Finds the shortest way to straighten a level. The search only proposes rows of letters, and each
// goes through the same rules as a player's move.
import ./letters { Letter, count_changes }
import ./level { Drift, Level, forecast, is_move, most_changes }
import ./route { Route }
import ./words { Vocabulary, is_word, words_of_size }

part proofs/solver

data Neighbor { word: List<Letter>, changes: Int }

// A search meets the same pieces again and again, so it remembers the words that are near each.
pub type Solver {
  vocabulary: Vocabulary,
  words: Map<Int, List<List<Letter>>> = Map(),
  neighbors: Map<List<Letter>, List<Neighbor>> = Map(),
}
  claim every size, words in @words { lists_all(words, size, @vocabulary) }
  claim every piece, near in @neighbors { lists_near(near, piece, @vocabulary) }

// A legal move that leaves two of the vocabulary's words.
pub spec fn is_step(from: Level, to: Level, vocabulary: Vocabulary) -> Bool {
  is_move(from, to)
    and is_word(to.letters[..to.bubble], vocabulary: vocabulary)
    and is_word(to.letters[to.bubble..], vocabulary: vocabulary)
}

pub fn Solver.new(vocabulary: Vocabulary) -> Solver { Solver { vocabulary } }

// Returns a shortest solution, or none if every solution takes more than `most_moves`.
pub fn Solver.solve(edit self, start: Level, most_moves: Size) -> Route? {
  claim if result is some(route) {
    route.start() == start and route.end().is_solved() and route.moves() <= most_moves
  }

  if start.is_solved() { return Route(start) }

  // A tight limit rules out most moves at once, which more than pays for searching again.
  for limit in 1..=most_moves {
    if @search(start, limit) is some(route) { return route }
  }

  none
}

fn Solver.search(edit self, start: Level, limit: Size) -> Route? {
  claim if result is some(route) {
    route.start() == start and route.end().is_solved() and route.moves() <= limit
  }

  var routes: List<Route> = [Route(start)], seen = Set.of([start])
  for moves in 0..limit {
    invariant every route in routes { route.start() == start and route.moves() == moves }

    var longer_routes = List<Route>()
    for route in routes {
      for next in @next_levels(route.end(), limit - moves) {
        if seen.has(next) { continue }
        seen.add(next)
        var longer = copy route
        longer.add_move(next.letters) catch _ { panic("the solver proposed an illegal move") }
        if longer.end().is_solved() { return longer }
        longer_routes.push(longer)
      }
    }

    routes = longer_routes
  }

  none
}

// Returns the levels that are one move away, and leave the bubble time to reach the center.
fn Solver.next_levels(edit self, level: Level, moves_left: Int) -> List<Level> {
  var found = List<Level>()
  for drift in Drift.all {
    // Only a tie wins, so a bubble that's still travelling needs one more move once it arrives.
    distance = (level.bubble + drift.step - level.center()).abs()
    moves_needed = if distance == 0 and drift == :stay { 1 } else { distance + 2 }
    if moves_needed <= moves_left { found.append(@levels_after(level, drift)) }
  }

  // The same word twice is a fair way to balance, but a dull one to suggest.
  found.sort_by(next => next.letters[..next.bubble] == next.letters[next.bubble..])
  found
}

fn Solver.levels_after(edit self, level: Level, drift: Drift) -> List<Level> {
  claim @vocabulary == old @vocabulary
  claim every next in result { is_step(level, next, @vocabulary) }
  claim every next: Level {
    if is_step(level, next, @vocabulary) and next.bubble == level.bubble + drift.step {
      result.has(next)
    }
  }

  bubble = level.bubble + drift.step
  lefts = @words_near(level.letters[..bubble])
  rights = @words_near(level.letters[bubble..])
  var found = List<Level>()
  for left_at, left in lefts {
    invariant every next in found { is_step(level, next, @vocabulary) }
    invariant every done in lefts[..left_at] { covers(found, level, bubble, done, rights) }

    for right_at, right in rights {
      invariant every next in found { is_step(level, next, @vocabulary) }
      invariant every done in lefts[..left_at] { covers(found, level, bubble, done, rights) }
      invariant covers(found, level, bubble, left, rights[..right_at])

      proof changes_add_up(level.letters, left.word, right.word)
      if left.changes + right.changes > most_changes { break }
      letters = copy left.word + right.word
      if forecast(letters, level.bubble).drift != drift { continue }
      if Level.of(letters, bubble) is some(next) and next != level { found.push(next) }
    }
  }

  prove every next: Level {
    if is_step(level, next, @vocabulary) and next.bubble == bubble { found.has(next) }
  } by {
    is_covered(found, level, next, lefts, rights, @vocabulary)
  }

  found
}

// Returns the words that one move could make of `piece`, with the nearest first.
fn Solver.words_near(edit self, piece: [Letter]) -> List<Neighbor> {
  claim @vocabulary == old @vocabulary and lists_near(result, piece, @vocabulary)

  if @neighbors.get(piece) is some(known) { return known }
  if not @words.has(piece.size) { @words[piece.size] = words_of_size(piece.size, @vocabulary) }
  var near = List<Neighbor>()
  for at, word in @words[piece.size] {
    invariant every neighbor in near {
      is_near(neighbor.word, piece, @vocabulary)
        and neighbor.changes == count_changes(piece, neighbor.word)
    }

    invariant every done in @words[piece.size][..at] {
      if count_changes(piece, done) <= 2 {
        near.has(Neighbor { word: done, changes: count_changes(piece, done) })
      }
    }

    changes = count_changes(piece, word)
    if changes <= most_changes { near.push(Neighbor { word, changes }) }
  }

  near.sort_by(neighbor => neighbor.changes)
  @neighbors[piece] = near
  near
}
