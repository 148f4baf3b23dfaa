// Finds the shortest way to straighten a level. The search only proposes rows of letters, and each
// goes through the same rules as a player's move.
import ./letters { Letter, count_changes }
import ./level { Drift, Level, forecast, is_move, most_changes, only_a_tie_wins }
import ./route { Route }
import ./words { Vocabulary, is_word, words_of_size }

part proofs/solver

data Neighbor { word: List<Letter>, changes: Int }

// A search meets the same pieces again and again, so it remembers the words that are near each.
pub type Solver {
  pub readonly vocabulary: Vocabulary,
  words: Map<Int, List<List<Letter>>> = Map(),
  neighbors: Map<List<Letter>, List<Neighbor>> = Map(),
}
  claim every size, words in @words { lists_all(words, size, @vocabulary) }
  claim every piece, near in @neighbors { lists_near(near, piece, @vocabulary) }

pub spec fn is_made_of(level: Level, vocabulary: Vocabulary) -> Bool {
  is_word(level.letters[..level.bubble], vocabulary: vocabulary)
    and is_word(level.letters[level.bubble..], vocabulary: vocabulary)
}

// The route is a way to win from `start`, and each of its moves leaves the vocabulary's words.
pub spec fn wins_from(start: Level, route: Route, vocabulary: Vocabulary) -> Bool {
  route.start() == start and route.end().is_solved() and keeps_to(route, vocabulary)
}

pub spec fn keeps_to(route: Route, vocabulary: Vocabulary) -> Bool {
  every at in 1..route.levels.size { is_made_of(route.levels[at], vocabulary) }
}

pub fn Solver.new(vocabulary: Vocabulary) -> Solver { Solver { vocabulary } }

// Returns a shortest solution, or none if every solution takes more than `most_moves`.
pub fn Solver.solve(edit self, start: Level, most_moves: Size) -> Route? {
  claim @vocabulary == old @vocabulary
  claim if result is some(route) {
    wins_from(start, route, @vocabulary) and route.moves() <= most_moves
  }

  // It misses nothing, so any other way to win is too long, or no shorter than the one it found.
  claim every other: Route {
    if wins_from(start, other, @vocabulary) {
      other.moves() >= (result?.moves() else most_moves + 1)
    }
  }

  if start.is_solved() { return Route(start) }

  // A tight limit rules out most moves at once, which more than pays for searching again.
  for too_few in 0..most_moves {
    // Nothing shorter has won, so the first way that's found is a shortest one.
    invariant not can_win(start, too_few, @vocabulary)

    proof every_win_is_longer(start, too_few, @vocabulary)
    if @search(start, too_few + 1) is some(route) { return route }
  }

  proof every_win_is_longer(start, most_moves, @vocabulary)
  none
}

fn Solver.search(edit self, start: Level, limit: Size) -> Route? {
  proved require limit > 0 and not can_win(start, limit - 1, @vocabulary)
  claim @vocabulary == old @vocabulary
  claim if result is some(route) {
    wins_from(start, route, @vocabulary) and route.moves() <= limit
  } else {
    not can_win(start, limit, @vocabulary)
  }

  spec vocabulary = @vocabulary
  spec is_winnable = can_win(start, limit, vocabulary)
  var routes: List<Route> = [Route(start)], seen = Set.of([start])
  for moves in 0..limit {
    invariant are_under_way(routes, start, moves, limit, vocabulary)
    invariant if is_winnable { any_can_win(routes, limit - moves, vocabulary) }

    // The tighter limits have failed, so coming back to a level never leaves enough moves.
    invariant every level in seen { not can_win(level, limit - moves - 1, vocabulary) }

    spec left = limit - moves - 1
    proof fewer_moves_are_no_help(left - 1, left, vocabulary)
    var longer_routes = List<Route>()
    for route_at, route in routes {
      invariant are_under_way(longer_routes, start, moves + 1, limit, vocabulary)
      invariant if any_can_win(routes[..route_at], left + 1, vocabulary) {
        any_can_win(longer_routes, left, vocabulary)
      }

      nexts = @next_levels(route.end(), limit - moves)
      for next_at, next in nexts {
        // A move that can win ends up in `seen`, where it's accounted for.
        invariant every done in nexts[..next_at] { seen.has(done) }
        invariant is_accounted_for(seen, longer_routes, left, vocabulary)

        if seen.has(next) { continue }
        seen.add(next)
        var longer = copy route
        longer.add_move(next.letters) catch _ { panic("the solver proposed an illegal move") }
        prove longer.end() == next
        if longer.end().is_solved() { return longer }
        longer_routes.push(longer)
      }

      // If this route can win, then so can one of its next levels, or a route that got there first.
      prove if can_win(route.end(), left + 1, vocabulary) {
        any_can_win(longer_routes, left, vocabulary)
      }
    }

    routes = longer_routes
  }

  none
}

// Returns the levels that are one move away, and leave the bubble time to reach the center.
fn Solver.next_levels(edit self, level: Level, moves_left: Int) -> List<Level> {
  claim @vocabulary == old @vocabulary
  claim every next in result { is_step(level, next, @vocabulary) }
  claim every next: Level {
    if is_step(level, next, @vocabulary) and can_win(next, moves_left - 1, @vocabulary) {
      result.has(next)
    }
  }

  var found = List<Level>()
  for at, drift in Drift.all {
    invariant every next: Level {
      if is_step(level, next, @vocabulary)
          and can_win(next, moves_left - 1, @vocabulary)
          and next.bubble - level.bubble + 1 < at {
        found.has(next)
      }
    }

    // Only a tie wins, so a bubble that's still travelling needs one more move once it arrives.
    distance = (level.bubble + drift.step - level.center()).abs()
    moves_needed = if distance == 0 and drift == :stay { 1 } else { distance + 2 }
    proof too_far_to_win(level, moves_left - 1, @vocabulary)
    if moves_needed <= moves_left { found.append(@levels_after(level, drift)) }
  }

  // The same word twice is a fair way to balance, but a dull one to suggest.
  found.sort_by(next => next.letters[..next.bubble] == next.letters[next.bubble..])
  found
}

fn Solver.levels_after(edit self, level: Level, drift: Drift) -> List<Level> {
  claim @vocabulary == old @vocabulary
  claim every next in result { is_step(level, next, @vocabulary) }
  claim every next: Level {
    if is_step(level, next, @vocabulary) and next.bubble == level.bubble + drift.step {
      result.has(next)
    }
  }

  bubble = level.bubble + drift.step
  lefts = @words_near(level.letters[..bubble])
  rights = @words_near(level.letters[bubble..])
  var found = List<Level>()
  for left_at, left in lefts {
    for right_at, right in rights {
      invariant every next in found { is_step(level, next, @vocabulary) }
      invariant every done in lefts[..left_at] { covers(found, level, bubble, done, rights) }
      invariant covers(found, level, bubble, left, rights[..right_at])

      proof changes_add_up(level.letters, left.word, right.word)
      if left.changes + right.changes > most_changes { break }
      letters = copy left.word + right.word
      if forecast(letters, level.bubble).drift != drift { continue }
      if Level.of(letters, bubble) is some(next) and next != level { found.push(next) }
    }
  }

  prove every next: Level {
    if is_step(level, next, @vocabulary) and next.bubble == bubble { found.has(next) }
  } by {
    is_covered(found, level, next, lefts, rights, @vocabulary)
  }

  found
}

// Returns the words that one move could make of `piece`, with the nearest first.
fn Solver.words_near(edit self, piece: [Letter]) -> List<Neighbor> {
  claim @vocabulary == old @vocabulary and lists_near(result, piece, @vocabulary)

  if @neighbors.get(piece) is some(known) { return known }
  if not @words.has(piece.size) { @words[piece.size] = words_of_size(piece.size, @vocabulary) }
  var near = List<Neighbor>()
  for at, word in @words[piece.size] {
    invariant every neighbor in near {
      is_near(neighbor.word, piece, @vocabulary)
        and neighbor.changes == count_changes(piece, neighbor.word)
    }

    invariant every done in @words[piece.size][..at] {
      if count_changes(piece, done) <= 2 {
        near.has(Neighbor { word: done, changes: count_changes(piece, done) })
      }
    }

    changes = count_changes(piece, word)
    if changes <= most_changes { near.push(Neighbor { word, changes }) }
  }

  near.sort_by(neighbor => neighbor.changes)
  @neighbors[piece] = near
  near
}
