// What the solver's proof needs, beyond the claims that its callers rely on.
part of solver

spec fn is_step(from: Level, to: Level, vocabulary: Vocabulary) -> Bool {
  is_move(from, to) and is_made_of(to, vocabulary)
}

// The level can be straightened in `moves` or fewer.
spec fn can_win(from: Level, moves: Int, vocabulary: Vocabulary) -> Bool {
  decreases moves

  if moves < 0 { return false }
  from.is_solved()
    or (moves > 0 and any next: Level {
      is_step(from, next, vocabulary) and can_win(next, moves - 1, vocabulary)
    })
}

proof fn fewer_moves_are_no_help(fewer: Int, more: Int, vocabulary: Vocabulary) {
  require fewer <= more
  claim every level: Level {
    if can_win(level, fewer, vocabulary) { can_win(level, more, vocabulary) }
  }

  decreases fewer

  if fewer > 0 { fewer_moves_are_no_help(fewer - 1, more - 1, vocabulary) }
}

proof fn wins_from_each_level(route: Route, at: Int, vocabulary: Vocabulary) {
  require 0 <= at <= route.moves() and route.end().is_solved() and keeps_to(route, vocabulary)
  claim can_win(route.levels[at], route.moves() - at, vocabulary)
  decreases route.moves() - at

  if at < route.moves() { wins_from_each_level(route, at + 1, vocabulary) }
}

proof fn every_win_is_longer(start: Level, moves: Int, vocabulary: Vocabulary) {
  require not can_win(start, moves, vocabulary)
  claim every route: Route {
    if wins_from(start, route, vocabulary) { route.moves() > moves }
  } by {
    wins_from_each_level(route, 0, vocabulary)
    if route.moves() <= moves { fewer_moves_are_no_help(route.moves(), moves, vocabulary) }
  }
}

// This is why the pruning loses nothing. The bubble goes one place a move, and then has to tie.
proof fn too_far_to_win(from: Level, moves: Int, vocabulary: Vocabulary) {
  claim every next: Level {
    if is_move(from, next) and can_win(next, moves, vocabulary) {
      (next.bubble == from.bubble and next.bubble == from.center() and moves >= 0)
        or moves > (next.bubble - from.center()).abs()
    }
  } by {
    if next.is_solved() {
      only_a_tie_wins(from, next)
    } else if moves > 0 {
      too_far_to_win(next, moves - 1, vocabulary)
    }
  }

  decreases moves
}

// Each route has made `moves` moves from `start`. None has won, and none could win in fewer moves
// than it has left.
spec fn are_under_way(
  routes: [Route],
  start: Level,
  moves: Int,
  limit: Int,
  vocabulary: Vocabulary,
) -> Bool {
  every route in routes {
    route.start() == start
      and route.moves() == moves
      and keeps_to(route, vocabulary)
      and not route.end().is_solved()
      and not can_win(route.end(), limit - moves - 1, vocabulary)
  }
}

spec fn any_can_win(routes: [Route], moves: Int, vocabulary: Vocabulary) -> Bool {
  any route in routes { can_win(route.end(), moves, vocabulary) }
}

// This is why a level that's been seen can be skipped.
spec fn is_accounted_for(
  seen: Set<Level>,
  routes: [Route],
  moves: Int,
  vocabulary: Vocabulary,
) -> Bool {
  every level in seen {
    not can_win(level, moves - 1, vocabulary)
      and if can_win(level, moves, vocabulary) { any_can_win(routes, moves, vocabulary) }
  }
}

spec fn lists_all(words: [List<Letter>], size: Int, vocabulary: Vocabulary) -> Bool {
  (every word in words { word.size == size and is_word(word, vocabulary: vocabulary) })
    and every word: List<Letter> {
      if word.size == size and is_word(word, vocabulary: vocabulary) { words.has(word) }
    }
}

spec fn is_near(word: [Letter], piece: [Letter], vocabulary: Vocabulary) -> Bool {
  word.size == piece.size
    and is_word(word, vocabulary: vocabulary)
    and count_changes(piece, word) <= 2
}

spec fn lists_near(near: [Neighbor], piece: [Letter], vocabulary: Vocabulary) -> Bool {
  (every neighbor in near {
    is_near(neighbor.word, piece, vocabulary)
      and neighbor.changes == count_changes(piece, neighbor.word)
  })
    and (every word: List<Letter> {
      if is_near(word, piece, vocabulary) {
        any neighbor in near { neighbor.word == word }
      }
    })
    and every later in 0..near.size {
      every earlier in 0..later { near[earlier].changes <= near[later].changes }
    }
}

// `found` has every move that leaves `left` before the bubble, and one of `rights` after it.
spec fn covers(
  found: [Level],
  from: Level,
  bubble: Int,
  left: Neighbor,
  rights: [Neighbor],
) -> Bool {
  every right in rights {
    left.changes + right.changes > 2 or every next: Level {
      if is_move(from, next) and next.bubble == bubble and next.letters == left.word + right.word {
        found.has(next)
      }
    }
  }
}

// Any move is made of a word that's near the left piece, and one that's near the right.
proof fn is_covered(
  found: [Level],
  from: Level,
  next: Level,
  lefts: [Neighbor],
  rights: [Neighbor],
  vocabulary: Vocabulary,
) {
  require is_step(from, next, vocabulary)
  require lists_near(lefts, from.letters[..next.bubble], vocabulary)
  require lists_near(rights, from.letters[next.bubble..], vocabulary)
  require every left in lefts { covers(found, from, next.bubble, left, rights) }
  claim found.has(next)

  (left, right) = (next.letters[..next.bubble], next.letters[next.bubble..])
  prove next.letters == left + right
  changes_add_up(from.letters, left, right)

  // The two sides' changes add up to two at most, so neither has more.
  prove is_near(left, from.letters[..next.bubble], vocabulary)
    and is_near(right, from.letters[next.bubble..], vocabulary)
}

proof fn changes_add_up(before: [Letter], left: [Letter], right: [Letter]) {
  require before.size == left.size + right.size

  spec after = left + right
  spec rest = before[left.size..]
  claim range_list(0, before.size).count(at => before[at] != after[at])
    == count_changes(before[..left.size], left) + count_changes(rest, right)

  prove every size in 0..=right.size {
    range_list(0, left.size + size).count(at => before[at] != after[at])
      == count_changes(before[..left.size], left)
        + range_list(0, size).count(at => rest[at] != right[at])
  }
}
