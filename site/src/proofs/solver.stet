// What the solver's proof needs, beyond the claims that its callers rely on.
part of solver

spec fn lists_all(words: [List<Letter>], size: Int, vocabulary: Vocabulary) -> Bool {
  (every word in words { word.size == size and is_word(word, vocabulary: vocabulary) })
    and every word: List<Letter> {
      if word.size == size and is_word(word, vocabulary: vocabulary) { words.has(word) }
    }
}

spec fn is_near(word: [Letter], piece: [Letter], vocabulary: Vocabulary) -> Bool {
  word.size == piece.size
    and is_word(word, vocabulary: vocabulary)
    and count_changes(piece, word) <= 2
}

spec fn lists_near(near: [Neighbor], piece: [Letter], vocabulary: Vocabulary) -> Bool {
  (every neighbor in near {
    is_near(neighbor.word, piece, vocabulary)
      and neighbor.changes == count_changes(piece, neighbor.word)
  })
    and (every word: List<Letter> {
      if is_near(word, piece, vocabulary) {
        any neighbor in near { neighbor.word == word }
      }
    })
    and every later in 0..near.size {
      every earlier in 0..later { near[earlier].changes <= near[later].changes }
    }
}

// `found` has every move that leaves `left` before the bubble, and one of `rights` after it.
spec fn covers(
  found: [Level],
  from: Level,
  bubble: Int,
  left: Neighbor,
  rights: [Neighbor],
) -> Bool {
  every right in rights {
    left.changes + right.changes > 2 or every next: Level {
      if is_move(from, next) and next.bubble == bubble and next.letters == left.word + right.word {
        found.has(next)
      }
    }
  }
}

// Any move is made of a word that's near the left piece, and one that's near the right.
proof fn is_covered(
  found: [Level],
  from: Level,
  next: Level,
  lefts: [Neighbor],
  rights: [Neighbor],
  vocabulary: Vocabulary,
) {
  require is_step(from, next, vocabulary)
  require lists_near(lefts, from.letters[..next.bubble], vocabulary)
  require lists_near(rights, from.letters[next.bubble..], vocabulary)
  require every left in lefts { covers(found, from, next.bubble, left, rights) }
  claim found.has(next)

  (left, right) = (next.letters[..next.bubble], next.letters[next.bubble..])
  prove next.letters == left + right
  changes_add_up(from.letters, left, right)
  prove is_near(left, from.letters[..next.bubble], vocabulary)
  prove is_near(right, from.letters[next.bubble..], vocabulary)
}

proof fn changes_add_up(before: [Letter], left: [Letter], right: [Letter]) {
  require before.size == left.size + right.size

  spec after = left + right
  spec rest = before[left.size..]
  claim range_list(0, before.size).count(at => before[at] != after[at])
    == count_changes(before[..left.size], left) + count_changes(rest, right)

  prove every size in 0..=left.size {
    range_list(0, size).count(at => before[at] != after[at])
      == range_list(0, size).count(at => before[..left.size][at] != left[at])
  }

  prove every size in 0..=right.size {
    range_list(0, left.size + size).count(at => before[at] != after[at])
      == count_changes(before[..left.size], left)
        + range_list(0, size).count(at => rest[at] != right[at])
  }
}
