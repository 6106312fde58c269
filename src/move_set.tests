import ./messages { Gap }

type Few = Int where 0 <= it < 8

// There are two of these on each of four pages.
fn numbered(number: Few) -> Move {
  start = number * slots_per_page / 2
  Move { validator: 0, from: 0, to: 1, gap: Gap { start, end: start + 1, missed_reward: 0 } }
}

test "it holds what a plain set does, and later changes leave its copies alone" (
  changes: List<(Few, Bool)>,
) {
  var moves = MoveSet(), plain = Set<Move>(), copies = List<(MoveSet, Set<Move>)>()
  for (number, is_added) in changes {
    if is_added {
      moves.add(numbered(number))
      _ = plain.add(numbered(number))
    } else {
      moves.remove(numbered(number))
      _ = plain.swap_remove(numbered(number))
    }

    copies.push((moves, plain))
  }

  for (kept, expected) in copies {
    for number in 0..8 {
      expect kept.has(numbered(number)) == expected.has(numbered(number))
    }
  }
}
