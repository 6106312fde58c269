import ./votes { has_conflict }

type Small = Int where 0 <= it <= 4

test "the audit finds a conflict just when some pair has one" (
  drawn: List<(Bool, Small, Small, Bool)>,
) {
  cast = drawn.map(((is_first, start, span, is_fork)) => Vote {
    validator: if is_first { 0 } else { 1 },
    start,
    end: start + span + 1,
    block: if is_fork { 1 } else { 0 },
  })

  expect (find_conflict(cast) is not none) == has_conflict(cast)
}

test "the audit finds a vote that surrounds one from long before" {
  var cast =
    List.filled_by(50, index => Vote { validator: 0, start: index, end: index + 1, block: 0 })
  expect find_conflict(cast) is none

  cast.insert(0, Vote { validator: 0, start: 3, end: 99, block: 0 })
  expect find_conflict(cast) is not none
}
