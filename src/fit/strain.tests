// Each quota is joined to the next. Returns those that are reached.
fn reached_along(rooms: [Int]) -> List<Int> {
  joins = List<(Size, Size)>.filled_by(rooms.size - 1, at => (at, at + 1))
  exact = rooms.map(room => some(Integer.from_int(room)))
  is_reached = reached(joins, exact, exact)
  List.filled_by(rooms.size, at => at).filter(at => is_reached[at])
}

test "nothing is reached if nothing misses" { expect reached_along([0, 0, 1]).is_empty() }

test "a miss reaches as far as a limit that has more room" {
  expect reached_along([0, 4, 3, -3, 0, 1, 3, 4, 0]) == [2, 3, 4, 5, 6]
}

test "misses add up once they meet, whichever is found first" {
  expect reached_along([6, 5, -2, 3, -3, 5, 6]) == [1, 2, 3, 4, 5]
  expect reached_along([6, 5, -3, 3, -2, 5, 6]) == [1, 2, 3, 4, 5]
}

test "misses that don't meet aren't added up" { expect reached_along([-2, 4, -3]) == [0, 2] }
