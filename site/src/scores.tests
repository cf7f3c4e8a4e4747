fn ranked(totals: List<Int>, seats: Size) -> List<(Int, Int)> {
  Scores { guests: totals }.ranking(seats).map(row => (row.place, Int(row.seat)))
}

test "ties share a place, in booking order, and the next place is skipped" {
  expect ranked([3, 2, 5, 3], 4) == [(1, 2), (2, 0), (2, 3), (4, 1)]
  expect ranked([0, 1], 3) == [(1, 1), (2, 0), (2, 2)]
  expect ranked([], 2) == [(1, 0), (1, 1)] and ranked([], 0) == []
}

test "the winners are all who scored most, unless that's nothing" {
  expect Scores { guests: [3, 2, 5, 3] }.winners() == [2]
  expect Scores { guests: [4, 0, 3, 4], room: 5, page: 6 }.winners() == [0, 3]
  expect Scores { guests: [0, 0], page: 2 }.winners() == [] and Scores {}.winners() == []
}
