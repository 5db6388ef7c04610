// Returns the number that each leg of the old route has in the new one.
fn followed(before: [Int], after: [Int]) -> List<Int?> {
  along(before).map(key => along(after).find(key).map(at => at + 1))
}

test "a leg is the same two waypoints, in the same direction" {
  expect followed([1, 2, 3], [1, 4, 2, 3]) == [none, 3]
  expect followed([1, 2, 3], [3, 2, 1]) == [none, none]
  expect followed([1, 2], []) == [none] and along([1]).is_empty()
}

test "if a pair recurs, the first matches the first and the second the second" {
  expect followed([1, 2, 1, 2], [3, 1, 2, 1, 2]) == [2, 3, 4]
  expect followed([1, 2, 1, 2], [1, 2]) == [1, none, none]
  expect followed([1, 1, 1], [2, 1, 1, 2, 1, 1, 1]) == [2, 5]
}
