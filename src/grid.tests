fn reached(source: Square, open: [Int]) -> List<Int> {
  trail = spread(mask(square => square == source), mask(square => open.has(square)))
  var squares = List<Int>()
  for square, step in trail {
    if step is not none { squares.push(square) }
  }

  squares
}

test "it spreads in all four directions, and around corners" {
  expect reached(22, [22, 12, 2, 1, 0, 10, 23, 33]) == [0, 1, 2, 10, 12, 22, 23, 33]
}

test "it doesn't cross a corner or wrap around the map's edge" {
  expect reached(9, [9, 10, 18]) == [9]
  expect reached(10, [9, 10, 21]) == [10]
}

test "nothing spreads from a closed source" { expect reached(0, [1, 10]).is_empty() }
