fn divide(room: ByteCount, demands: [(Int, ByteCount)]) -> List<ByteCount> {
  by_priority(demands.map(((priority, bytes)) => Demand { priority, bytes }), room)
}

test "higher priorities go first, wherever they are in the list" {
  expect divide(100, [(-1, 50), (9, 70), (3, 50)]) == [0, 70, 30]
}

test "nobody gets more than they asked for" {
  expect divide(100, [(1, 10), (2, 0), (1, 20)]) == [10, 0, 20]
  expect divide(100, []).is_empty()
}

test "equal priorities get the same fraction of their demands" {
  expect divide(70, [(1, 100), (2, 10), (1, 200)]) == [20, 10, 40]
}

test "rounding loses no byte" { expect divide(10, [(1, 7), (1, 7), (1, 7)]) == [4, 3, 3] }

test "the largest demands don't overflow" {
  demands = List<(Int, ByteCount)>.filled(100, (0, sizes.max_bytes))
  expect divide(sizes.max_bytes, demands).all(part => part == sizes.max_bytes / 100)
}

test "each of several equals is within a byte of its exact part" (wants: List<u16>, room: u16) {
  total = wants.sum(want => Int(want))
  parts = divide(room, wants.map(want => (0, ByteCount(want))))
  for i, want in wants {
    expect (parts[i] * total - min(Int(room), total) * want).abs() < max(total, 1)
  }
}
