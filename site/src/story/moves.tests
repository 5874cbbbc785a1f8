test "any moves read back as they were packed" (moves: List<Move>) {
  expect unpack(pack(moves)) == moves
}

test "the longest wait and the longest moves read back" {
  (near, far) = (Spot { x: -1_000_000, y: 1_000_000 }, Spot { x: 1_000_000, y: -1_000_000 })
  moves = [Move { gap: 1 << 56, to: near }, Move { gap: each(0, 1 << 56), to: far }]
  expect unpack(pack(moves)) == moves
}

// A hundred moves of three bits each, along a line.
fn steady(gap: Size) -> List<Move> {
  List.filled_by(100, k => Move { gap, to: Spot { x: 6 * k, y: 0 } })
}

test "a hand that's half as quick costs one more digit a move, and one long rest costs little" {
  expect pack(steady(3)).size == (5 + 100 * 13).ceil_div(8)
  expect pack(steady(6)).size == (5 + 100 * 14).ceil_div(8)
  var rested = steady(3)
  rested[50].gap = 60 * 3600
  expect pack(rested).size == (5 + 100 * 13 + 30).ceil_div(8)
}
