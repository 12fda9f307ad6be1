test "turning straight back stops each card at zero" {
  expect straight_back([2, -1, 0]) == [[:back, :forward, :rest], [:back, :rest, :rest]]
  expect straight_back([0, 0]).is_empty()
}

test "a passage that stops short, overshoots or leaves out a card doesn't unwind" {
  expect ends_at_zero([[:back, :forward], [:rest, :back]], [1, 0])
  expect not ends_at_zero([[:back, :rest]], [2, 0])
  expect not ends_at_zero([[:back, :rest], [:back, :rest]], [1, 0])
  expect not ends_at_zero([[:back]], [1, 0])
}

test "a whole turn of twist isn't zero, though the same hole is on top" {
  expect not ends_at_zero([], [4])
}

test "only the rows that are woven count as clashes" {
  cards = [
    Card { threads: [:e4, :e4, :g4, :e4], slant: :s, group: 0 },
    Card { threads: [:f3, :f3, :f3, :f3], slant: :s, group: 0 },
  ]

  // The first card starts on E, and then brings up G, E and E.
  expect count_clashes(straight_back([3, 0]), cards, [3, 0]) == 2
}
