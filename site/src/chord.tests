test "a chord clashes if any two of its notes grate, in any octaves" {
  expect clashes([:e3, :a4, :f5])
  expect clashes([:c3, :g3, :b5])
  expect clashes([:b3, :d4, :f4])
  expect not clashes([:c4, :d4, :e4, :g4, :a4])
  expect not clashes([:f3, :f4])
  expect not clashes([])
}

test "a chord is named whatever its order and doubling" {
  expect name([:e4, :c5, :a3, :e5]) == "Am"
  expect name([:e3, :g4, :c5]) == "C"
  expect name([:g3, :f4, :b4, :d5]) == "G7"
}

test "a bare third or fifth is named too" {
  expect name([:c3, :e5]) == "C"
  expect name([:c3, :a5]) == "Am"
  expect name([:g3, :d4]) == "G⁵"
}

test "the lowest root decides between two names" {
  expect name([:c4, :e4, :g4, :a3]) == "Am7"
  expect name([:a4, :c3, :e4, :g4]) == "C6"
}

test "a lone note, a cluster and silence have no name" {
  expect name([:c3, :c4]) is none
  expect name([:c4, :d4, :e4, :f4]) is none
  expect name([]) is none
}
