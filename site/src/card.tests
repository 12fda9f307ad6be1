const card = Card { threads: [:c3, :e4, :g4, :a5], slant: :s, group: 0 }

test "turning forward goes through the holes in order, and turning back in reverse" {
  expect [1, 2, 3, 4, 5].map(twist => card.top_thread(twist)) == [:e4, :g4, :a5, :c3, :e4]
  expect [-1, -2, -3, -4, -5].map(twist => card.top_thread(twist)) == [:a5, :g4, :e4, :c3, :a5]
}

test "a tally agrees with a card that's really rotated" (turns: List<Turn>) {
  var tally = Tally()
  var corners: List<Yarn> = [:c3, :e4, :g4, :a5]
  for turn in turns {
    tally = tally.after(turn)
    if turn == :forward { corners = [corners[1], corners[2], corners[3], corners[0]] }
    if turn == :back { corners = [corners[3], corners[0], corners[1], corners[2]] }
    expect card.top_thread(tally.twist) == corners[0]
  }

  expect tally.twist == turns.count(turn => turn == :forward) - turns.count(turn => turn == :back)
}

test "a stitch leans the other way if either the turn or the threading is reversed" {
  expect card.stitch(:forward, 1).lean == :falling
  expect card.stitch(:back, 1).lean == :rising
  expect card.mirrored().stitch(:forward, 1).lean == :rising
  expect card.mirrored().stitch(:back, 1).lean == :falling
  expect card.stitch(:rest, 1).lean == :level
}
