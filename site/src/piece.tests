import ./notation
import ./yarn { Yarn }

// Follows the plan with no loom, and gives the chords that it weaves and the twists that it leaves.
fn follow_plan(design: Design) -> (List<List<Yarn>>, List<Int>) {
  var chords = List<List<Yarn>>(), twists = List.filled(design.cards.size, 0)
  loop {
    for step in design.plan {
      var tops = List<Yarn>()
      for at, card in design.cards {
        if step[card.group] == :forward { twists[at] += 1 }
        if step[card.group] == :back { twists[at] -= 1 }
        tops.push(card.threads[twists[at].floor_mod(4)])
      }

      chords.push(tops)
    }

    is_due = twists.any(twist => twist.abs() >= design.twist_limit)
    if is_due or twists.all(twist => twist == 0) { return (chords, twists) }
  }
}

test "a piece follows its plan up to the limit, and unwinds to each card's first hole" (
  design: Design,
) {
  piece = Piece(design)
  (chords, twists) = follow_plan(design)
  expect piece.planned.map(row => row.yarns()) == chords
  expect piece.unwinding.is_empty() == twists.all(twist => twist == 0)
  if piece.unwinding.last() is some(ending) {
    expect ending.yarns() == design.cards.map(card => card.threads[0])
  }
}

test "a pass may go well over the highest limit, and is still unwound with no clash" {
  // The passes leave twists of 16 and then 32, though the first card never has any.
  plan = ["r", "f", "b", "r"].map(turn => turn.repeat(16)).join("-")
  text = "d3d3d3d3s1-d4e4g4g4s2-d4a4a4f4s3.{plan}.24.80.roll"
  piece = Piece(notation.parse(text) else panic("it's misspelled"))
  expect piece.planned.size == 32 and piece.straight_clashes == 8
  expect piece.unwinding.size == 33 and count_clashes(piece.unwinding) == 0
}

test "packs that only turn forward are unwound with no needless clash" {
  (cards, limit) = each(
    ("g4f3a4b4s1-e4c3d4e4s1-a4c4c3f3s1-b5a4e5e5s1", 18),
    ("c4f4d4c3s1-g3c3g3c4s1-c3b5f4g5s1-d3b4b5e4s1-f5b5b4e5s1-a4c4c5d5s1", 13),
  )
  piece = Piece(notation.parse("{cards}.f-f-f-f.{limit}.80.roll") else panic("it's misspelled"))
  expect count_clashes(piece.unwinding) == 0
}
