import ./card { Card }
import ./chord

// The first card gains two quarter turns in each pass, and the second loses one.
const drifting = Design {
  cards: [
    Card { threads: [:c4, :e4, :g4, :a4], slant: :s, group: 0 },
    Card { threads: [:c3, :d3, :g3, :a3], slant: :z, group: 2 },
  ],
  plan: [[:forward, :forward, :back, :rest], [:forward, :back, :rest, :back]],
  twist_limit: 3,
}

fn woven(design: Design, rows: Int) -> Loom {
  var loom = Loom(design)
  for _ in 0..rows { _ = loom.weave() }
  loom
}

test "each card follows its own group's turns" {
  loom = woven(drifting, 2)
  expect loom.belt.map(row => row.yarns()) == [[:e4, :a3], [:g4, :a3]]
  expect loom.twists() == [2, -1]
}

test "a pass is finished before the cards are unwound, and then the plan starts again" {
  expect woven(drifting, 3).unwinding.is_empty()
  expect woven(drifting, 4).unwinding.size == 4
  expect woven(drifting, 8).twists() == [0, 0]
  loom = woven(drifting, 9)
  expect loom.belt.filter(row => row.unwinds()).map(row => row.number) == [5, 6, 7, 8]
  expect loom.belt[8].stitches == loom.belt[0].stitches
}

test "a twist that just meets the limit is unwound" {
  expect woven(Design { ..drifting, twist_limit: 2 }, 2).unwinding.size == 2
}

test "a plan that undoes its own twist is never interrupted" {
  loom = woven(Design { ..drifting, plan: [[:forward; 4], [:back; 4]], twist_limit: 1 }, 10)
  expect not loom.belt.any(row => row.unwinds())
}

test "rethreading during a passage composes the rest of it for the new notes" {
  var loom = woven(drifting, 4), changed = drifting
  changed.cards[1].threads = [:f3, :f3, :f3, :g3]
  loom.revise(changed)
  while not loom.unwinding.is_empty() {
    row = loom.weave()
    expect not chord.clashes(row.yarns())
  }

  expect loom.twists() == [0, 0]
}

test "cutting the plan short ends the pass, and unwinds if that's due" {
  var loom = woven(drifting, 3)
  loom.revise(Design { ..drifting, plan: [[:forward; 4]] })
  expect loom.next_step == 0 and loom.unwinding.size == 3
}

test "only the newest rows are kept, but every turn is counted" {
  loom = woven(drifting, 99)
  expect loom.belt.size == rows_kept and loom.belt[0].number == 60
  expect loom.tallies[0].forward == 51 and loom.tallies[0].back == 48
}
