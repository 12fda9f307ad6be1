// The whole of what a design plays, from untwisted cards until they're untwisted again.
import ./chord
import ./design { Design }
import ./loom { Loom, Row }
import ./passage

// `planned` is whole passes of the plan. `unwinding` is empty if the plan undoes its own twist.
// `straight_clashes` is how many chords would clash if the cards were just turned straight back.
pub data Piece { planned: List<Row>, unwinding: List<Row>, straight_clashes: Int }

pub fn Piece.new(design: Design) -> Piece {
  // The unwinding, as it's woven, clashes no more often than turning straight back would.
  claim count_clashes(result.unwinding) <= result.straight_clashes

  var loom = Loom(design), planned = List<Row>(), unwinding = List<Row>()

  // Every pass adds the same twist, so either the first adds none, or the limit is reached.
  loop {
    for step in 0..design.plan.size {
      invariant loom.design == design and loom.next_step == step % design.plan.size
      invariant step == design.plan.size or loom.unwinding.is_empty()
      invariant loom.clashes_ahead() <= loom.clashes_straight_back()

      planned.push(loom.weave())
    }

    if not loom.is_twisted() or not loom.unwinding.is_empty() { break }
  }

  twists = loom.twists()
  straight_clashes = passage.count_clashes(passage.straight_back(twists), design.cards, twists)
  while not loom.unwinding.is_empty() {
    invariant count_clashes(unwinding) + loom.clashes_ahead() <= straight_clashes

    unwinding.push(loom.weave())
  }

  Piece { planned, unwinding, straight_clashes }
}

pub fn count_clashes(rows: [Row]) -> Int { rows.count(row => chord.clashes(row.yarns())) }
