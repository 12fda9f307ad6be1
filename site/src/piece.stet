// The whole of what a design plays, from untwisted cards until they're untwisted again.
import ./chord
import ./design { Design }
import ./loom { Loom, Row }
import ./passage

// `planned` is whole passes of the plan. `unwinding` is empty if the plan undoes its own twist.
// `straight_clashes` is how many chords would clash if the cards were just turned straight back.
pub data Piece { planned: List<Row>, unwinding: List<Row>, straight_clashes: Int }

pub fn Piece.new(design: Design) -> Piece {
  var loom = Loom(design), planned = List<Row>(), unwinding = List<Row>()

  // Every pass adds the same twist, so either the first adds none, or the limit is reached.
  loop {
    for _ in design.plan { planned.push(loom.weave()) }
    if not loom.is_twisted() or not loom.unwinding.is_empty() { break }
  }

  twists = loom.twists()
  straight_clashes = passage.count_clashes(passage.straight_back(twists), design.cards, twists)
  while not loom.unwinding.is_empty() { unwinding.push(loom.weave()) }
  Piece { planned, unwinding, straight_clashes }
}

pub fn count_clashes(rows: [Row]) -> Int { rows.count(row => chord.clashes(row.yarns())) }
