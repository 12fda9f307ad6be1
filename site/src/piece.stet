// The whole of what a design plays, from untwisted cards until they're untwisted again.
import ./chord
import ./design { Design }
import ./loom { Loom, Row }
import ./passage

// `rows` runs until the order has ended and no twist is left.
// `straight_clashes` is how many chords would clash if each unwinding just turned straight back.
pub data Piece { rows: List<Row>, straight_clashes: Int }

pub fn Piece.new(design: Design) -> Piece {
  // The unwindings, as they're woven, clash no more often than turning straight back would.
  claim count_clashes(result.unwinding()) <= result.straight_clashes

  var loom = Loom(design), rows = List<Row>(), straight_clashes = 0

  // A longer order always ends untwisted. A lone entry adds the same twist in every pass, so either
  // the first adds none, or the limit is reached.
  loop {
    row = loom.weave()
    if not row.unwinds() and not loom.unwinding.is_empty() {
      twists = loom.twists()
      straight_clashes += passage.count_clashes(passage.straight_back(twists), design.cards, twists)
    }

    rows.push(row)
    if loom.is_at_beginning() { return Piece { rows, straight_clashes } }
  }
}

pub fn Piece.planned(self) -> List<Row> { @rows.filter(row => not row.unwinds()) }

pub fn Piece.unwinding(self) -> List<Row> { @rows.filter(row => row.unwinds()) }

// The rows of each pass and of each unwinding, in turn.
pub fn Piece.stretches(self) -> List<List<Row>> {
  var stretches = List<List<Row>>()
  for at, row in @rows {
    is_first = if row.place is some(place) { place.step == 0 } else { not @rows[at - 1].unwinds() }
    if is_first { stretches.push([]) }
    stretches[stretches.size - 1].push(row)
  }

  stretches
}

pub fn count_clashes(rows: [Row]) -> Int { rows.count(row => chord.clashes(row.yarns())) }
