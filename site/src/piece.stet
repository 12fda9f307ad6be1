// The whole of what a design plays, from untwisted cards until they're untwisted again.
import ./chord
import ./design { Design }
import ./loom { Loom, Row, after_rows }
import ./passage

// `rows` runs until the order has ended and no twist is left.
// `straight_clashes` is how many chords would clash if each unwinding just turned straight back.
pub data Piece { rows: List<Row>, straight_clashes: Int }

pub fn Piece.new(design: Design) -> Piece {
  // Its rows are the ones that a new belt would get, up to the first time that it would begin
  // again.
  claim every at, row in result.rows { after_rows(design, at + 1).belt.last() == row }
  claim result.rows.size > 0 and after_rows(design, result.rows.size).is_at_beginning()
  claim every rows in 1..result.rows.size { not after_rows(design, rows).is_at_beginning() }

  // The unwindings, as they're woven, clash no more often than turning straight back would.
  claim count_clashes(result.unwinding()) <= result.straight_clashes

  var loom = Loom(design), rows = List<Row>(), straight_clashes = 0

  // A longer order always ends untwisted. A lone entry adds the same twist in every pass, so either
  // the first adds none, or the limit is reached.
  loop {
    invariant identical(loom, after_rows(design, rows.size))
    invariant every at, shown in rows { after_rows(design, at + 1).belt.last() == shown }
    invariant every count in 1..=rows.size { not after_rows(design, count).is_at_beginning() }
    invariant count_clashes(rows.filter(row => row.unwinds())) + loom.clashes_ahead()
      <= straight_clashes

    row = loom.weave()
    if not row.unwinds() and not loom.unwinding.is_empty() {
      twists = loom.twists()
      straight_clashes += passage.count_clashes(passage.straight_back(twists), design.cards, twists)
    }

    rows.push(row)
    if loom.is_at_beginning() { return Piece { rows, straight_clashes } }
  }
}

pub fn Piece.planned(self) -> List<Row> { @rows.filter(row => not row.unwinds()) }

pub fn Piece.unwinding(self) -> List<Row> { @rows.filter(row => row.unwinds()) }

// The rows of each pass and of each unwinding, in turn.
pub fn Piece.stretches(self) -> List<List<Row>> {
  var stretches = List<List<Row>>()
  for at, row in @rows {
    is_first = if row.place is some(place) { place.step == 0 } else { not @rows[at - 1].unwinds() }
    if is_first { stretches.push([]) }
    stretches[stretches.size - 1].push(row)
  }

  stretches
}

pub fn count_clashes(rows: [Row]) -> Int { rows.count(row => chord.clashes(row.yarns())) }
