// Shows the whole piece as a strip, so that the effect of a change is seen before it's woven.
import icons { Icon }
import ./cloth { Stitches, lane_width, row_length }
import ./design { Design, letter }
import ./loom { Row }
import ./piece { Piece, count_clashes }

// `mark` is the number of the row that was last woven.
pub view Score(design: Design, mark: Int?) {
  live piece = Piece(design)

  <section class="score" aria-label="The whole piece">
    <div class="scroller">
      <div class="strip" role="group" aria-label="The belt that this design weaves">
        for at, rows in @piece.stretches() key at {
          <div class="stretch {if rows[0].unwinds() { "unwinding" } else { "planned" }}">
            <div class="rows">
              for row in rows { <StripRow row={row} is_marked={row.number == mark}/> }
            </div>
            <Caption first={rows[0]}/>
          </div>
        }
      </div>
    </div>
    <p class="planned"><strong>"Your plan"</strong>" {describe_plan(@piece)}"</p>
    <UnwindingTotals piece={@piece}/>
  </section>
}

view StripRow(row: Row, is_marked: Bool) {
  live half_width = row.stitches.size * lane_width / 2

  <div class="woven" id="strip-{row.number}" aria-current={is_marked}>
    <svg viewBox="{-row_length / 2} {-@half_width - 24} {row_length} {2 * @half_width + 36}">
      <Stitches row={row}/>
    </svg>
  </div>
}

view Caption(first: Row) {
  <div class="caption">
    if first.place is some(place) {
      {letter(place.section)}
    } else {
      <span role="img" aria-label="Unwinding"><Icon name={icons.rotate_ccw}/></span>
    }
  </div>
}

view UnwindingTotals(piece: Piece) {
  live count = piece.stretches().count(rows => rows[0].unwinds())

  <p class="unwinding">
    if @count == 0 {
      <strong>"The unwinding"</strong>" isn't needed, since this plan undoes its own twist."
    } else if @count == 1 {
      <strong>"The unwinding"</strong>" takes {describe_unwinding(piece)}"
    } else {
      <strong>"The {@count} unwindings"</strong>" take {describe_unwinding(piece)}"
    }
  </p>
}

fn describe_plan(piece: Piece) -> Text {
  passes = piece.rows.count(row => row.place?.step == 0).with_noun("pass", "passes")
  "makes {passes}: {describe_rows(piece.planned())}."
}

fn describe_unwinding(piece: Piece) -> Text {
  rows = piece.unwinding()
  summary = "{describe_rows(rows)}."
  if piece.straight_clashes == count_clashes(rows) { return summary }
  "{summary} Turning straight back would have {piece.straight_clashes}."
}

fn describe_rows(rows: [Row]) -> Text {
  clashes = count_clashes(rows)
  verdict = if clashes == 0 { "no clashes" } else { clashes.with_noun("clash", "clashes") }
  "{rows.size.with_noun("row", "rows")}, with {verdict}"
}
