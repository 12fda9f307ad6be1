// Shows the whole piece at once, so that the effect of a change is seen before it's woven.
import ./cloth { Stitches, lane_width, row_length }
import ./design { Design }
import ./loom { Row }
import ./piece { Piece, count_clashes }

// A long piece is cut short here. Any plan's colors repeat after four passes, so none are missed.
const most_planned_rows = 64

pub view Score(design: Design) {
  live piece = Piece(design)
  live planned = @piece.planned()[..min(@piece.planned().size, most_planned_rows)].list()
  live length = (@planned.size + @piece.unwinding().size + 3) * row_length
  live half_width = design.cards.size * lane_width / 2

  <section class="score" aria-label="The whole piece">
    <svg
      viewBox="{-row_length} {-@half_width - 24} {@length} {2 * @half_width + 48}"
      role="img"
      aria-label="The belt that this design weaves"
    >
      <g class="planned"><Stretch rows={@planned} half_width={@half_width}/></g>
      <g class="unwinding" transform="translate({(@planned.size + 2) * row_length} 0)">
        <Stretch rows={@piece.unwinding()} half_width={@half_width}/>
      </g>
    </svg>
    <p class="planned"><strong>"Your plan"</strong>" {describe_plan(@piece)}"</p>
    <p class="unwinding"><strong>"The unwinding"</strong>" {describe_unwinding(@piece)}"</p>
  </section>
}

view Stretch(rows: [Row], half_width: Int) {
  for at, row in rows key at {
    <g class="woven" transform="translate({at * row_length} 0)"><Stitches row={row}/></g>
  }
  <rect x={-row_length / 2} y={half_width + 14} width={rows.size * row_length} height="6" rx="3"/>
}

fn describe_plan(piece: Piece) -> Text {
  passes = piece.rows.count(row => row.place?.step == 0).with_noun("pass", "passes")
  cut = if piece.planned().size > most_planned_rows {
    " The first {most_planned_rows} are shown."
  } else {
    ""
  }

  "makes {passes}: {describe_rows(piece.planned())}.{cut}"
}

fn describe_unwinding(piece: Piece) -> Text {
  if piece.unwinding().is_empty() { return "isn't needed, since this plan undoes its own twist." }
  summary = "takes {describe_rows(piece.unwinding())}."
  if piece.straight_clashes == count_clashes(piece.unwinding()) { return summary }
  "{summary} Turning straight back would have {piece.straight_clashes}."
}

fn describe_rows(rows: [Row]) -> Text {
  clashes = count_clashes(rows)
  verdict = if clashes == 0 { "no clashes" } else { clashes.with_noun("clash", "clashes") }
  "{rows.size.with_noun("row", "rows")}, with {verdict}"
}
