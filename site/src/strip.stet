// Shows the whole piece as a strip, so that the effect of a change is seen before it's woven.
import icons { Icon }
import ./arrows { Cell, Grid }
import ./cloth { Stitches, lane_width, row_length }
import ./design { Design, letter }
import ./following { Following }
import ./loom { Row }
import ./piece { Piece, count_clashes }

// `mark` is the number of the row that was last woven, and `on.choose` is given a row's number.
pub view Strip(design: Design, mark: Int?, on.choose: Int) {
  live piece = Piece(design)

  // For the arrow keys it's a lone row of cells, and the piece's first row is in column 0.
  live grid = Grid { control: :strip, columns: @piece.rows.size }
  var visited = Cell {}
  live tab_stop = @grid.tab_stop(@visited)

  fn choose(number: Int) {
    following.resume()
    on.choose(number)
  }

  <section class="piece" aria-label="The whole piece">
    <Following mark_id={mark.map(row_id)}>
      <div
        class="strip"
        role="group"
        aria-label="The belt that this design weaves"
        on.keydown={@grid.move_focus(event, @tab_stop, cell => row_id(cell.column + 1))}
      >
        for at, rows in @piece.stretches() key at {
          <div class="stretch {if rows[0].unwinds() { "unwinding" } else { "planned" }}">
            <div class="rows">
              for row in rows {
                <StripRow
                  row={row}
                  aria-current={row.number == mark}
                  tabindex={if row.number == @tab_stop.column + 1 { 0 } else { -1 }}
                  on.focus={@visited = Cell { column: row.number - 1 }}
                  on.click={choose(row.number)}
                />
              }
            </div>
            <Caption first={rows[0]}/>
          </div>
        }
      </div>
    </Following>
    <div class="totals">
      <p class="planned"><strong>"Your plan"</strong>" {describe_plan(@piece)}"</p>
      <UnwindingTotals piece={@piece}/>
      <small class="muted">"Press any row to play from there."</small>
    </div>
  </section>
}

fn row_id(number: Int) -> HtmlName { "strip-{number}" }

view StripRow(row: Row, ...button) {
  live half_width = row.stitches.size * lane_width / 2
  live part = if row.place is some(place) { "section {letter(place.section)}" } else { "unwinding" }

  <button
    class="plain woven"
    id={row_id(row.number)}
    aria-label="Play from row {row.number}, {@part}"
    ...
  >
    <svg viewBox="{-row_length / 2} {-@half_width - 24} {row_length} {2 * @half_width + 36}">
      <Stitches row={row}/>
    </svg>
  </button>
}

view Caption(first: Row) {
  <div class="caption">
    if first.place is some(place) {
      <span>{letter(place.section)}</span>
    } else {
      <span role="img" aria-label="Unwinding"><Icon name={icons.rotate_ccw}/></span>
    }
  </div>
}

view UnwindingTotals(piece: Piece) {
  live count = piece.stretches().count(rows => rows[0].unwinds())

  <p class="unwinding">
    if @count == 0 {
      <strong>"The unwinding"</strong>" isn't needed, since this plan undoes its own twist."
    } else if @count == 1 {
      <strong>"The unwinding"</strong>" takes {describe_unwinding(piece)}"
    } else {
      <strong>"The {@count} unwindings"</strong>" take {describe_unwinding(piece)}"
    }
  </p>
}

fn describe_plan(piece: Piece) -> Text {
  passes = piece.rows.count(row => row.place?.step == 0).with_noun("pass", "passes")
  "makes {passes}: {describe_rows(piece.planned())}."
}

fn describe_unwinding(piece: Piece) -> Text {
  rows = piece.unwinding()
  summary = "{describe_rows(rows)}."
  if piece.straight_clashes == count_clashes(rows) { return summary }
  "{summary} Turning straight back would have {piece.straight_clashes}."
}

fn describe_rows(rows: [Row]) -> Text {
  clashes = count_clashes(rows)
  verdict = if clashes == 0 { "no clashes" } else { clashes.with_noun("clash", "clashes") }
  "{rows.size.with_noun("row", "rows")}, with {verdict}"
}
