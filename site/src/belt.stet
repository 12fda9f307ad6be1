// Draws the newest part of the belt, which grows at its right-hand end.
import browser
import ./arrows { Cell, Control, Grid }
import ./chord
import ./cloth { Stitches, lane_width, lane_y, row_length, stitch_reach }
import ./loom { Loom, Row }
import ./sizes { belt_length, drawing_height, drawing_top }

// How far the middle of the newest row is from the drawing's right-hand end.
const margin = 20

// A pointer that's let go further than this many pixels from where it went down has made a swipe.
const slack = 16.0

// The row that a pointer went down on, and where on the screen that was.
data Press { row: Row, x: F64, y: F64 }

pub view Belt(loom: Loom, on.replay: Row) {
  // The number of the row that the keys last went to.
  var chosen: Int? = none

  // A row is played by the click, since only then is it known not to be a swipe, and only then does
  // a browser allow the first sound. It's noted before that, since the belt may move in between.
  var pressed: Press? = none

  fn replay_by_click(event: PointerEvent) {
    press = @pressed.take() else return
    moved = max((event.client_x - press.x).abs(), (event.client_y - press.y).abs())
    if moved <= slack { on.replay(press.row) }
  }

  // The belt itself keeps the focus. Its arrows choose a row and play it, and there's none chosen
  // at first, or once that row has gone out of sight.
  fn replay_by_key(event: KeyEvent) {
    if Control.belt.ignores(event) { return }
    rows = loom.belt[max(loom.belt.size - rows_in_sight(), 0)..]
    grid = Grid { control: :belt, columns: rows.size }
    from = rows.find_where(row => row.number == @chosen).map(column => Cell { column })
    to = if event.key is "Enter" | " " { from } else { grid.cell_after(event, from) }
    row = rows[to?.column else return]
    event.prevent_default()
    @chosen = row.number
    on.replay(row)
  }

  <svg
    class="belt"
    viewBox="{-belt_length} {drawing_top} {belt_length} {drawing_height}"
    preserveAspectRatio="xMaxYMid slice"
    role="img"
    aria-label="A belt of {loom.rows_woven.with_noun("row", "rows")}"
    tabindex="0"
    on.keydown={replay_by_key(event)}
    on.blur={@chosen = none}
  >
    <g
      class="cloth"
      role="presentation"
      style.translate="{-loom.rows_woven * row_length - margin}px"
      on.click={replay_by_click(event)}
      on.pointercancel={@pressed = none}
    >
      <Fringe loom={loom}/>
      for row in loom.belt {
        <BeltRow
          row={row}
          is_newest={row.number == loom.rows_woven}
          is_chosen={row.number == @chosen}
          on.pointerdown={@pressed = Press { row, x: event.client_x, y: event.client_y }}
        />
      }
    </g>
  </svg>
}

// A narrow box cuts off the oldest rows. This counts those whose middles show.
fn rows_in_sight() -> Int {
  belt = document.element("svg.belt")
  to_screen = belt.get_screen_ctm() else panic("the belt has the focus, so it's drawn")
  (right_end, scale) = (to_screen.e, to_screen.a)
  shown = (right_end - belt.get_bounding_client_rect().x) / scale
  (shown.to_int_clamped(0, belt_length) - margin) / row_length + 1
}

// Before the first row, the loose threads are gathered into a knot on a ring.
view Fringe(loom: Loom) {
  <g class="fringe">
    <path class="cord" d="M{-belt_length} 0H-222"/>
    <circle class="ring" cx="-200" r="22"/>
    for at, card in loom.design.cards key at {
      for hole, yarn in card.threads key hole {
        y = lane_y(at, loom.design.cards.size) + 4 * hole - 6
        <path d="M-182 0C-110 {y / 10} -70 {y} 20 {y}" stroke={yarn.color}/>
      }
    }
    <rect class="knot" x="-186" y="-9" width="34" height="18" rx="7"/>
  </g>
}

view BeltRow(row: Row, is_newest: Bool, is_chosen: Bool, ...g) {
  live edge = row.stitches.size * lane_width / 2

  <g class="woven" class.newest={is_newest} transform="translate({row.number * row_length} 0)" ...>
    // This takes the presses on the row and its marks. It reaches to the stitches' tips, until the
    // next row's covers those.
    <rect
      class="target"
      x={-row_length / 2}
      y={-@edge - lane_width}
      width={row_length / 2 + stitch_reach}
      height={2 * (@edge + lane_width)}
    />
    <Stitches row={row} is_new={is_newest}/>
    if is_chosen { <path class="chosen" d="M-7 {-@edge - 36}h14l-7 12Z"/> }
    if row.unwinds() {
      <rect class="unwinds" x={-row_length / 2} y={@edge + 7} width={row_length + 1} height="3"/>
    }
    if chord.name(row.yarns()) is some(name) {
      // The names take turns on two lines, or three on a phone, since some are wider than a row.
      <g class="name" style.--line-of-two={row.number % 2} style.--line-of-three={row.number % 3}>
        <text y={@edge + 25}>{name}</text>
      </g>
    }
  </g>
}
