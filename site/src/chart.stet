// A grid of small buttons. It's one stop for the Tab key, and the arrows move about inside it.
import ./arrows { Cell, Grid }
import ./sideways { Sideways }

// `before` and `after` are drawn at the two ends of each row.
pub view Chart(
  id: Literal,
  label: Str,
  rows: Size,
  columns: Size,
  before: view(Int),
  cell: view(Int, Int),
  after: view(Int),
  on.pick: Cell,
) {
  live grid = Grid { control: :chart, rows, columns }
  var visited = Cell {}
  live tab_stop = @grid.tab_stop(@visited)

  fn id_of(square: Cell) -> HtmlName { "{id}-{square.row}-{square.column}" }

  // Each square hears its own keys, since `before` may hold a menu that has a use for the arrows.
  <Sideways id={id}>
    <div class="chart" id={id} role="group" aria-label={label} style.--columns={columns}>
      <span></span>
      for column in 0..columns { <small aria-hidden="true">"{column + 1}"</small> }
      <span></span>
      for row in 0..rows {
        <div class="before">before(row)</div>
        for column in 0..columns {
          here = Cell { row, column }
          <button
            class="plain"
            id={id_of(here)}
            tabindex={if here == @tab_stop { 0 } else { -1 }}
            on.focus={@visited = here}
            on.keydown={@grid.move_focus(event, @tab_stop, id_of)}
            on.click={on.pick(here)}
          >
            cell(row, column)
          </button>
        }
        <div class="after">after(row)</div>
      }
    </div>
  </Sideways>
}
