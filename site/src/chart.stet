// A grid of small buttons. It's one stop for the Tab key, and the arrows move about inside it.
import widgets/list_keys
import ./sideways { Sideways }

pub data Cell { row: Int, column: Int }

// `before` and `after` are drawn at the two ends of each row.
pub view Chart(
  id: Literal,
  label: Str,
  rows: Size,
  columns: Size,
  before: view(Int),
  cell: view(Int, Int),
  after: view(Int),
  on.pick: Cell,
) {
  var visited = Cell { row: 0, column: 0 }
  live current = Cell { ..@visited, column: min(@visited.column, columns - 1) }

  fn move_focus(event: KeyEvent) {
    var to = copy @current
    if list_keys.move_for(event.key, :row) is some(move) {
      to.column = list_keys.item_after(move, to.column, columns, :stop, _ => true) else return
    } else if list_keys.move_for(event.key, :column) is some(move) {
      to.row = list_keys.item_after(move, to.row, rows, :stop, _ => true) else return
    } else {
      return
    }

    event.prevent_default()
    Window.focus("{id}-{to.row}-{to.column}")
  }

  <Sideways id={id}>
    <div class="chart" id={id} role="group" aria-label={label} style.--columns={columns}>
      <span></span>
      for column in 0..columns { <small aria-hidden="true">"{column + 1}"</small> }
      <span></span>
      for row in 0..rows {
        <div class="before">before(row)</div>
        for column in 0..columns {
          here = Cell { row, column }
          <button
            class="plain"
            id="{id}-{row}-{column}"
            tabindex={if here == @current { 0 } else { -1 }}
            on.focus={@visited = here}
            on.keydown={move_focus(event)}
            on.click={on.pick(here)}
          >
            cell(row, column)
          </button>
        }
        <div class="after">after(row)</div>
      }
    </div>
  </Sideways>
}
