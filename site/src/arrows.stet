// The arrow keys, for each control that's one stop for the Tab key and has many places inside it.
import widgets/list_keys { Axis }

// The belt plays the row that a key leads to, and the rest move the focus there. Their other
// differences are in this table. A key goes along the first of the `axes` that has a use for it,
// which decides Home and End. Any other is left to the browser, so Down scrolls past a lone row.
pub table Control | axes: List<Axis> | acts_with_alt_or_meta: Bool {
  chart           | [:row, :column]  | true
  turn_buttons    | [:column, :row]  | false
  strip           | [:row]           | false
  belt            | [:row]           | false
}

pub fn Control.ignores(self, event: KeyEvent) -> Bool {
  (event.alt or event.meta) and not @acts_with_alt_or_meta
}

// Both count from 0.
pub data Cell { row: Int = 0, column: Int = 0 }

pub data Grid { control: Control, rows: Int = 1, columns: Int }

// Tab comes back to the cell that last had the focus, or to the nearest if the grid has shrunk.
pub fn Grid.tab_stop(self, visited: Cell) -> Cell {
  Cell { row: min(visited.row, @rows - 1), column: min(visited.column, @columns - 1) }
}

// The cell that a key leads to, or none if it isn't one of this control's. It stops at the edges.
// From no cell, a move forward leads to the first and a move back to the last.
pub fn Grid.cell_after(self, event: KeyEvent, from: Cell?) -> Cell? {
  if @control.ignores(event) { return none }
  for axis in @control.axes {
    move = list_keys.move_for(event.key, axis) else continue
    var to = from else Cell {}
    if axis == :column {
      to.row = try list_keys.item_after(move, from?.row, @rows, :stop, _ => true)
    } else {
      to.column = try list_keys.item_after(move, from?.column, @columns, :stop, _ => true)
    }

    return to
  }

  none
}

// `id_of` gives the id of a cell's button.
pub fn Grid.move_focus(self, event: KeyEvent, from: Cell, id_of: fn(Cell) -> HtmlName) {
  to = @cell_after(event, from) else return
  event.prevent_default()
  Window.focus(id_of(to))
}
