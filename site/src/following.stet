// Scrolls the strip to keep its mark in sight, unless the player has scrolled the mark away.
import browser
import page { Rect }

const arrow_width = 16.0

// The row that has the mark, or had it last.
var marked: Int? = none

// Only the player's own scrolling sets this, since a change of screen can hide the mark too.
var is_scrolled_away = false

// How far the strip was scrolled when that was last looked at.
var position = 0.0

fn strip_box() -> HTMLDivElement { document.element("div#strip-box") }

// The browser reports a scroll a frame late, so whatever depends on one calls this first.
pub fn note_scrolling() {
  box = strip_box()
  was = replace(edit @position, box.scroll_left)

  // A wider window or a shorter piece pulls the strip back to its new end, as no player can.
  is_pulled_back = F64(box.scroll_width - box.client_width - 1) <= @position < was
  if @position != was and not is_pulled_back { @is_scrolled_away = is_mark_out_of_sight() }
}

pub fn resume() {
  note_scrolling()
  @is_scrolled_away = false
}

// A mark that has come back into sight, where it was or where it goes, is followed again.
pub fn note_mark(number: Int) {
  note_scrolling()
  was_out_of_sight = is_mark_out_of_sight()
  @marked = number
  @is_scrolled_away = @is_scrolled_away and was_out_of_sight and is_mark_out_of_sight()
}

pub fn keep_up() {
  (box, row) = box_and_mark() else return
  if @is_scrolled_away or hidden_width(box, row) <= 0.0 { return }
  strip_box().scroll_by(row.x - box.x - 2.0 * arrow_width, 0)
  @position = strip_box().scroll_left
}

fn is_mark_out_of_sight() -> Bool {
  (box, row) = box_and_mark() else return false
  hidden_width(box, row) >= row.width
}

fn box_and_mark() -> (Rect, Rect)? {
  (try page.rect("#strip-box"), try page.rect("#strip-{try @marked}"))
}

// How far the row reaches under one of the arrows, or beyond it.
fn hidden_width(box: Rect, row: Rect) -> F64 {
  max(box.x - row.x, row.x + row.width - box.x - box.width) + arrow_width
}
