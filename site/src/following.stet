// Scrolls the strip to keep its mark in sight, unless the player has scrolled the mark away.
import ./sideways { Scroller, Sideways }

const box = Scroller { id: "strip" }

// The id of the row that has the mark, or had it last. It's none only as the page opens.
var marked: HtmlName? = none

// Only the player's own scrolling sets this, since a change of screen can hide the mark too.
var is_scrolled_away = false

// Where the strip was last seen or put. The page's own scrolling is told from the player's by this.
var position = 0.0

// The box that the strip is in. `mark_id` is the id of the marked row among its children.
pub view Following(mark_id: HtmlName?, children: view()) {
  task follow_mark {
    restart on mark_id

    row = mark_id else return
    if @marked is none {
      // The page opens on the start of the piece, wherever its mark is.
      @marked = row
    } else {
      await next_draw()
      follow_to(row)
    }
  }

  <Sideways id={box.id} on.scroll={note_scrolling()}>children()</Sideways>
}

// The strip scrolls only here, as the mark moves. If it was scrolled away it stays put, until the
// mark is in sight again, either on the row that it leaves or on this one.
fn follow_to(row: HtmlName) {
  note_scrolling()
  @is_scrolled_away = @is_scrolled_away and is_mark_out_of_sight() and box.hides(row)
  @marked = row
  if @is_scrolled_away { return }
  box.bring_in_sight(row)
  @position = box.position()
}

// Follows the mark again, wherever the strip has been scrolled to.
pub fn resume() {
  note_scrolling()
  @is_scrolled_away = false
}

// The browser reports a scroll a frame late, so whatever depends on one calls this first.
fn note_scrolling() {
  was = replace(edit @position, box.position())

  // A wider window or a shorter piece pulls the strip back to its new end, as no player can.
  is_pulled_back = @position < was and box.is_at_end()
  if @position != was and not is_pulled_back { @is_scrolled_away = is_mark_out_of_sight() }
}

fn is_mark_out_of_sight() -> Bool { @marked is some(row) and box.hides(row) }
