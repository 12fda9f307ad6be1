// A box that scrolls sideways, with an arrow at each edge that has more beyond it.
import browser
import icons { Icon }
import page { Rect }

// How many pixels a press on an arrow scrolls, which is less than a phone shows.
const stride = 240

// How many pixels an arrow covers. It must agree with --arrow-width in sideways.css.
pub const arrow_width = 16.0

// It reaches into the padding of the panel that it's in.
pub view Sideways(id: Literal, children: view(), ...div) {
  fn scroll_by(pixels: Int) { box_of(id).scroll_by(pixels, 0) }

  // The arrows are left out for the keyboard, since the box scrolls to wherever the focus goes.
  <div class="sideways" id="{id}-box" ...>
    <div class="more left" aria-hidden="true">
      <button class="plain" aria-label="Scroll left" tabindex="-1" on.click={scroll_by(-stride)}>
        <Icon name={icons.chevron_left}/>
      </button>
    </div>
    <div class="content">children()</div>
    <div class="more right" aria-hidden="true">
      <button class="plain" aria-label="Scroll right" tabindex="-1" on.click={scroll_by(stride)}>
        <Icon name={icons.chevron_right}/>
      </button>
    </div>
  </div>
}

// Measures and scrolls the Sideways that has this id. A part of its content is named by its own id.
pub data Scroller { id: Literal }

fn box_of(id: Literal) -> Element { document.element("div#{id}-box") }

// How many pixels it has been scrolled from its start.
pub fn Scroller.position(self) -> F64 { box_of(@id).scroll_left }

pub fn Scroller.is_at_end(self) -> Bool {
  box = box_of(@id)

  // The browser rounds both widths to whole pixels, so the true end can be one short of this.
  end = box.scroll_width - box.client_width
  box.scroll_left >= F64(end - 1)
}

// Whether none of the part shows between the arrows. It's false if there's no such part.
pub fn Scroller.hides(self, part_id: Str) -> Bool {
  (box, part) = @measure(part_id) else return false
  hidden_width(box, part) >= part.width
}

// If any of the part is hidden, puts it just clear of the left arrow.
pub fn Scroller.bring_in_sight(self, part_id: Str) {
  (box, part) = @measure(part_id) else return
  if hidden_width(box, part) > 0.0 { box_of(@id).scroll_by(part.x - box.x - 2.0 * arrow_width, 0) }
}

fn Scroller.measure(self, part_id: Str) -> (Rect, Rect)? {
  (try page.rect("#{@id}-box"), try page.rect("#{part_id}"))
}

// How far the part reaches under one of the arrows, or beyond it.
fn hidden_width(box: Rect, part: Rect) -> F64 {
  max(box.x - part.x, part.x + part.width - box.x - box.width) + arrow_width
}
