// Keeps a button under the pointer when its press changes the height of something above it, such as
// the strip. A browser keeps only the top of the screen still by itself.
import browser

// `y` is how far down the screen the button's middle was, before its handler ran.
data Press { button: Element, y: F64 }

var pressed: Press? = none

// This covers every button inside `area`.
pub fn hold_buttons_in(area: HTMLElement) {
  area.on_click(event => @pressed = press_of(event), capture: true)
  area.on_click(_ => put_back())
}

fn press_of(event: browser.PointerEvent) -> Press? {
  button = try (try event.target?.as<Element>()).closest("button")
  Press { button, y: try y_of(button) }
}

action put_back() {
  overlap if running

  press = @pressed else return
  await next_draw()
  y = y_of(press.button) else return
  if y != press.y { window.scroll_by(top: y - press.y, behavior: :instant) }
}

// It's none for a button that has gone, as a menu's item does once it's picked.
fn y_of(button: Element) -> F64? {
  box = button.get_bounding_client_rect()
  if box.height == 0.0 { none } else { box.y + box.height / 2.0 }
}
