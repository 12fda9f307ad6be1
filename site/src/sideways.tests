import test_tabs { BrowserTab, css }
import ./driving { narrow_window, open_on, phone }

with test_tabs

// Whether the box shows its left arrow, and its right one. Each is covered unless it's over the
// content.
fn arrows(tab: BrowserTab, box: Str) -> List<Bool> {
  content = tab.bounding_box(css("{box} > .content"))
  ["left", "right"].map(side => {
    arrow = tab.bounding_box(css("{box} > .{side}"))
    content.x < arrow.x + arrow.width / 2.0 < content.x + content.width
  })
}

const boxes = ["#strip-box", "#threading-box", "#plan-box"]

test "on a phone, each grid and the strip has an arrow at every edge that has more beyond it" {
  set_time_limit(120s)
  tab = open_on(each(phone, narrow_window), "/")
  for box in boxes {
    expect arrows(tab, box) == [false, true]
    tab.scroll_by(css(box), 30.0, 0.0)
    expect arrows(tab, box) == [true, true]
    tab.scroll_by(css(box), 2000.0, 0.0)
    expect arrows(tab, box) == [true, false]
  }

  tab.resize(1280, 800)
  for box in boxes { expect arrows(tab, box) == [false, false] }
}

test "a press on an arrow scrolls, and doesn't reach the square that's under it" {
  set_time_limit(120s)
  tab = open_on(each(phone, narrow_window), "/")
  tab.tap(css("#plan-box > .right button"))
  expect arrows(tab, "#plan-box") == [true, false]
  tab.tap(css("#plan-box > .left button"))
  expect arrows(tab, "#plan-box") == [false, true] and tab.is_disabled("Undo")
}
