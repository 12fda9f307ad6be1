// The loom can be read and touched on a screen of any size.
import test_tabs { BrowserTab, css }
import ./driving { Screen, desktop, open_on }
import ./reading { Listener, expect_easy_to_read }
import ./speaker { Speaker }

with test_tabs, Speaker = Listener {}

// Each row of its sixteen cards has one of the widest names, Gadd9.
const widest = "/#{List.filled_by(16, at => "{["g3", "b3", "d4", "a4"][at % 4].repeat(4)}s1").join("-")}.f-f-f-f.8.80.roll"

fn expect_readable(tab: BrowserTab) {
  expect_easy_to_read(tab, ".warp :is(.heading, .tally, .twist)", ".warp")
  expect_easy_to_read(tab, ".belt .woven:nth-last-child(-n + 9) text", ".belt")

  // Older rows leave by the belt's left-hand end.
  expect_easy_to_read(tab, ".belt text", ".belt", may_run_off_left: true)
  expect not tab.overflows_horizontally(css("html"))
}

fn expect_easy_to_touch(tab: BrowserTab) {
  expect tab.bounding_boxes(css(".lane button")).all(box => min(box.width, box.height) >= 24.0)
}

test "the counts and the chord names can be read in a narrow desktop window" {
  set_time_limit(120s)
  tab = open_on(desktop, each("/", widest))
  for width in [480, 640, 800, 960, 1100, 1280] {
    tab.resize(width, 900)
    expect_readable(tab)
  }
}

test "a tablet on its side has counts that can be read, and buttons that can be touched" {
  set_time_limit(120s)
  tab = open_on(Screen { width: 1024, height: 768, is_touch: true }, each("/", widest))
  expect_easy_to_touch(tab)
  expect_readable(tab)
}

test "at 960 by 900, the newest row, every card and Weave are on the screen together" {
  set_time_limit(120s)
  tab = open_on(Screen { width: 960, height: 900, is_touch: each(false, true) }, each("/", widest))
  for box in tab.bounding_boxes(css(".belt .newest, .face, .lane, .controls .primary")) {
    expect box.y >= 0.0 and box.y + box.height <= 900.0
  }
}

test "at every width the loom can be read, and touched on a touch screen" {
  set_time_limit(240s)
  is_touch = each(false, true)
  tab = open_on(Screen { ..desktop, is_touch }, each("/", widest))

  // A layout is likeliest to fail just before or after it changes, which it does at a round width.
  for round in [361, 416, 480, 560, 640, 704, 768, 864, 960, 1024, 1152, 1280, 1920] {
    for width in [round - 1, round] {
      tab.resize(width, 900)
      expect_readable(tab)
      if is_touch { expect_easy_to_touch(tab) }
      (belt, warp) = (tab.bounding_box(css(".belt")), tab.bounding_box(css(".warp")))
      if width >= 1280 { expect belt.y == warp.y and belt.x + belt.width <= warp.x }
    }
  }
}
