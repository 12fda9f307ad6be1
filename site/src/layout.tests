// The tests of sizes: the page fits a screen of any size, and can be read and touched there.
import test_tabs { BrowserTab, css, open_tab }
import ./driving { Screen, desktop, narrow_window, open_on, open_on_phone, phone }
import ./reading { Listener, tallies }
import ./samples { full_order_link, like_cards, long_link, resting_link }
import ./sideways { arrow_width }
import ./speaker { Speaker }

with test_tabs, Speaker = Listener {}

// Sixteen cards, which weave these four yarns in every row.
fn one_chord_link(yarns: [Str]) -> Text {
  cards = List.filled_by(16, at => "{yarns[at % 4].repeat(4)}s1").join("-")
  "/#{cards}.f-f-f-f.8.80.roll"
}

// Each of its rows has one of the widest names, Gadd9.
const widest = one_chord_link(["g3", "b3", "d4", "a4"])

// The texts are in type of 11 pixels or more, going by a line that's 1.2 times its type's size.
// Each is wholly inside the frame, and clear of the others.
fn expect_easy_to_read(tab: BrowserTab, texts: Str, frame: Str, may_run_off_left: Bool = false) {
  (boxes, outer) = (tab.bounding_boxes(css(texts)), tab.bounding_box(css(frame)))
  for at, box in boxes {
    expect box.height >= 11.0 * 1.2
    expect may_run_off_left or outer.x <= box.x
    expect box.x + box.width <= outer.x + outer.width
    expect outer.y <= box.y and box.y + box.height <= outer.y + outer.height
    expect not boxes[..at].any(other => other.overlaps(box))
  }
}

fn expect_counts_readable(tab: BrowserTab) {
  expect_easy_to_read(tab, ".warp :is(.heading, .tally, .twist)", ".warp")
}

fn expect_readable(tab: BrowserTab) {
  expect_counts_readable(tab)
  expect_easy_to_read(tab, ".belt .woven:nth-last-child(-n + 9) text", ".belt")

  // Older rows leave by the belt's left-hand end.
  expect_easy_to_read(tab, ".belt text", ".belt", may_run_off_left: true)
  expect not tab.overflows_horizontally(css("html"))
}

fn expect_easy_to_touch(tab: BrowserTab) {
  expect tab.bounding_boxes(css(".lane button")).all(box => min(box.width, box.height) >= 24.0)
}

// The page as a whole

test "the page fits a phone, even with the most cards" {
  set_time_limit(120s)
  tab = open_on(each(phone, narrow_window), "/")
  tab.click("More cards")
  expect not tab.overflows_horizontally(css("html"))
}

test "four sections and eight entries fit a phone" {
  set_time_limit(120s)
  tab = open_tab(full_order_link)
  tab.resize(320, 740)
  expect not tab.overflows_horizontally(css("html"))
}

test "the counts and the chord names can be read in a narrow desktop window" {
  set_time_limit(120s)
  tab = open_on(desktop, each("/", widest))
  for width in [480, 640, 800, 960, 1100, 1280] {
    tab.resize(width, 900)
    expect_readable(tab)
  }
}

test "a tablet on its side has counts that can be read, and buttons that can be touched" {
  set_time_limit(120s)
  tab = open_on(Screen { width: 1024, height: 768, is_touch: true }, each("/", widest))
  expect_easy_to_touch(tab)
  expect_readable(tab)
}

test "at 960 by 900, the newest row, every card and Weave are on the screen together" {
  set_time_limit(120s)
  tab = open_on(Screen { width: 960, height: 900, is_touch: each(false, true) }, each("/", widest))
  for box in tab.bounding_boxes(css(".belt .newest, .face, .lane, .controls .primary")) {
    expect box.y >= 0.0 and box.y + box.height <= 900.0
  }
}

test "at every width the loom can be read, and touched on a touch screen" {
  set_time_limit(240s)
  is_touch = each(false, true)
  tab = open_on(Screen { ..desktop, is_touch }, each("/", widest))

  // A layout is likeliest to fail just before or after it changes, which it does at a round width.
  for round in [361, 416, 480, 560, 640, 704, 768, 864, 960, 1024, 1152, 1280, 1920] {
    for width in [round - 1, round] {
      tab.resize(width, 900)
      expect_readable(tab)
      if is_touch { expect_easy_to_touch(tab) }
      (belt, warp) = (tab.bounding_box(css(".belt")), tab.bounding_box(css(".warp")))
      if width >= 1280 { expect belt.y == warp.y and belt.x + belt.width <= warp.x }
    }
  }
}

test "a window that's too narrow has the cards under the belt, and Weave above it" {
  set_time_limit(120s)
  (is_touch, wide_enough) = each((false, 768), (true, 960))
  tab = open_on(Screen { ..desktop, is_touch }, "/")
  for width in [wide_enough - 1, wide_enough] {
    tab.resize(width, 900)
    (belt, warp) = (tab.bounding_box(css(".belt")), tab.bounding_box(css(".warp")))
    weave = tab.bounding_box("Weave")
    if width < wide_enough {
      expect warp.y >= belt.y + belt.height and weave.y + weave.height <= belt.y
    } else {
      expect warp.y == belt.y and warp.x >= belt.x + belt.width and weave.y >= belt.y + belt.height
    }
  }
}

// The belt

fn is_within_belt(tab: BrowserTab, part: Str) -> Bool {
  (frame, box) = (tab.bounding_box(css(".belt")), tab.bounding_box(css(".belt {part}")))
  frame.y <= box.y and box.y + box.height <= frame.y + frame.height
}

test "a window of 600 pixels shows the newest chord's name" {
  set_time_limit(120s)
  tab = open_tab("/")
  tab.resize(600, 900)
  expect is_within_belt(tab, ".newest text")
}

test "the widest belt's rows are shown whole, with all their marks, in a window of any width" {
  set_time_limit(120s)
  cards = "b3b3b3b3s1-d4d4d4d4s1" + "-f4f4f4f4z1".repeat(14)
  tab = open_tab("/#{cards}.f-f-f-f.8.80.roll")
  tab.press_in(css(".belt"), "end")
  expect tab.count(css(".belt .newest :is(.chosen, .clash, .unwinds, text)")) == 4
  var cut_off_at = List<Int>()
  for width in 319..1400 by 40 {
    tab.resize(width, 900)
    rows = [".newest", ".woven:nth-last-child(2)"]
    if not rows.all(row => is_within_belt(tab, row)) { cut_off_at.push(width) }
  }

  expect cut_off_at == []
}

test "on a phone, the widest names under the widest belt are easy to read" {
  set_time_limit(120s)
  (yarns, name) = each(
    (["g3", "b3", "d4", "a4"], "Gadd9"),
    (["c3", "e3", "g3", "b3"], "Cmaj7"),
    (["g3", "c4", "d4", "f4"], "G7sus"),
  )
  tab = open_on_phone(one_chord_link(yarns))
  expect tab.texts(css(".belt text")) == List<Text>.filled(16, name)
  expect_easy_to_read(tab, ".belt text", ".belt")
}

test "on a phone, the first pattern's names are easy to read, raised digits and all" {
  set_time_limit(120s)
  tab = open_on_phone("/")
  tab.click("More cards")
  expect tab.texts(css(".belt text")).has("G⁵")
  expect_easy_to_read(tab, ".belt text", ".belt")
}

// The cards

test "on a phone, sixteen cards' counts are easy to read, even in the hundreds" {
  set_time_limit(120s)
  plan = List<Text>.filled(4, "fb".repeat(7) + "f").join("-")
  tab = open_on_phone("/#{like_cards(16)}.{plan}.24.80.roll")
  tab.click(css("#strip-360"))
  expect tallies(tab) == List.filled(16, "192 − 168 =")
  expect_counts_readable(tab)
  expect not tab.overflows_horizontally(css(".warp"))
}

test "each card's counts are level with it, in a window of any width" {
  set_time_limit(120s)
  tab = open_tab("/#{like_cards(each(1, 16))}.f-f-f-f.24.80.roll")
  for width in [320, 360, 639, 640, 900, 1400] {
    tab.resize(width, 900)
    counts = tab.bounding_boxes(css(".twist"))
    for at, face in tab.bounding_boxes(css(".face rect")) {
      expect (face.y + face.height / 2.0 - counts[at].y - counts[at].height / 2.0).abs() < 1.0
    }
  }
}

test "sixteen cards' buttons are easy to touch on a phone, upright or on its side" {
  set_time_limit(120s)
  tab = open_on_phone(resting_link)
  for (width, height) in [(360, 740), (740, 360)] {
    tab.resize(width, height)
    expect_easy_to_touch(tab)
    expect not tab.overflows_horizontally(css(".warp"))
  }
}

// The strip

test "a stitch is the same size in a tiny piece, a long one and a wide one" {
  set_time_limit(120s)
  tab = open_tab(each("/#c3e4g4a5s1.f-f-f-f.1.80.roll", long_link, "/"))
  for width in [360, 1280] {
    tab.resize(width, 800)
    stitch = tab.bounding_box(css("#strip-1 .stitches path:first-child"))
    expect 26.0 < stitch.width < 30.0
    expect not tab.overflows_horizontally(css("html"))
  }
}

test "on a phone, each row of the strip is wide enough to touch" {
  set_time_limit(120s)
  tab = open_on_phone(long_link)
  expect tab.bounding_boxes(css(".strip .woven")).all(box => box.width >= 24.0)
}

test "the strip's arrows are as wide as its following takes them to be" {
  set_time_limit(120s)
  arrows = open_on_phone("/").bounding_boxes(css("#strip-box > .more"))
  expect arrows.map(arrow => arrow.width) == [arrow_width, arrow_width]
}
