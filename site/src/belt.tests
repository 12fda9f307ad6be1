import random
import test_tabs { BrowserTab, css, open_tab, wait }
import ./driving { Pointer, desktop, open_at_row, open_on, open_on_phone, phone, press_at }
import ./reading { Listener, chords_heard, middle_of, newest_row, yarns_in }
import ./samples { long_link, two_cards_link }
import ./speaker { Speaker }
import ./yarn { Yarn }

with test_tabs, Speaker = Listener {}

test "a long belt shows its last forty rows in order, each in the color it was woven with" {
  set_time_limit(120s)
  tab = open_tab("/#c3g4a4a5s1.fb-ff-ff-ff.16.80.roll")
  tab.click(css("#threading-0-0"))
  for _ in 16..44 { tab.click("One row") }
  expect tab.count(css(".belt .woven")) == 40
  for number in 5..=44 {
    row = ".belt .woven:nth-last-child({45 - number})"
    first_hole = if number <= 16 { Yarn.c3 } else { Yarn.e4 }
    expect yarns_in(tab, row) == [if number % 2 == 0 { first_hole } else { Yarn.g4 }]
    expect tab.attribute(css(row), "transform") == "translate({number * 26} 0)"
  }
}

test "the keyboard can reach the belt, and play a row again" {
  tab = open_tab("/")
  tab.press_in("How it works", "tab")
  tab.press("left")
  expect chords_heard().last() == yarns_in(tab, ".belt .newest")
}

test "the keyboard plays each row that's in sight, just as a press does" {
  set_time_limit(120s)
  rows = each(1, 2, 44)
  tab = open_at_row("/#c3g4a4a5s1-d3e3f3g3z2.fff-frr-rrr-rrr.16.80.roll", rows)
  tab.press_in("How it works", "tab")

  // A belt_length of 700 has room for 27 rows of 26.
  in_sight = min(rows, 27)
  for _ in 0..in_sight { tab.press("left") }
  for back in 1..=in_sight { tab.click(css(".belt .woven:nth-last-child({back})")) }
  heard = Speaker.play.calls[rows..].map(call => call.args.plucks)
  expect heard.size == 2 * in_sight
  expect heard[..in_sight] == heard[in_sight..]
}

test "Home goes to the oldest row that's in sight, however much of the belt a window shows" {
  set_time_limit(120s)
  tab = open_tab(long_link)
  tab.click(css("#strip-60"))
  tab.press("w")
  wait(1s)
  for width in [360, 480, 768, 960, 1280] {
    tab.resize(width, 900)
    tab.press_in(css(".belt"), "home")
    (belt, mark) = (tab.bounding_box(css(".belt")), middle_of(tab, css(".belt .chosen")))
    expect belt.x <= mark.0 <= belt.x + 26.0
  }
}

test "the chosen row stays marked as the belt grows, and Enter plays it again" {
  tab = open_tab("/#c3g4a4a5s1.f-f-f-f.24.80.roll")
  tab.press_in(css(".belt"), "home")
  for key in ["right", "r", "enter"] { tab.press(key) }
  expect chords_heard().last() == [Yarn.a4].list()
  expect tab.count(css(".belt .woven:nth-last-child(16) .chosen")) == 1
  tab.press("tab")
  expect tab.count(css(".belt .chosen")) == 0
}

test "a tap plays its row as the finger lifts, and a swipe scrolls the page in silence" {
  set_time_limit(120s)
  tab = open_on_phone(two_cards_link())
  (page, (x, y)) = (tab.bounding_box(css("main")), middle_of(tab, css(".belt .newest .stitches")))

  // A browser keeps a page silent until a finger has been lifted from it.
  tab.finger_down(css("main"), x - page.x, y - page.y - 4.0)
  expect chords_heard() == []
  tab.finger_up()
  expect chords_heard() == [[:c3, :g3]]

  tab.finger_down(css("main"), x - page.x, y - page.y - 4.0)
  tab.finger_move(css("main"), x - page.x, y - page.y - 200.0)
  tab.finger_up()
  expect tab.bounding_box(css("main")).y < page.y and chords_heard().size == 1
}

test "a press in the gap at the very middle of a row plays it" {
  set_time_limit(120s)
  screen = each(desktop, phone)
  tab = open_on(screen, "/")
  press_at(tab, screen, middle_of(tab, css(".belt .newest .stitches")))
  expect chords_heard() == [newest_row(tab)] and newest_row(tab).size == 14
}

test "a press may slip by 16 pixels and still play its row, but not by 17" {
  set_time_limit(120s)
  (slip, notes) = each((16.0, 14), (17.0, 0))
  tab = open_on(desktop, "/")
  (page, (x, y)) = (tab.bounding_box(css("main")), middle_of(tab, css(".belt .newest .stitches")))
  Pointer.mouse.put_down(tab, css("main"), x - page.x, y - page.y)
  Pointer.mouse.slide(tab, css("main"), x - page.x, y - page.y + slip)
  Pointer.mouse.lift(tab)
  expect chords_heard().sum(chord => Int(chord.size)) == notes
}

type Gesture = press | press_as_a_row_is_woven | swipe | cancelled_touch

test "a press anywhere on any row plays that row once, and no other gesture plays anything" {
  set_time_limit(240s)
  screen = each(desktop, phone)
  tab = open_on(screen, "/#c3d3e3f3s1-c4d4e4f4z2-c5d5e5f5s3-g4a4g5a5z1.fff-fbf-frr-rrr.24.80.roll")
  tab.set_frame_rate(10)
  var rng = random.new(screen.width)
  for turn in 0..20 {
    tab.hover(css(".belt"))
    row = ".belt .woven:nth-last-child({1 + rng.below(12)})"
    (page, box) = (tab.bounding_box(css("main")), tab.bounding_box(css("{row} .stitches")))

    // A row is the middle half of its stitches, whose tips reach into the rows on either side.
    x = box.x - page.x + box.width * (0.25 + 0.5 * rng.float())
    y = box.y - page.y + box.height * (0.05 + 0.9 * rng.float())
    gesture = Gesture.all[turn % 4]
    (chord, heard_before) = (yarns_in(tab, row), chords_heard().size)
    pointer = if gesture == :cancelled_touch { Pointer.finger } else { screen.pointer() }
    pointer.put_down(tab, css("main"), x, y)

    var expected = List<List<Yarn>>()
    if gesture == :press_as_a_row_is_woven {
      tab.press("r")
      wait(300ms)
      expected.push(newest_row(tab))
    }

    if gesture == :swipe {
      (dx, dy) = [(-60.0, 0.0), (0.0, -60.0), (0.0, 60.0), (30.0, 30.0)][turn / 4 % 4]
      pointer.slide(tab, css("main"), x + dx, y + dy)
    }

    if gesture == :cancelled_touch { tab.cancel_touch() } else { pointer.lift(tab) }
    if gesture is :press | :press_as_a_row_is_woven { expected.push(chord) }
    expect chords_heard()[heard_before..] == expected
  }
}

test "a press beside the cloth plays nothing, even where a cancelled touch had found a row" {
  set_time_limit(120s)
  tab = open_on_phone(two_cards_link())
  (page, point) = (tab.bounding_box(css("main")), middle_of(tab, css(".belt .newest .stitches")))
  tab.finger_down(css("main"), point.0 - page.x, point.1 - page.y)
  tab.cancel_touch()
  tab.scroll_by(css(".belt"), 0.0, 90.0)
  (row, belt) = (tab.bounding_box(css(".belt .newest")), tab.bounding_box(css(".belt")))
  expect row.y + row.height < point.1 < belt.y + belt.height
  press_at(tab, phone, point)
  expect chords_heard() == []
}
