import random
import test_tabs { BrowserTab, css, open_tab, wait }
import ./driving {
  Screen, choose_pattern, desktop, open_at_row, open_on, open_on_phone, phone, press_at,
}
import ./reading {
  Listener, belt_name, chords_heard, counts, marked, newest_row, stretches, tallies, twists,
  yarns_in,
}
import ./samples { long_link, order_link, two_cards_link }
import ./sideways { arrow_width }
import ./speaker { Speaker }

with test_tabs, Speaker = Listener {}

test "each entry is lettered, each unwinding is marked, and the words total them" {
  tab = open_tab(order_link("ABA", limit: 4))
  expect stretches(tab) == ["A 3", "B 2", "Unwinding 4", "A 3", "Unwinding 3"]
  expect [4, 5, 11].map(row => yarns_in(tab, "#strip-{row}"))
    == [[:c3, :c5], [:c3, :a3], [:g4, :d4]]
  expect tab.texts(css(".piece p")) == [
    "Your plan makes 3 passes: 8 rows, with no clashes.",
    "The 2 unwindings take 7 rows, with no clashes.",
  ]
}

test "a lone entry is lettered at each pass" {
  expect stretches(open_tab(two_cards_link(limit: 4))) == ["A 3", "A 3", "Unwinding 6"]
}

test "clashes are totaled over every entry and every unwinding" {
  // Only the second holes clash. Each A passes them, and each unwinding can step round them.
  tab = open_tab("/#d4f4g4a4s1-d4e4g4a4s1.ff-rr-rr-rr.AAA.2.80.roll")
  expect tab.texts(css(".piece p")) == [
    "Your plan makes 3 passes: 6 rows, with 3 clashes.",
    "The 3 unwindings take 9 rows, with no clashes. Turning straight back would have 3.",
  ]

  tab.visit("/#e4e4e4e4s1-f4f4f4f4s1.ff-rr-rr-rr.AA.2.80.roll")
  expect tab.texts(css(".piece p.unwinding")) == ["The 2 unwindings take 4 rows, with 4 clashes."]
}

test "nothing is cut off a long piece" {
  tab = open_tab(long_link)
  expect stretches(tab) == List<Text>.filled(24, "A 16") + ["Unwinding 24"]
  expect tab.texts(css(".piece p")) == [
    "Your plan makes 24 passes: 384 rows, with no clashes.",
    "The unwinding takes 24 rows, with no clashes.",
  ]
}

test "the row last woven is marked, through the unwindings and round again" {
  tab = open_tab(order_link("ABA", limit: 4))
  expect marked(tab) == 1
  tab.click("New belt")
  expect marked(tab) is none
  for row in 1..=17 {
    tab.click("One row")
    expect marked(tab) == if row <= 15 { row } else { row - 15 }
  }
}

test "after an edit there's no mark until the piece begins, but a change of touch keeps it" {
  tab = open_tab(order_link("ABA", limit: 4))
  tab.click("Harp")
  expect marked(tab) == 1
  tab.type("Twist limit", "24")
  for _ in 2..=15 {
    expect marked(tab) is none
    tab.click("One row")
  }

  tab.click("One row")
  expect marked(tab) == 1
}

test "choosing a row weaves those before it in silence, plays on from it, and saves nothing" {
  tab = open_tab(order_link("ABA", limit: 4))
  tab.click("Play from row 11, section A")
  expect chords_heard() == [[:g4, :d4]] and belt_name(tab) == "A belt of 11 rows"
  expect tallies(tab)[0] == "6 − 4 =" and twists(tab) == ["+2", "0"] and marked(tab) == 11
  wait(800ms)
  expect chords_heard() == [[:g4, :d4], [:a5, :d4]] and marked(tab) == 12
  expect tab.stored_keys(:local) == [] and tab.address() == order_link("ABA", limit: 4)

  // Undo's only step is the opening of the link.
  tab.click("Undo")
  expect twists(tab).size == 14 and tab.is_disabled("Undo")
}

test "a row inside an unwinding can be chosen, and that unwinding is finished" {
  tab = open_tab(order_link("ABA", limit: 4))
  tab.click("Play from row 7, unwinding")
  expect counts(tab)[0] == "4 − 2 = +2"
  wait(1600ms)
  expect belt_name(tab) == "A belt of 9 rows" and twists(tab) == ["0", "0"]
}

test "a row that's chosen while the loom plays is heard at once, and gets a whole beat" {
  tab = open_tab(order_link("ABA", limit: 4))
  tab.click("Weave")
  wait(500ms)
  tab.click(css("#strip-4"))
  expect chords_heard()[1..] == [[:c3, :c5]]
  wait(700ms)
  expect chords_heard().size == 2
  wait(100ms)
  expect chords_heard()[2..] == [[:c3, :a3]]
}

test "every row gives the colors, notes and counts that weaving there from New belt does" {
  set_time_limit(120s)
  tab = open_at_row(order_link("ABA", limit: 4), 0)
  var woven = List<(List<Text>, Text)>()
  for _ in 0..15 {
    tab.click("One row")
    woven.push((counts(tab), belt_name(tab)))
  }

  for row in reverse 1..=15 {
    tab.press("u")
    tab.click(css("#strip-{row}"))
    expect Speaker.play.calls.last()?.args.plucks == Speaker.play.calls[row - 1].args.plucks
    expect newest_row(tab) == chords_heard()[row - 1]
    expect yarns_in(tab, "#strip-{row}") == chords_heard()[row - 1]
    expect (counts(tab), belt_name(tab)) == woven[row - 1]
  }
}

test "the keyboard reaches every row of a long piece, and plays none until it's chosen" {
  set_time_limit(240s)
  tab = open_tab(long_link)
  expect not is_in_sight(tab, 408)
  tab.press_in("Tempo", "tab")
  for row in 1..=408 {
    expect tab.is_focused(css("#strip-{row}"))
    tab.press("right")
  }

  tab.press("home")
  expect tab.is_focused(css("#strip-1"))
  tab.press("end")
  expect is_in_sight(tab, 408)
  for _ in 0..24 { tab.press("left") }
  expect chords_heard().is_empty()
  tab.press("enter")
  expect chords_heard() == [[:c3]] and counts(tab) == ["24 − 0 = +24"]
  expect tab.is_visible("Unwinding, with 24 rows to go.")
}

test "the strip keeps one stop for Tab when it shrinks" {
  tab = open_tab(two_cards_link(limit: 4))
  tab.press_in(css("#strip-1"), "end")
  tab.type("Twist limit", "3")
  expect tab.attribute(css(".strip [tabindex='0']"), "id") == "strip-6"
}

test "on a phone, a swipe scrolls the strip and plays nothing, and a tap plays from that row" {
  set_time_limit(120s)
  tab = open_on_phone(long_link)
  tab.finger_down(css(".piece"), 250.0, 25.0)
  tab.finger_move(css(".piece"), 50.0, 25.0)
  tab.finger_up()
  expect tab.bounding_box(css("#strip-1")).x < 0.0 and chords_heard().is_empty()
  for row in [1, 384, 408] {
    tab.tap(css("#strip-{row}"))
    expect marked(tab) == row

    // The strip scrolls the next row to the same spot, where a quick tap would count as a double.
    wait(600ms)
  }
}

fn is_in_sight(tab: BrowserTab, number: Int) -> Bool {
  (box, row) = (tab.bounding_box(css("#strip-box")), tab.bounding_box(css("#strip-{number}")))
  box.x <= row.x and row.x + row.width <= box.x + box.width
}

test "the strip follows its mark, to the end and round again, until it's scrolled elsewhere" {
  set_time_limit(120s)
  tab = open_tab(order_link("ABABABA", limit: 4))
  tab.resize(320, 740)
  expect is_in_sight(tab, 1) and not is_in_sight(tab, 25)
  rows = tab.count(css(".strip .woven"))
  for woven in 16..16 + rows {
    tab.press("r")
    expect is_in_sight(tab, woven % rows + 1)
  }

  tab.click("New belt")
  tab.press("r")
  tab.scroll_by(css("#strip-box"), 2000.0, 0.0)
  tab.press("r")
  expect marked(tab) == 2 and is_in_sight(tab, rows) and not is_in_sight(tab, 2)
}

test "while there's no mark, the strip remembers whether it was scrolled away" {
  set_time_limit(120s)
  is_scrolled_away = each(false, true)
  tab = open_on_phone("/")
  expect is_in_sight(tab, 1) and marked(tab) == 16 and not shows_at_all(tab, 16)
  tab.tap("One row")
  expect marked(tab) == 17 and is_in_sight(tab, 17)
  if is_scrolled_away { tab.scroll_by(css("#strip-box"), 2000.0, 0.0) }
  for button in ["Unwind now", "Pause"] { tab.tap(button) }
  while marked(tab) is none { tab.press("r") }
  expect marked(tab) == 1
  if is_scrolled_away {
    expect is_in_sight(tab, 48) and not shows_at_all(tab, 1)
  } else {
    expect is_in_sight(tab, 1)
  }
}

// Weaves on to the last row of Weaver's Song, and gives the rows whose marks weren't in sight.
fn marks_lost_in_song(tab: BrowserTab) -> List<Int> {
  var lost = List<Int>()
  for row in (marked(tab) else panic("a row is marked")) + 1..=60 {
    tab.press("r")
    if not is_in_sight(tab, row) { lost.push(row) }
  }

  expect marked(tab) == 60
  lost
}

test "the strip goes on following its mark when a phone is turned upright" {
  set_time_limit(120s)
  tab = open_on(Screen { ..phone, width: 740, height: 360 }, "/")
  choose_pattern(tab, "Weaver's Song")
  for _ in 0..6 { tab.tap("One row") }
  expect marked(tab) == 22 and is_in_sight(tab, 22)
  tab.resize(360, 740)
  expect marks_lost_in_song(tab) == []
}

test "the strip follows its mark from a chosen row that an arrow partly covers" {
  set_time_limit(120s)
  tab = open_on_phone("/")
  choose_pattern(tab, "Weaver's Song")
  for target in ["New belt", "One row", css("#strip-box > .right button")] { tab.tap(target) }
  arrow = tab.bounding_box(css("#strip-box > .right"))
  rows = tab.bounding_boxes(css(".strip .woven"))
  at = rows.find_last_where(row => row.x < arrow.x) else panic("a row is in sight")
  expect rows[at].overlaps(arrow)
  press_at(tab, phone, (rows[at].x + 1.0, rows[at].y + 20.0))
  expect marked(tab) == at + 1
  expect marks_lost_in_song(tab) == []
}

// Whether any of the row can be seen between the arrows.
fn shows_at_all(tab: BrowserTab, number: Int) -> Bool {
  (box, row) = (tab.bounding_box(css("#strip-box")), tab.bounding_box(css("#strip-{number}")))
  box.x + arrow_width < row.x + row.width and row.x < box.x + box.width - arrow_width
}

fn strip_left(tab: BrowserTab) -> F64 { tab.bounding_box(css(".strip")).x }

type Happening = resize | scroll | choose_at_edge | weave

test "whatever happens, the strip follows its mark unless it was scrolled away, and then stays put" {
  set_time_limit(240s)
  seed = each(0..4)
  screen = Screen { width: 740, height: 1400, is_touch: seed % 2 == 0 }
  tab = open_on(screen, order_link("ABABABAB", limit: 2))
  tab.set_frame_rate(10)
  rows = tab.count(css(".strip .woven"))
  var rng = random.new(seed), is_scrolled_away = false
  for _ in 0..30 {
    mark = marked(tab) else panic("nothing here takes the mark away")
    match Happening.all[rng.below(4)] {
      :resize => tab.resize([320, 360, 560, 740][rng.below(4)], screen.height)
      :scroll => {
        before = strip_left(tab)
        tab.scroll_by(css("#strip-box"), F64(rng.below(800) - 400), 0.0)
        if strip_left(tab) != before { is_scrolled_away = not shows_at_all(tab, mark) }
      }
      :choose_at_edge => {
        tab.hover(css("#strip-box"))
        (box, strip) = (tab.bounding_box(css("#strip-box")), tab.bounding_box(css(".strip")))
        (left, right) = (
          max(box.x + 18.0, strip.x + 10.0),
          min(box.x + box.width - 18.0, strip.x + strip.width - 10.0),
        )
        press_at(tab, screen, ([left, right][rng.below(2)], box.y + 20.0))
        tab.press("w")
        wait(600ms)
        is_scrolled_away = false
      }
      :weave => for woven in mark..=mark + rng.below(4) {
        (last, next, before) = ((woven - 1) % rows + 1, woven % rows + 1, strip_left(tab))
        if shows_at_all(tab, last) or shows_at_all(tab, next) { is_scrolled_away = false }
        tab.press("r")
        expect if is_scrolled_away { strip_left(tab) == before } else { is_in_sight(tab, next) }
      }
    }
  }
}

test "a window that's widened at the strip's end, and narrowed again, isn't taken for scrolling" {
  set_time_limit(120s)
  tab = open_on(desktop, long_link)
  tab.click(css("#strip-405"))
  tab.press("w")
  for width in [360, 1200, 500, 1000, 360] { tab.resize(width, 900) }
  tab.press("r")
  expect is_in_sight(tab, 406)
}

test "choosing a row that's wholly in sight doesn't scroll the strip" {
  set_time_limit(120s)
  tab = open_on(desktop, long_link)
  tab.scroll_by(css("#strip-box"), 1600.0, 0.0)
  (box, before) = (tab.bounding_box(css("#strip-box")), strip_left(tab))
  rows = tab.bounding_boxes(css(".strip .woven"))
  first = rows.find_where(row => row.x >= box.x + arrow_width) else panic("a row is in sight")
  press_at(tab, desktop, (rows[first].x + 8.0, rows[first].y + 8.0))
  expect marked(tab) == first + 1 and strip_left(tab) == before
}
