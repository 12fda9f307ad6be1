import test_tabs { css, open_tab }
import ./driving { open_at_row, open_on_phone }
import ./reading { Listener, expect_easy_to_read, tallies }
import ./samples { like_cards }
import ./speaker { Speaker }
import ./yarn { Yarn }

// How many times a drawn thread goes from one side of its rope to the other.
fn crossings(twist: Int) -> Int {
  sides = strand(0, twist, false).split('L').list().map(point => point.has('-'))
  var count = 0
  for at in 1..sides.size {
    if sides[at] != sides[at - 1] { count += 1 }
  }

  count
}

test "a thread winds once round its rope for every four quarter turns" {
  expect [0, 2, 4, 8, -12].map(crossings) == [0, 1, 2, 4, 6]
}

test "a turned card is drawn with its sounding thread at the top"
    with test_tabs, Speaker = Listener {} {
  tab = open_at_row("/#c3e4g4a5s1.f-f-f-f.16.80.roll", 1)

  // A quarter turn clockwise brings the left-hand hole to the top.
  expect (tab.attribute(css(".face"), "style") else "").contains("rotate: 90deg")
  expect tab.attribute(css(".face circle[cx='-14']"), "fill") == "{Yarn.e4.color}"
  expect tab.attribute(css(".threads .top"), "stroke") == "{Yarn.e4.color}"
  expect tab.texts(css(".note")) == ["E4"]
}

test "a rope lies straight once its card has turned back as far as it went forward" with test_tabs {
  tab = open_tab("/#c3e4g4a5s1.fb-ff-ff-ff.16.80.roll")
  expect tallies(tab) == ["8 − 8 ="]
  expect tab.attribute(css(".rope path:first-child"), "d") == strand(0, 0, false)
}

test "each card is drawn from its own twist, whichever way it has turned"
    with test_tabs, Speaker = Listener {} {
  set_time_limit(120s)
  tab = open_tab("/#c3d3e3f3s1-c4d4e4f4s2-c5d5e5f5s3.f-b-r-r.24.80.roll")
  tab.click("One row")
  expect tab.texts(css(".note")) == ["D3", "F4", "C5"]
  expect tab.name_of(css(".cards")) == "The cards' twists are +17, −17, 0"
  for at, (twist, top, x) in [(17, Yarn.d3, 118), (-17, Yarn.f4, 158), (0, Yarn.c5, 118)] {
    // After the shuttle come the three cards' threads, and then their faces.
    (threads, face) = (".cards > :nth-child({at + 2})", ".cards > :nth-child({at + 5}) .face")
    expect (tab.attribute(css(face), "style") else "").contains("rotate: {twist * 90}deg")
    expect tab.attribute(css("{threads} .top"), "stroke") == "{top.color}"
    expect (tab.attribute(css("{threads} .top"), "d") else "").contains("L{x} -14L")
    rope = ".lane:nth-of-type({at + 1}) .rope"
    expect tab.attribute(css("{rope} path:first-child"), "d") == strand(0, twist, false)
  }
}

test "on a phone, sixteen cards' counts are easy to read, even in the hundreds"
    with test_tabs, Speaker = Listener {} {
  set_time_limit(120s)
  plan = List<Text>.filled(4, "fb".repeat(7) + "f").join("-")
  tab = open_on_phone("/#{like_cards(16)}.{plan}.24.80.roll")
  tab.click(css("#strip-360"))
  expect tallies(tab) == List.filled(16, "192 − 168 =")
  expect_easy_to_read(tab, ".warp :is(.heading, .tally, .twist)", ".warp")
  expect not tab.overflows_horizontally(css(".warp"))
}

test "each card's counts are level with it, in a window of any width" with test_tabs {
  set_time_limit(120s)
  tab = open_tab("/#{like_cards(each(1, 16))}.f-f-f-f.24.80.roll")
  for width in [320, 360, 639, 640, 900, 1400] {
    tab.resize(width, 900)
    counts = tab.bounding_boxes(css(".twist"))
    for at, face in tab.bounding_boxes(css(".face rect")) {
      expect (face.y + face.height / 2.0 - counts[at].y - counts[at].height / 2.0).abs() < 1.0
    }
  }
}
