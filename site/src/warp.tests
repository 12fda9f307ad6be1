import test_tabs { css, open_tab }
import ./driving { open_at_row }
import ./reading { Listener, tallies }
import ./speaker { Speaker }
import ./yarn { Yarn }

// How many times a drawn thread goes from one side of its rope to the other.
fn crossings(twist: Int) -> Int {
  sides = strand(0, twist, false).split('L').list().map(point => point.has('-'))
  var count = 0
  for at in 1..sides.size {
    if sides[at] != sides[at - 1] { count += 1 }
  }

  count
}

test "a thread winds once round its rope for every four quarter turns" {
  expect [0, 2, 4, 8, -12].map(crossings) == [0, 1, 2, 4, 6]
}

test "a turned card is drawn with its sounding thread at the top"
    with test_tabs, Speaker = Listener {} {
  tab = open_at_row("/#c3e4g4a5s1.f-f-f-f.16.80.roll", 1)

  // A quarter turn clockwise brings the left-hand hole to the top.
  expect (tab.attribute(css(".face"), "style") else "").contains("rotate: 90deg")
  expect tab.attribute(css(".face circle[cx='-14']"), "fill") == "{Yarn.e4.color}"
  expect tab.attribute(css(".threads .top"), "stroke") == "{Yarn.e4.color}"
  expect tab.texts(css(".note")) == ["E4"]
}

test "a rope lies straight once its card has turned back as far as it went forward" with test_tabs {
  tab = open_tab("/#c3e4g4a5s1.fb-ff-ff-ff.16.80.roll")
  expect tallies(tab) == ["8 − 8 ="]
  expect tab.attribute(css(".rope path:first-child"), "d") == strand(0, 0, false)
}

test "each card is drawn from its own twist, whichever way it has turned"
    with test_tabs, Speaker = Listener {} {
  set_time_limit(120s)
  tab = open_tab("/#c3d3e3f3s1-c4d4e4f4s2-c5d5e5f5s3.f-b-r-r.24.80.roll")
  tab.click("One row")
  expect tab.texts(css(".note")) == ["D3", "F4", "C5"]
  expect tab.name_of(css(".cards")) == "The cards' twists are +17, −17, 0"
  for at, (twist, top, x) in [(17, Yarn.d3, 118), (-17, Yarn.f4, 158), (0, Yarn.c5, 118)] {
    // After the shuttle come the three cards' threads, and then their faces.
    (threads, face) = (".cards > :nth-child({at + 2})", ".cards > :nth-child({at + 5}) .face")
    expect (tab.attribute(css(face), "style") else "").contains("rotate: {twist * 90}deg")
    expect tab.attribute(css("{threads} .top"), "stroke") == "{top.color}"
    expect (tab.attribute(css("{threads} .top"), "d") else "").contains("L{x} -14L")
    rope = ".lane:nth-of-type({at + 1}) .rope"
    expect tab.attribute(css("{rope} path:first-child"), "d") == strand(0, twist, false)
  }
}
