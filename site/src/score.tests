import test_tabs { css, open_tab }
import ./reading { Listener, aba_link, long_link, marked, old_link, stretches, yarns_in }
import ./speaker { Speaker }

with test_tabs, Speaker = Listener {}

test "each entry is lettered, each unwinding is marked, and the words total them" {
  tab = open_tab(aba_link)
  expect stretches(tab) == ["A 3", "B 2", "Unwinding 4", "A 3", "Unwinding 3"]
  expect [4, 5, 11].map(row => yarns_in(tab, "#strip-{row}"))
    == [[:c3, :c5], [:c3, :a3], [:g4, :d4]]
  expect tab.texts(css(".score p")) == [
    "Your plan makes 3 passes: 8 rows, with no clashes.",
    "The 2 unwindings take 7 rows, with no clashes.",
  ]
}

test "a lone entry is lettered at each pass" {
  expect stretches(open_tab(old_link)) == ["A 3", "A 3", "Unwinding 6"]
}

test "clashes are totaled over every entry and every unwinding" {
  // Only the second holes clash. Each A passes them, and each unwinding can step round them.
  tab = open_tab("/#d4f4g4a4s1-d4e4g4a4s1.ff-rr-rr-rr.AAA.2.80.roll")
  expect tab.texts(css(".score p")) == [
    "Your plan makes 3 passes: 6 rows, with 3 clashes.",
    "The 3 unwindings take 9 rows, with no clashes. Turning straight back would have 3.",
  ]

  tab.visit("/#e4e4e4e4s1-f4f4f4f4s1.ff-rr-rr-rr.AA.2.80.roll")
  expect tab.texts(css(".score p.unwinding")) == ["The 2 unwindings take 4 rows, with 4 clashes."]
}

test "nothing is cut off a long piece" {
  tab = open_tab(long_link)
  expect stretches(tab) == List<Text>.filled(24, "A 16") + ["Unwinding 24"]
  expect tab.texts(css(".score p")) == [
    "Your plan makes 24 passes: 384 rows, with no clashes.",
    "The unwinding takes 24 rows, with no clashes.",
  ]
}

test "a stitch is the same size in a tiny piece, a long one and a wide one" {
  set_time_limit(120s)
  tab = open_tab(each("/#c3e4g4a5s1.f-f-f-f.1.80.roll", long_link, "/"))
  for width in [360, 1280] {
    tab.resize(width, 800)
    stitch = tab.bounding_box(css("#strip-1 .stitches path:first-child"))
    expect 26.0 < stitch.width < 30.0
    expect not tab.overflows_horizontally(css("html"))
  }
}

test "the row last woven is marked, through the unwindings and round again" {
  tab = open_tab(aba_link)
  expect marked(tab) == 1
  tab.click("New belt")
  expect marked(tab) is none
  for row in 1..=17 {
    tab.click("One row")
    expect marked(tab) == if row <= 15 { row } else { row - 15 }
  }
}

test "after an edit there's no mark until the piece begins, but a change of touch keeps it" {
  tab = open_tab(aba_link)
  tab.click("Harp")
  expect marked(tab) == 1
  tab.type("Twist limit", "24")
  for _ in 2..=15 {
    expect marked(tab) is none
    tab.click("One row")
  }

  tab.click("One row")
  expect marked(tab) == 1
}
