import test_tabs { css, open_tab, wait }
import ./reading { Listener, belt_name, chords_heard, newest_row, twists, yarns_in }

with test_tabs, Speaker = Listener {}

test "through a whole piece, the notes heard are the colors woven, as the strip foretold" {
  set_time_limit(120s)
  tab = open_tab("/")
  tab.click("New belt")
  tab.click("Weave")
  wait(500ms)
  for (part, before, rows) in [("planned", 0, 32), ("unwinding", 32, 16)] {
    for row in 1..=rows {
      expect chords_heard().last() == newest_row(tab)
      expect newest_row(tab) == yarns_in(tab, ".piece .{part} #strip-{before + row}")
      if row == 16 and part == "unwinding" { expect twists(tab) == List.filled(14, "0") }
      wait(1s)
    }
  }

  expect chords_heard().size == 49 and chords_heard()[48] == chords_heard()[0]
}

test "nothing sounds before Weave is pressed, or after Pause" {
  tab = open_tab("/")
  wait(5s)
  expect chords_heard().is_empty()
  tab.click("Weave")
  wait(2500ms)
  tab.click("Pause")
  wait(5s)
  expect chords_heard().size == 3 and belt_name(tab) == "A belt of 19 rows"
}

test "One row pauses the loom" {
  tab = open_tab("/")
  tab.click("Weave")
  tab.click("One row")
  wait(5s)
  expect chords_heard().size == 2 and chords_heard()[1] == newest_row(tab)
}

test "asking to unwind starts the loom" {
  tab = open_tab("/")
  tab.click("Unwind now")
  wait(7500ms)
  expect chords_heard().size == 8 and twists(tab) == List.filled(14, "0")
}

test "pressing a row of the belt plays it again, and turns no cards" {
  tab = open_tab("/")
  tab.click(css(".belt .woven:nth-last-child(3)"))
  expect chords_heard() == [yarns_in(tab, ".belt .woven:nth-last-child(3)")]
  expect belt_name(tab) == "A belt of 16 rows"
}

test "the tempo sets how often rows come, and the touch how far their notes are spread" {
  tab = open_tab("/")
  tab.type("Tempo", "120")
  tab.click("Harp")
  expect tab.is_visible("120 rows/min")
  tab.click("Weave")
  wait(4900ms)
  expect chords_heard().size == 10

  // The eighth of fourteen cards is halfway through a row of half a second.
  expect Speaker.play.calls[0].args.plucks[7].delay == 0.25
}
