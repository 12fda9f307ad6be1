import test_tabs { BrowserTab, css, open_tab }
import ./reading { Listener, belt_name, newest_row, saved_design, twists, yarns_in }
import ./speaker { Speaker }

with test_tabs, Speaker = Listener {}

fn cell(row: Int, card: Int) -> Text { css("#threading-{row}-{card}") }

fn shown(tab: BrowserTab, row: Int, cards: [Int]) -> List<Text> {
  cards.flat_map(card => tab.texts(cell(row, card)))
}

test "a yarn is heard as it's threaded, and woven from the next row on" {
  tab = open_tab("/")
  before = newest_row(tab)
  tab.click("Yarn D3")
  tab.click(cell(0, 2))
  tab.click(cell(1, 2))
  expect Speaker.play.calls.map(call => call.args.plucks[0].yarn) == [:d3, :d3, :d3]
  expect newest_row(tab) == before and twists(tab)[2] == "+4"
  expect yarns_in(tab, "#strip-1")[2] == :d3
  tab.click("One row")
  expect newest_row(tab)[2] == :d3 and Speaker.play.calls[3].args.plucks[2].yarn == :d3
}

test "each hole has the color of its yarn in the basket" {
  set_time_limit(120s)
  tab = open_tab("/#c3e4g4a5s1.f-f-f-f.16.80.roll")
  for hole, label in ["C3", "E4", "G4", "A5"] {
    style = tab.attribute("Yarn {label}", "style") else ""
    expect style.contains("background-color")
    expect tab.attribute(css("#threading-{hole}-0 .yarn"), "style") == style
  }
}

test "changes are mirrored until that's switched off" {
  tab = open_tab("/")
  for row in [0, slant_row, group_row] { tab.click(cell(row, 2)) }
  expect shown(tab, 0, [2, 11]) == ["E4", "E4"]
  expect shown(tab, slant_row, [2, 11]) == ["Z", "S"]
  expect shown(tab, group_row, [2, 11]) == ["II", "II"]
  tab.click("Mirror my changes")
  for row in [0, slant_row, group_row] { tab.click(cell(row, 3)) }
  expect shown(tab, 0, [3, 10]) == ["E4", "C4"]
  expect shown(tab, slant_row, [3, 10]) == ["Z", "Z"]
  expect shown(tab, group_row, [3, 10]) == ["II", "I"]
}

test "a clash is flagged on the chart, and counted and marked on the strip" {
  tab = open_tab("/")
  expect tab.texts(css("#threading .chord")) == ["Am", "F", "C", "G⁵"]
  tab.click(cell(1, 0))
  expect tab.texts(css("#threading .chord")) == ["Am", "clash", "C", "G⁵"]

  // The edge cards bring up their second hole four times in each of two passes.
  expect tab.texts(css(".piece p.planned"))
    == ["Your plan makes 2 passes: 32 rows, with 8 clashes."]
  expect tab.count(css(".piece .planned .clash")) == 8
}

test "cards come and go at both edges, within limits, even during an unwinding" {
  tab = open_tab("/")
  tab.click("Unwind now")
  tab.click("More cards")
  expect twists(tab).size == 16 and tab.is_disabled("More cards")
  expect belt_name(tab) == "A belt of 16 rows"
  for _ in 0..7 { tab.click("Fewer cards") }
  expect newest_row(tab) == [:e5, :e5] and tab.is_disabled("Fewer cards")
}

test "a lone card grows by pairs to fifteen" {
  set_time_limit(120s)
  tab = open_tab("/#c3e4g4a5s1.f-f-f-f.24.80.roll")
  expect tab.is_disabled("Fewer cards")
  tab.click("More cards")
  expect saved_design(tab) == "c3e4g4a5z1-c3e4g4a5s1-c3e4g4a5z1.f-f-f-f.24.80.roll"
  for _ in 0..6 { tab.click("More cards") }
  expect twists(tab).size == 15 and tab.is_disabled("More cards")
}

test "the arrow keys move about the chart, which keeps one stop for Tab when it shrinks" {
  tab = open_tab("/")
  tab.press_in(cell(0, 12), "right")
  tab.press("right")
  tab.press("down")
  expect tab.is_focused(cell(1, 13))
  tab.click("Fewer cards")
  expect tab.attribute(css("#threading [tabindex='0']"), "id") == "threading-1-11"
}
