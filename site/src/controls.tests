import random
import test_tabs { BrowserTab, css, open_tab, wait }
import ./driving { Pointer, Screen, choose_pattern, desktop, open_on, open_on_phone, press_at }
import ./reading { Listener, belt_name, newest_row, saved_design, tallies, twists }
import ./samples { two_cards_link }
import ./speaker { Speaker }

with test_tabs, Speaker = Listener {}

test "a row is woven from the threads that the cards show on top" {
  tab = open_tab("/")
  tab.click("One row")
  expect newest_row(tab)[..7] == [:f3, :f3, :c4, :c5, :c4, :a3, :c4]
  expect tab.texts(css(".warp .note")) == newest_row(tab).map(yarn => yarn.label())
  expect tab.texts(css(".belt .newest text")) == ["F"]
}

test "each card shows its forward turns, its back turns and their difference" {
  tab = open_tab("/")
  expect tallies(tab)[1..3] == ["12 − 4 =", "10 − 6 ="]
  expect twists(tab)[1..3] == ["+8", "+4"]
  expect tab.is_visible("The tightest twist is 8 quarter turns.")
}

test "unwinding ends with every twist at zero, and marks its rows on the belt" {
  tab = open_tab("/")
  tab.click("Unwind now")
  expect tab.is_disabled("Unwind now") and tab.is_visible("Unwinding, with 7 rows to go.")
  for _ in 0..7 { tab.click("One row") }
  expect twists(tab) == List.filled(14, "0")
  expect tab.count(css(".belt .unwinds")) == 8
  expect tab.is_disabled("Unwind now") and tab.is_visible("Every card's twist is zero.")
}

test "a new belt starts from nothing, even in the middle of an unwinding" {
  tab = open_tab("/")
  tab.click("Unwind now")
  tab.click("New belt")
  expect belt_name(tab) == "A belt of 0 rows"
  expect tallies(tab) == List.filled(14, "0 − 0 =")
  expect tab.is_visible("Every card's twist is zero.")
}

test "no edit that keeps the cards, nor its Undo or Redo, takes out twist or ends an unwinding" {
  set_time_limit(120s)
  tab = open_tab("/#c3e4g4a5s1-d3e4g4a4z2.fff-bbf-rrr-rrr.24.80.roll")
  tab.click("Unwind now")
  tab.click("Pause")
  (turns, woven) = (tallies(tab), newest_row(tab))
  tab.type("Tempo", "120")
  tab.type("Twist limit", "20")
  for target in ["Harp", "More steps", css("#plan-0-0"), "Fewer steps"] { tab.click(target) }
  for row in [0, 4, 5] { tab.click(css("#threading-{row}-0")) }
  for (button, tempo) in [("Undo", "80"), ("Redo", "120")] {
    for _ in 0..9 { tab.click(button) }
    expect tab.value("Tempo") == tempo
  }

  expect tallies(tab) == turns
  expect belt_name(tab) == "A belt of 17 rows" and newest_row(tab) == woven
  for _ in 0..15 { tab.click("One row") }
  expect twists(tab) == ["0", "0"]
}

test "a drag of the tempo shows as it goes, outlasts a woven row, and is one step for Undo" {
  set_time_limit(120s)
  tab = open_tab("/")
  tab.click("Weave")
  tab.point_at("Tempo", 60.0, 10.0)
  tab.pointer_down()
  tab.point_at("Tempo", 140.0, 10.0)
  wait(1500ms)
  expect tab.is_visible("200 rows/min")
  tab.pointer_up()
  expect tab.value("Tempo") == "200"
  tab.click("Undo")
  expect tab.is_visible("60 rows/min") and tab.is_disabled("Undo")
}

// How far along the slider its knob is for this tempo. The slider is 128 wide, and the knob 16.
fn knob_at(tempo: Int) -> F64 { 8.0 + 112.0 * F64(tempo - 30) / 170.0 }

test "a drag that ends where it began leaves a tempo that's between the slider's stops" {
  set_time_limit(120s)
  tab = open_tab(two_cards_link(tempo: 72))
  tab.point_at("Tempo", knob_at(70), 10.0)
  tab.pointer_down()
  for tempo in [120, 70] { tab.point_at("Tempo", knob_at(tempo), 10.0) }
  tab.pointer_up()
  expect tab.texts(css(".tempo")) == ["72 rows/min"] and tab.stored_keys(:local) == []
  choose_pattern(tab, "River Harp")
  expect tab.texts(css(".tempo")) == ["45 rows/min"]
  tab.click("Undo")
  expect tab.texts(css(".tempo")) == ["72 rows/min"]
}

test "a key moves the tempo to the slider's next stop, which is saved and is one step for Undo" {
  set_time_limit(120s)
  (key, tempo) = each(("right", 75), ("left", 65))
  tab = open_on(desktop, two_cards_link(tempo: 72))
  tab.press_in("Tempo", key)
  expect tab.texts(css(".tempo")) == ["{tempo} rows/min"]
  expect saved_design(tab) == two_cards_link(tempo: tempo)[2..]
  tab.click("Undo")
  expect tab.texts(css(".tempo")) == ["72 rows/min"]
}

test "one click or tap at the slider's end is one step for Undo" {
  set_time_limit(120s)
  screen = Screen { ..desktop, is_touch: each(false, true) }
  tab = open_on(screen, "/")
  slider = tab.bounding_box("Tempo")
  press_at(tab, screen, (slider.x + slider.width - 2.0, slider.y + 10.0))
  expect tab.texts(css(".tempo")) == ["200 rows/min"]
  tab.click("Undo")
  expect tab.texts(css(".tempo")) == ["60 rows/min"] and tab.is_disabled("Undo")
}

test "a drag that the system cancels puts the knob back" {
  set_time_limit(120s)
  tab = open_on_phone("/")
  tab.finger_down("Tempo", knob_at(60), 10.0)
  tab.finger_move("Tempo", 140.0, 10.0)
  expect tab.texts(css(".tempo")) == ["200 rows/min"]
  tab.cancel_touch()
  expect tab.texts(css(".tempo")) == ["60 rows/min"] and tab.value("Tempo") == "60"
  expect tab.is_disabled("Undo")
}

type Ending = elsewhere | where_it_began | cancelled | scrolls_the_page

// Drags the knob to `to` and then ends in this way, with `meanwhile` done on the way.
fn drag_tempo(tab: BrowserTab, pointer: Pointer, to: Int, ending: Ending, meanwhile: fn()) {
  from = knob_at(tab.value("Tempo").to_int() else panic("a slider holds a number"))
  path = if ending == :where_it_began { [knob_at(to), from] } else { [knob_at(to), knob_at(to)] }
  if ending == :scrolls_the_page {
    tab.finger_down("Tempo", knob_at(to), 10.0)
    tab.finger_move("Tempo", knob_at(to), -60.0)
    meanwhile()
    tab.finger_up()
  } else {
    // Only a touch can be cancelled.
    held = if ending == :cancelled { Pointer.finger } else { pointer }
    held.put_down(tab, "Tempo", from, 10.0)
    held.slide(tab, "Tempo", path[0], 10.0)
    meanwhile()
    held.slide(tab, "Tempo", path[1], 10.0)
    if ending == :cancelled { tab.cancel_touch() } else { held.lift(tab) }
  }
}

// The label, the knob and the loom's beat all have this tempo.
fn expect_tempo(tab: BrowserTab, tempo: Int) {
  expect tab.texts(css(".tempo")) == ["{tempo} rows/min"]
  expect tab.value("Tempo") == "{(tempo + 2) / 5 * 5}"
  expect tab.attribute("Tempo", "aria-valuetext") == "{tempo} rows a minute"
  tab.press("w")
  rows = Speaker.play.calls.size
  wait(1m / tempo - 3ms)
  expect Speaker.play.calls.size == rows
  wait(6ms)
  expect Speaker.play.calls.size == rows + 1
  tab.press("w")
}

test "only a drag that's let go somewhere new changes the tempo, and what's shown is played" {
  set_time_limit(240s)
  (ending, pointer) = (each(Ending.all), each(Pointer.all))
  var rng = random.new(2 * Int(ending) + Int(pointer))

  // A link can have a tempo that's between the slider's stops. Undo leads back to 60.
  var tempo = 61 + 5 * rng.below(6) + rng.below(4)
  tab = open_tab("/#c3e4g4a5s1.f-f-f-f.24.{tempo}.roll")
  tab.set_frame_rate(10)
  for is_undone in [false, true] {
    to = if tempo < 120 { 160 + 5 * rng.below(9) } else { 30 + 5 * rng.below(9) }
    drag_tempo(tab, pointer, to, ending, () => if is_undone { tab.press("ctrl+z") })
    tempo = if ending == :elsewhere { to } else if is_undone { 60 } else { tempo }
    expect_tempo(tab, tempo)
  }

  // The slider still works afterward, by pointer and by key.
  drag_tempo(tab, pointer, 130, :elsewhere, () => {})
  tab.press_in("Tempo", "right")
  expect_tempo(tab, 135)
}
