// What's pressed stays under the pointer, whatever its edit does to the rest of the page.
import random
import test_tabs { BrowserTab, css }
import ./driving { Screen, choose_pattern, desktop, open_on, phone, press_at, tablet }
import ./reading { Listener, middle_of, saved_design, twists }
import ./speaker { Speaker }

with test_tabs, Speaker = Listener {}

// Scrolls the page until the target is at the bottom of the screen. The top of the screen, which is
// all that a browser keeps still by itself, is then as far from it as can be.
fn bring_just_in_sight(tab: BrowserTab, screen: Screen, target: Str) {
  (page, box) = (tab.bounding_box(css("main")), tab.bounding_box(target))

  // The wheel is turned in the page's margin.
  tab.point_at(css("main"), 2.0, 100.0 - page.y)
  tab.scroll_by(css("main"), 0.0, (box.y + box.height - F64(screen.height)).ceil())
  moved = tab.bounding_box(target)
  expect (moved.y + moved.height - F64(screen.height)).abs() <= 1.0
}

test "two presses in one place make a step of the plan a rest, and change nothing else" {
  set_time_limit(120s)
  screen = each(tablet, Screen { width: 1024, height: 900 })
  tab = open_on(screen, "/")
  choose_pattern(tab, "Weaver's Song")
  bring_just_in_sight(tab, screen, css("#plan"))
  point = middle_of(tab, css("#plan-1-0"))
  for _ in 0..2 { press_at(tab, screen, point) }
  saved = saved_design(tab) else ""
  expect saved.contains(".ffffffff-rfffffff-ffffffff-rrrrrrrr_")
}

test "three presses in one place add six cards, and three more take them away" {
  set_time_limit(120s)
  screen = each(desktop, tablet)
  tab = open_on(screen, "/")
  choose_pattern(tab, "First Lesson")
  bring_just_in_sight(tab, screen, "More cards")
  for (button, cards) in [("More cards", 10), ("Fewer cards", 4)] {
    point = middle_of(tab, button)
    for _ in 0..3 { press_at(tab, screen, point) }
    expect twists(tab).size == cards
  }
}

const screens: List<Screen> = [
  phone,
  tablet,
  Screen { width: 480, height: 700 },
  Screen { width: 1024, height: 700 },
]

// Whether the button is where it was, to within the pixel that a scroll is rounded to.
fn stays_still(tab: BrowserTab, screen: Screen, button: Str) -> Bool {
  tab.hover(button)
  bring_just_in_sight(tab, screen, button)
  before = middle_of(tab, button)
  press_at(tab, screen, before)
  after = middle_of(tab, button)
  (after.0 - before.0).abs() < 1.0 and (after.1 - before.1).abs() < 1.0
}

test "no square or button of the editors is moved by its own edit, on any screen" {
  set_time_limit(240s)
  at = each(0..screens.size)
  tab = open_on(screens[at], "/")
  choose_pattern(tab, "First Lesson")
  var rng = random.new(at), moved = List<Text>()
  for round in 0..3 {
    (cards, steps) = (twists(tab).size, tab.count(css("#plan button.plain")) / 4)
    buttons = [
      css("#threading-{rng.below(6)}-{rng.below(cards)}"),
      css("#plan-{rng.below(4)}-{rng.below(steps)}"),
      "More cards",
      "More steps",
      "Add a section",
      "Add an entry",
      "Add an entry",
      "Remove entry 1",
      ["Fewer cards", "Fewer steps", css(".sections button", showing: "Remove")][round],
    ]
    for button in buttons {
      if not stays_still(tab, screens[at], button) { moved.push(button) }
    }
  }

  expect moved == []
}
