// Reads the page's drawings and sounds back, for the page tests.
import test_tabs { BrowserTab, css }
import ./speaker { Speaker }
import ./strum { Pluck }
import ./yarn { Yarn }

// The yarns of a drawn row, going by their colors alone.
pub fn yarns_in(tab: BrowserTab, row: Str) -> List<Yarn> {
  var yarns = List<Yarn>()
  for place in 1..=tab.count(css("{row} .stitches path")) {
    fill = tab.attribute(css("{row} .stitches path:nth-child({place})"), "fill") else ""
    yarns.push(
      Yarn.all.first_where(yarn => "{yarn.color}" == fill) else panic("no yarn has that color")
    )
  }

  yarns
}

pub fn newest_row(tab: BrowserTab) -> List<Yarn> { yarns_in(tab, ".belt .newest") }

// Each card's turns, such as "3 − 1 =".
pub fn tallies(tab: BrowserTab) -> List<Text> { tab.texts(css(".warp .tally")) }

// Each card's twist, such as "+2".
pub fn twists(tab: BrowserTab) -> List<Text> { tab.texts(css(".warp .twist")) }

// Each card's turns and twist, such as "3 − 1 = +2".
pub fn counts(tab: BrowserTab) -> List<Text> {
  (lefts, rights) = (tallies(tab), twists(tab))
  List.filled_by(rights.size, at => "{lefts[at]} {rights[at]}")
}

pub fn belt_name(tab: BrowserTab) -> Text { tab.name_of(css(".belt")) }

// Stands in for the loudspeaker. What it was given is in `Speaker.play.calls`.
pub data Listener {}

pub Listener is Speaker {
  fn play(self, _plucks: [Pluck], _lead: F64) {}
}

// Each stretch of the strip as its caption and its number of rows, such as "A 3" or "Unwinding 4".
pub fn stretches(tab: BrowserTab) -> List<Text> {
  List.filled_by(tab.count(css(".stretch")), at => {
    stretch = ".stretch:nth-child({at + 1})"
    sign = css("{stretch}.unwinding .caption span")
    caption = if tab.count(sign) > 0 {
      tab.name_of(sign)
    } else {
      tab.texts(css("{stretch} .caption"))[0]
    }

    "{caption} {tab.count(css("{stretch} .woven"))}"
  })
}

// The number of the strip's marked row.
pub fn marked(tab: BrowserTab) -> Int? {
  mark = css(".strip [aria-current='true']")
  if tab.count(mark) == 0 { return none }
  (try (try tab.attribute(mark, "id")).strip_prefix("strip-")).to_int()
}

// The design that the browser keeps, as it's written in a link.
pub fn saved_design(tab: BrowserTab) -> Text? {
  (try tab.stored(:local, "card-woven-chords.design")).replace("\"", "")
}

pub fn chords_heard() -> List<List<Yarn>> {
  Speaker.play.calls.map(call => call.args.plucks.map(pluck => pluck.yarn))
}

pub fn middle_of(tab: BrowserTab, target: Str) -> (F64, F64) {
  box = tab.bounding_box(target)
  (box.x + box.width / 2.0, box.y + box.height / 2.0)
}
