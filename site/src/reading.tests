// Reads the page's drawings and sounds back, for the page tests.
import test_tabs { BrowserTab, css }
import ./speaker { Speaker }
import ./strum { Pluck }
import ./yarn { Yarn }

// The yarns of a drawn row, going by their colors alone.
pub fn yarns_in(tab: BrowserTab, row: Str) -> List<Yarn> {
  var yarns = List<Yarn>()
  for place in 1..=tab.count(css("{row} .stitches path")) {
    fill = tab.attribute(css("{row} .stitches path:nth-child({place})"), "fill") else ""
    yarns.push(
      Yarn.all.first_where(yarn => "{yarn.color}" == fill) else panic("no yarn has that color")
    )
  }

  yarns
}

pub fn newest_row(tab: BrowserTab) -> List<Yarn> { yarns_in(tab, ".belt .newest") }

pub fn twists(tab: BrowserTab) -> List<Text> { tab.texts(css(".warp .twist")) }

pub fn belt_name(tab: BrowserTab) -> Text { tab.name_of(css(".belt")) }

// Stands in for the loudspeaker. What it was given is in `Speaker.play.calls`.
pub data Listener {}

pub Listener is Speaker {
  fn play(self, _plucks: [Pluck], _lead: F64) {}
}
