// Keeps the player's designs in the browser, and carries a design in a link.
import browser
import json { Json }
import router
import storage
import ./design { Design }
import ./notation

const designs_kept = 1000

live stored = storage.slot<Text>("card-woven-chords.design", "")

// The designs that were saved last, by any tab. Each is here once, and the newest is at the end.
data Recent { texts: List<Text> = [] }
Recent is Json

live recent = storage.slot("card-woven-chords.recent", Recent {})

pub live saved = notation.parse(@stored.value)

// The designs that were saved before the present one, from the oldest on.
pub fn earlier() -> List<Design> {
  @recent.value.texts.filter(text => text != @stored.value).filter_map(text => notation.parse(text))
}

fn remember(edit texts: List<Text>, text: Str) {
  texts.retain(other => other != text)
  texts.push(text)
  if texts.size > designs_kept { _ = texts.remove(0) }
}

live plain_address: Text = router.url.cut('#').0

pub fn save(design: Design) {
  (replaced, text) = (@stored.found, notation.write(design))
  @recent.change(it => {
    // An older version of the page may have saved this one, and kept no list.
    if replaced is some(was) { remember(edit it.texts, was) }
    remember(edit it.texts, text)
  })

  // The slot tells the player if there's no room, and what was saved before then stays.
  if @recent.has_failed { return }
  @stored.set(text)

  // A link's design is taken out of the address, or a reload would bring it back over this one.
  if not router.fragment().is_empty() and Href.on_this_site(@plain_address) is some(plain) {
    router.replace(plain)
  }
}

pub fn link_to(design: Design) -> Text {
  "{window.origin}{@plain_address}#{notation.write(design)}"
}
