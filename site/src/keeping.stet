// Keeps the player's design in the browser, and carries a design in a link.
import browser
import router
import storage
import ./design { Design }
import ./notation

live stored = storage.slot<Text>("card-woven-chords.design", "")

pub live saved = notation.parse(@stored.value)

live plain_address: Text = router.url.cut('#').0

pub fn save(design: Design) {
  @stored.set(notation.write(design))

  // A link's design is taken out of the address, or a reload would bring it back over this one.
  if not router.fragment().is_empty() and Href.on_this_site(@plain_address) is some(plain) {
    router.replace(plain)
  }
}

pub fn link_to(design: Design) -> Text {
  "{window.origin}{@plain_address}#{notation.write(design)}"
}
