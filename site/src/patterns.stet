// Ready-made designs to start from.
import ./design { Design, Pack }
import ./notation

pub data Pattern { key name: Text, about: Text, design: Design }

pub const all: List<Pattern> = [
  Pattern {
    name: "Madder Diamonds",
    about: "Four chords over a wandering bass",
    design: symmetrical(
      "a3f3c3g3s2-a3f3c3g3z2-e5c4c3g3s1-c4c5c4g3s1-a3c4e5d4s1-c4a3c4d5s1-e5c4c3d4s1"
        + ".ffffbbbbffffffbb-ffffbbbbffffffff-ffffffffffffffff-bbbbffffbbbbffff.16.60.roll"
    ),
  },
]

// The text gives half of the cards, from an edge of the belt to its middle.
fn symmetrical(text: Str) -> Design {
  half = notation.parse(text) else panic("a pattern is misspelled")
  cards = half.cards + half.cards.reversed().map(card => card.mirrored())
  Design { ..half, cards: Pack.of(cards) else panic("a pattern is too wide") }
}
