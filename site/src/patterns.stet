// Ready-made designs to start from.
import ./card
import ./design { Design }
import ./notation

pub data Pattern { key name: Text, about: Text, design: Design }

pub const all: List<Pattern> = [
  Pattern {
    name: "Madder Diamonds",
    about: "Four chords over a wandering bass",
    design: symmetrical(
      "a3f3c3g3s2-a3f3c3g3z2-e5c4c3g3s1-c4c5c4g3s1-a3c4e5d4s1-c4a3c4d5s1-e5c4c3d4s1"
        + ".ffffbbbbffffffbb-ffffbbbbffffffff-ffffffffffffffff-bbbbffffbbbbffff.16.60.roll"
    ),
  },
  Pattern {
    name: "Ram's Horns",
    about: "Two pairs of cards turn against the rest",
    design: symmetrical(
      "d3a3d3a3z2-d5e4g3a3s1-a3e5d4a3s3-f3a3d5e4s3-d4a3b3e5s1-d5e4g3a3s1"
        + ".ffffffff-ffffbbbb-ffffbbbb-bbbbbbbb.24.90.strum"
    ),
  },
  Pattern {
    name: "River Harp",
    about: "Slow ripples of blue and green",
    design: written(
      "a3f3g3g3z2-a5a4g3g4s1-a4a5g4g3s1-a3f4g5a4s1-a4f3g4g5s1-e5f4g3g4s1-a4c5g4a3s1-a3a4e5g4s1-a4a3g4d5s1-a3f3c3g3s2"
        + ".ffffffbbbbff-ffffffbbbbbb-ffffffffffff-frfrfrfrfrfr.12.45.harp"
    ),
  },
  Pattern {
    name: "Bramble",
    about: "A thorny plan that takes clever unwinding",
    design: symmetrical(
      "g3f3g3a3z2-b5a4g3a3s1-g3a5b4a3s1-g3f3b5a4s3-b4f3g3c5s3-d5f4g3a3s4"
        + ".ffffffbb-ffffbbbb-bbffffff-ffrrffrf.15.70.roll"
    ),
  },
  Pattern {
    name: "Weaver's Song",
    about: "Verse, chorus and bridge, in three sections",
    design: symmetrical(
      "c3g3a3f3z2-c5b4a3a3s1-e4d5c5f3s1-g3d4e5c5s1-c3g3e4a5s3-e5g3a3c4s3"
        + ".ffffffff-ffffffff-ffffffff-rrrrrrrr"
        + "_bbbbffff-bbbbffff-bbbbffff-rrrrrrrr"
        + "_brbrbrbr-brbrbrbr-brbrbrbr-rrrrrrrr"
        + ".ABABCB.24.85.roll"
    ),
  },
  Pattern {
    name: "First Lesson",
    about: "Four cards and three notes, to build on",
    design: symmetrical(
      "c3e4g5e4s1-e4c3e4g5s1" + ".ffffffbb-ffffffff-ffffbbbb-frfrfrfr.12.80.harp"
    ),
  },
]

fn written(text: Str) -> Design { notation.parse(text) else panic("a pattern is misspelled") }

// The text gives half of the cards, from an edge of the belt to its middle.
fn symmetrical(text: Str) -> Design {
  half = written(text)
  Design { ..half, cards: card.with_mirror_image(half.cards) }
}
