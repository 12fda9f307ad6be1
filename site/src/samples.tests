// The designs that several files of tests share.
import ./design { Design }
import ./notation

// These are in groups I and II.
const two_cards = "c3e4g4a5s1-d4g3a3c5z2"

// A pass of A adds twists of +3 and 0 to the two cards, and a pass of B adds +1 and −2.
const section_a = "fff-fbr-rrr-rrr"
const section_b = "fr-bb-rr-rr"

// The two cards, with section A alone.
pub fn two_cards_link(limit: Int = 24, tempo: Int = 80) -> Text {
  "/#{two_cards}.{section_a}.{limit}.{tempo}.roll"
}

// The two cards, with sections A and B in this order.
pub fn order_link(order: Str, limit: Int) -> Text {
  "/#{two_cards}.{section_a}_{section_b}.{order}.{limit}.80.roll"
}

// The two cards and section A. `rest` has any other sections, the order and the limit, as in a
// link.
pub fn song(rest: Str) -> Design {
  notation.parse("{two_cards}.{section_a}{rest}.80.roll") else panic("it's misspelled")
}

// Four sections and eight entries, which is the most of each.
pub const full_order_link = "/#{two_cards}.f-b-r-r_{section_b}_b-f-r-r_r-r-r-r.ABCDABCD.2.80.roll"

// One card, which takes 24 passes to reach its limit.
pub const long_link =
  "/#c3e4g4a5s1.frrrrrrrrrrrrrrr-rrrrrrrrrrrrrrrr-rrrrrrrrrrrrrrrr-rrrrrrrrrrrrrrrr.24.80.roll"

// One card, which undoes its own twist.
pub const friends_link = "/#c3e4g4a5s1.fb-ff-rr-rr.16.80.roll"

// This many cards, all alike and in group I.
pub fn like_cards(count: Size) -> Text { List<Text>.filled(count, "c3e4g4a5s1").join("-") }

// Sixteen cards, none of which turns but by hand.
pub const resting_link = "/#{like_cards(16)}.r-r-r-r.24.80.roll"
