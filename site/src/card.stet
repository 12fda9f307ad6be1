// One weaving card: how it's threaded, how it has been turned, and the stitch that it makes.
import ./yarn { Yarn }

pub const hole_count = 4
pub const group_count = 4

pub type Hole = Int where 0 <= it < hole_count
pub type Group = Int where 0 <= it < group_count

// Groups have Roman numerals, since letters are notes and digits are holes.
pub fn group_name(group: Group) -> Text { ["I", "II", "III", "IV"][group] }

// `twist` is what a turn adds to the twist behind the card.
pub table Turn | twist: Int {
  forward      | 1
  back         | -1
  rest         | 0
}

pub fn Turn.opposite(self) -> Turn {
  match self {
    :forward => :back
    :back => :forward
    :rest => :rest
  }
}

// Threads enter a card from one face or the other, which weavers call S and Z.
pub type Slant = s | z

pub fn Slant.flipped(self) -> Slant {
  if self == :s { :z } else { :s }
}

pub data Card { threads: [Yarn; 4], slant: Slant, group: Group }

// The card that mirrors this one across the middle of a belt.
pub fn Card.mirrored(self) -> Card { Card { ..self, slant: @slant.flipped() } }

pub fn with_mirror_image(half: [Card]) -> List<Card> {
  half + half.reversed().map(card => card.mirrored())
}

// Four quarter turns make a whole one, so the twist alone says which hole is on top.
pub fn top_hole(twist: Int) -> Hole { twist.floor_mod(hole_count) }

pub fn Card.top_thread(self, twist: Int) -> Yarn { @threads[top_hole(twist)] }

pub fn signed(twist: Int) -> Text {
  if twist > 0 { "+{twist}" } else if twist < 0 { "−{-twist}" } else { "0" }
}

// The turns that a card has made since its belt was begun.
pub type Tally { pub readonly forward: Int, pub readonly back: Int, pub readonly twist: Int }
  claim @twist == @forward - @back

pub fn Tally.new() -> Tally { Tally { forward: 0, back: 0, twist: 0 } }

pub fn Tally.after(self, turn: Turn) -> Tally {
  claim result.forward == @forward + (if turn == :forward { 1 } else { 0 })
  claim result.back == @back + (if turn == :back { 1 } else { 0 })

  // A quarter turn always brings a different hole to the top, and a rest never does.
  claim (top_hole(result.twist) == top_hole(@twist)) == (turn == :rest)

  match turn {
    :forward => Tally { ..self, forward: @forward + 1, twist: @twist + 1 }
    :back => Tally { ..self, back: @back + 1, twist: @twist - 1 }
    :rest => self
  }
}

pub type HandTurn = Turn where it != :rest

// A hand can take a card this many quarter turns from zero. The plan can take it further.
pub const hand_limit = 24

pub fn Tally.allows(self, turn: HandTurn) -> Bool {
  if turn == :forward { @twist < hand_limit } else { @twist > -hand_limit }
}

// How a stitch lies along the belt. A resting card's thread floats straight over the weft.
pub type Lean = rising | falling | level

// A stitch has one yarn, which gives both the color that's drawn and the note that's played.
pub data Stitch { yarn: Yarn, lean: Lean }

table lean_of(slant: Slant, turn: Turn) -> Lean {
  _  | :rest    => :level
  :s | :forward => :falling
  :z | :back    => :falling
  _  | _        => :rising
}

// The stitch that's made by a turn that leaves the card with this twist.
pub fn Card.stitch(self, turn: Turn, twist: Int) -> Stitch {
  Stitch { yarn: @top_thread(twist), lean: lean_of(@slant, turn) }
}
