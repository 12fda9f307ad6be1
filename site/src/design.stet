// All that a player chooses: the threading, each section's turns, their order, and how it's played.
import ./card { Card, Group, Turn }

pub const max_cards = 16
pub const max_steps = 16
pub const max_sections = 4
pub const max_entries = 8
pub const max_twist_limit = 24
pub const min_tempo = 30
pub const max_tempo = 200

pub type Pack = List<Card> where 1 <= it.size <= max_cards

// A step has a turn for each group of cards.
pub type Step = [Turn; 4]
pub type Plan = List<Step> where 1 <= it.size <= max_steps

// A design has a plan for each section. Its order names them by their places in that list.
pub type Sections = List<Plan> where 1 <= it.size <= max_sections
pub type Section = Int where 0 <= it < max_sections
pub type Order = List<Section> where 1 <= it.size <= max_entries

pub fn letter(section: Section) -> Text { ["A", "B", "C", "D"][section] }

// The cards are unwound when an entry of the order leaves any of them with this much twist.
pub type TwistLimit = Int where 1 <= it <= max_twist_limit

// In rows a minute.
pub type Tempo = Int where min_tempo <= it <= max_tempo

// `spread` is the part of a row's time that the hand takes to cross the threads.
pub table Touch | label: Str | spread: F64 {
  strum         | "Strum"    | 0.14
  roll          | "Roll"     | 0.5
  harp          | "Harp"     | 1.0
}

pub data Design {
  cards: Pack,
  sections: Sections,
  order: Order = [0],
  twist_limit: TwistLimit = 16,
  tempo: Tempo = 80,
  touch: Touch = :roll,
} where order.all(section => section < sections.size)

pub fn Design.plan_of(self, entry: Int) -> read Plan { @sections[@order[entry]] }

// Whether the two differ in nothing but how their rows are played.
pub fn Design.weaves_like(self, other: Design) -> Bool {
  Design { ..self, tempo: other.tempo, touch: other.touch } == other
}

// Whether a section of the design before this one has the same letter here. Letters move only when
// a section is removed or put back.
pub fn Design.keeps_letter(self, section: Section, before: Design) -> Bool {
  @sections.size == before.sections.size or @sections.get(section) == before.sections.get(section)
}

// The twist that one pass through the plan adds to each card of a group.
pub fn twist_per_pass(plan: Plan, group: Group) -> Int { plan.sum(step => step[group].twist) }

pub fn Design.has_cards_in(self, group: Group) -> Bool { @cards.any(card => card.group == group) }
