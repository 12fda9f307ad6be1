// The changes that a player can make to a design. One that would pass a limit does nothing.
import ./card { Card, Group, Hole, Turn, group_count }
import ./design { Design, Plan, Section, max_cards, max_entries, max_sections, max_steps }
import ./yarn { Yarn }

pub type CardChange = thread(hole: Hole, yarn: Yarn) | flip | regroup

// With `is_mirrored`, the card that's as far from the other edge is changed to match.
pub fn change_card(edit design: Design, at: Int, change: CardChange, is_mirrored: Bool) {
  require 0 <= at < design.cards.size

  was = copy design.cards[at]
  twin = if is_mirrored { design.cards.size - 1 - at } else { at }

  // The twin is changed first, since it may be the card itself.
  match change {
    :thread(hole, yarn) => {
      design.cards[twin].threads[hole] = yarn
      design.cards[at].threads[hole] = yarn
    }
    :flip => {
      design.cards[twin].slant = was.slant
      design.cards[at].slant = was.slant.flipped()
    }
    :regroup => {
      group = (was.group + 1) % group_count
      design.cards[twin].group = group
      design.cards[at].group = group
    }
  }
}

pub fn can_widen(design: Design) -> Bool { design.cards.size + 2 <= max_cards }

pub fn can_narrow(design: Design) -> Bool { design.cards.size > 2 }

// Adds a copy of the card at each edge, so that a symmetrical belt stays so.
pub fn widen(edit design: Design) {
  if not can_widen(design) { return }
  var cards: List<Card> = design.cards
  cards.push(cards[cards.size - 1].mirrored())
  cards.insert(0, cards[0].mirrored())
  design.cards = cards
}

pub fn narrow(edit design: Design) {
  if can_narrow(design) { design.cards = design.cards[1..design.cards.size - 1].list() }
}

table next_choice(turn: Turn) -> Turn {
  :forward => :back
  :back    => :rest
  :rest    => :forward
}

pub fn cycle_turn(edit plan: Plan, step: Int, group: Group) {
  plan[step][group] = next_choice(plan[step][group])
}

// The new step repeats the last one.
pub fn add_step(edit plan: Plan) {
  if plan.size < max_steps { plan = plan + [plan[plan.size - 1]] }
}

pub fn remove_step(edit plan: Plan) {
  if plan.size > 1 { plan = plan[..plan.size - 1].list() }
}

pub fn can_add_section(design: Design) -> Bool { design.sections.size < max_sections }

// The new section is a copy of this one, and takes the next letter.
pub fn add_section(edit design: Design, copied: Section) {
  if can_add_section(design) { design.sections.push(copy design.sections[copied]) }
}

// The order can't be left empty.
pub fn can_remove_section(design: Design, section: Section) -> Bool {
  design.order.any(named => named != section)
}

// Its entries go with it, and each later section moves up a letter.
pub fn remove_section(edit design: Design, section: Section) {
  if not can_remove_section(design, section) { return }
  kept = design.order.filter(named => named != section)
  design = Design {
    ..design,
    sections: design.sections[..section] + design.sections[section + 1..],
    order: kept.map(named => Section(if named > section { named - 1 } else { named })),
  }
}

pub fn add_entry(edit design: Design, section: Section) {
  if design.order.size < max_entries { design.order.push(section) }
}

pub fn remove_entry(edit design: Design, entry: Int) {
  if design.order.size > 1 { _ = design.order.remove(entry) }
}

// A figure sets all of one group's turns at once.
pub table Figure | label: Str {
  all_forward    | "Always forward"
  all_back       | "Always back"
  four_and_four  | "Four forward, four back"
  half_speed     | "Turn, rest, turn, rest"
  reversed       | "Reverse each turn"
  delayed        | "Move one step later"
}

pub fn apply_figure(edit plan: Plan, group: Group, figure: Figure) {
  was = plan.map(step => step[group])
  for step in 0..was.size { plan[step][group] = figure.turn_at(step, was) }
}

fn Figure.turn_at(self, step: Int, was: [Turn]) -> Turn {
  match self {
    :all_forward => :forward
    :all_back => :back
    :four_and_four => if step % 8 < 4 { :forward } else { :back }
    :half_speed => if step % 2 == 0 { :forward } else { :rest }
    :reversed => was[step].opposite()
    :delayed => was[(step - 1).floor_mod(was.size)]
  }
}
