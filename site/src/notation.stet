// A design as one line of text, for links, for saving and for the ready-made patterns.
//
// Dots separate the cards, the sections, the order, the twist limit, the tempo and the touch. So
// "c3e4g4a5s1-a3a3a3a3z2.fb-ff-rr-rr_r-b-r-r.ABA.16.80.roll" has two cards, each with its four
// yarns, its slant and its group, and then each group's turns in sections of two steps and one.
//
// A design that's just section A, once, leaves out its order, as all did before there were
// sections.
import ./card { Card, Group, Slant, Turn, group_count }
import ./design { Design, Order, Pack, Plan, Section, Sections, Tempo, Touch, TwistLimit, letter }
import ./yarn { Yarn }

pub fn write(design: Design) -> Text {
  cards = design.cards.map(write_card).join("-")
  sections = design.sections.map(write_plan).join("_")
  is_plain = design.sections.size == 1 and design.order.size == 1
  order = if is_plain { "" } else { ".{design.order.map(letter).join("")}" }
  "{cards}.{sections}{order}.{design.twist_limit}.{design.tempo}.{design.touch.name}"
}

fn write_plan(plan: Plan) -> Text {
  List.filled_by(group_count, group => write_turns(plan, group)).join("-")
}

fn write_card(card: Card) -> Text {
  yarns = card.threads.map(yarn => yarn.name).join("")
  "{yarns}{card.slant.name}{card.group + 1}"
}

fn write_turns(plan: Plan, group: Group) -> Text { plan.map(step => initial(step[group])).join("") }

fn initial(turn: Turn) -> Text { turn.name.first_bytes(1) }

// The text may come from anywhere. This returns none unless it's a whole design within the limits.
pub fn parse(text: Str) -> Design? {
  var parts = text.split('.').list()
  if parts.size == 5 and not parts[1].has('_') { parts.insert(2, "A") }
  [cards, sections, entries, twist_limit, tempo, touch] = parts else return none
  var pack = List<Card>(), plans = List<Plan>(), order = List<Section>()
  for word in cards.split('-') { pack.push(try parse_card(word)) }
  for word in sections.split('_') { plans.push(try parse_plan(word)) }
  for entry in entries.bytes { order.push(try Section.of(Int(entry) - Int('A'))) }
  if order.any(section => section >= plans.size) { return none }

  Design {
    cards: try Pack.of(pack),
    sections: try Sections.of(plans),
    order: try Order.of(order),
    twist_limit: try TwistLimit.of(try twist_limit.to_int()),
    tempo: try Tempo.of(try tempo.to_int()),
    touch: try Touch.from_name(touch),
  }
}

fn parse_card(word: Str) -> Card? {
  if word.size != 10 { return none }
  yarns = word.bytes[..8].chunks(2).filter_map(pair => Yarn.from_name(try pair.utf8()))
  [a, b, c, d] = yarns else return none
  slant = try Slant.from_name("{Char(word[8])}")
  group = try Group.of(Int(word[9]) - Int('1'))
  Card { threads: [a, b, c, d], slant, group }
}

fn parse_plan(text: Str) -> Plan? {
  words = text.split('-').list()
  if words.size != group_count or words.any(word => word.size != words[0].size) { return none }
  var steps = List.filled(words[0].size, [Turn.rest; 4])
  for group, word in words {
    for step, byte in word.bytes {
      steps[step][group] = try Turn.all.first_where(turn => initial(turn) == "{Char(byte)}")
    }
  }

  Plan.of(steps)
}
