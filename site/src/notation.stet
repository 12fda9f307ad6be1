// A design as one line of text, for links, for saving and for the ready-made patterns.
//
// Dots separate the cards, the plan, the twist limit, the tempo and the touch. So
// "c3e4g4a5s1-a3a3a3a3z2.fb-ff-rr-rr.16.80.roll" has two cards, each with its four yarns, its slant
// and its group, and then each group's turns in a plan of two steps.
import ./card { Card, Group, Slant, Turn, group_count }
import ./design { Design, Pack, Plan, Step, Tempo, Touch, TwistLimit }
import ./yarn { Yarn }

pub fn write(design: Design) -> Text {
  cards = design.cards.map(write_card).join("-")
  plan = List.filled_by(group_count, group => write_turns(design.plan, group)).join("-")
  "{cards}.{plan}.{design.twist_limit}.{design.tempo}.{design.touch.name}"
}

fn write_card(card: Card) -> Text {
  yarns = card.threads.map(yarn => yarn.name).join("")
  "{yarns}{card.slant.name}{card.group + 1}"
}

fn write_turns(plan: Plan, group: Group) -> Text { plan.map(step => initial(step[group])).join("") }

fn initial(turn: Turn) -> Text { turn.name.first_bytes(1) }

// The text may come from anywhere. This returns none unless it's a whole design within the limits.
pub fn parse(text: Str) -> Design? {
  [cards, plan, twist_limit, tempo, touch] = text.split('.').list() else return none
  var pack = List<Card>()
  for word in cards.split('-') { pack.push(try parse_card(word)) }

  Design {
    cards: try Pack.of(pack),
    plan: try parse_plan(plan),
    twist_limit: try TwistLimit.of(try twist_limit.to_int()),
    tempo: try Tempo.of(try tempo.to_int()),
    touch: try Touch.from_name(touch),
  }
}

fn parse_card(word: Str) -> Card? {
  if word.size != 10 { return none }
  yarns = word.bytes[..8].chunks(2).filter_map(pair => Yarn.from_name(try pair.utf8()))
  [a, b, c, d] = yarns else return none
  slant = try Slant.from_name("{Char(word[8])}")
  group = try Group.of(Int(word[9]) - Int('1'))
  Card { threads: [a, b, c, d], slant, group }
}

fn parse_plan(text: Str) -> Plan? {
  words = text.split('-').list()
  if words.size != group_count or words.any(word => word.size != words[0].size) { return none }
  var steps = List.filled(words[0].size, [Turn.rest; 4])
  for group, word in words {
    for step, letter in word.bytes {
      steps[step][group] = try Turn.all.first_where(turn => initial(turn) == "{Char(letter)}")
    }
  }

  Plan.of(steps)
}
