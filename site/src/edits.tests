test "narrowing takes back a widening" (design: Design) {
  var changed = design
  widen(edit changed)
  if can_widen(design) { narrow(edit changed) }
  expect changed == design
}

test "a middle card, which is its own twin, is changed just once" {
  var design = Design {
    cards: [Card { threads: [:c3; 4], slant: :s, group: 3 }],
    sections: [[[:rest; 4]]],
  }

  change_card(edit design, 0, :flip, true)
  change_card(edit design, 0, :regroup, true)
  expect design.cards[0].slant == :z and design.cards[0].group == 0
}

test "removing a section leaves the other entries weaving what they did" (design: Design) {
  for section in 0..design.sections.size {
    var changed = design
    remove_section(edit changed, section)
    kept = design.order.filter(named => named != section)
    if kept.is_empty() {
      expect changed == design
    } else {
      expect changed.sections.size == design.sections.size - 1
      expect changed.order.map(named => changed.sections[named])
        == kept.map(named => design.sections[named])
    }
  }
}
