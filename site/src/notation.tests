const sample = "c3e4g4a5s1-a3a3a3a3z2.fb-ff-rr-rr.16.80.roll"
const with_sections = "c3e4g4a5s1-a3a3a3a3z2.fb-ff-rr-rr_r-b-r-r.ABA.16.80.roll"

test "text from before there were sections is section A alone, and is written as it was" {
  expect parse(sample).map(design => write(design)) == sample
  expect parse(sample) == Design {
    cards: [
      Card { threads: [:c3, :e4, :g4, :a5], slant: :s, group: 0 },
      Card { threads: [:a3; 4], slant: :z, group: 1 },
    ],
    sections: [[[:forward, :forward, :rest, :rest], [:back, :forward, :rest, :rest]]],
    order: [0],
    twist_limit: 16,
    tempo: 80,
    touch: :roll,
  }
}

test "the sample with sections means what the comment says" {
  design = parse(with_sections) else panic("it's refused")
  expect design.sections.map(plan => plan.size) == [2, 1] and design.order == [0, 1, 0]
  expect design.sections[1] == [[:rest, :back, :rest, :rest]]
}

test "every design reads back as it was written" (design: Design) {
  expect parse(write(design)) == design
}

test "text that's cut short is refused" {
  text = each(sample, with_sections)
  for size in 0..text.size { expect parse(text.first_bytes(size)) is none }
}

test "a part that's misspelled or out of range is refused" {
  (good, bad) = each(
    ("e4", "h4"),
    ("e4", "é"),
    ("s1", "s5"),
    ("s1", "s0"),
    ("z2", "x2"),
    ("fb", "fx"),
    ("fb", "fbf"),
    ("fb", "fb-fb"),
    ("fb-ff-rr-rr", "---"),
    (".16.", ".0."),
    (".16.", ".25."),
    (".80.", ".0."),
    (".80.", ".201."),
  )
  expect parse(sample.replace(good, bad)) is none
}

fn with_steps(count: Int) -> Text {
  sample.replace("fb-ff-rr-rr", List.filled(4, "f".repeat(count)).join("-"))
}

test "sixteen cards or steps are allowed, and no more" {
  expect parse("a3a3a3a3z2-".repeat(14) + sample) is not none
  expect parse("a3a3a3a3z2-".repeat(15) + sample) is none
  expect parse(with_steps(16)) is not none
  expect parse(with_steps(17)) is none
}

test "an order has one to eight entries, and names only the sections that there are" {
  for order in ["B", "AA", "ABABABAB"] {
    expect parse(with_sections.replace("ABA", order)) is not none
  }

  for order in ["", "ABABABABA", "ABC", "E", "@", "aba", "A-B", "é"] {
    expect parse(with_sections.replace("ABA", order)) is none
  }

  expect parse(with_sections.replace(".ABA", "")) is none
}

test "four sections are allowed, and no more, and each has one to sixteen steps" {
  expect parse(with_sections.replace("_r-b-r-r", "_r-b-r-r".repeat(3))) is not none
  expect parse(with_sections.replace("_r-b-r-r", "_r-b-r-r".repeat(4))) is none
  for steps in [0, 1, 16, 17] {
    plan = List.filled(4, "f".repeat(steps)).join("-")
    expect (parse(with_sections.replace("r-b-r-r", plan)) is none) == (steps is 0 | 17)
  }
}
