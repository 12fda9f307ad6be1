const sample = "c3e4g4a5s1-a3a3a3a3z2.fb-ff-rr-rr.16.80.roll"

test "the sample means what the comment says" {
  expect parse(sample) == Design {
    cards: [
      Card { threads: [:c3, :e4, :g4, :a5], slant: :s, group: 0 },
      Card { threads: [:a3; 4], slant: :z, group: 1 },
    ],
    plan: [[:forward, :forward, :rest, :rest], [:back, :forward, :rest, :rest]],
    twist_limit: 16,
    tempo: 80,
    touch: :roll,
  }
}

test "every design reads back as it was written" (design: Design) {
  expect parse(write(design)) == design
}

test "text that's cut short is refused" {
  expect parse(sample.first_bytes(each(0..sample.size))) is none
}

test "a part that's misspelled or out of range is refused" {
  (good, bad) = each(
    ("e4", "h4"),
    ("e4", "é"),
    ("s1", "s5"),
    ("s1", "s0"),
    ("z2", "x2"),
    ("fb", "fx"),
    ("fb", "fbf"),
    ("fb", "fb-fb"),
    ("fb-ff-rr-rr", "---"),
    (".16.", ".0."),
    (".16.", ".25."),
    (".80.", ".0."),
    (".80.", ".201."),
  )
  expect parse(sample.replace(good, bad)) is none
}

fn with_steps(count: Int) -> Text {
  sample.replace("fb-ff-rr-rr", List.filled(4, "f".repeat(count)).join("-"))
}

test "sixteen cards or steps are allowed, and no more" {
  expect parse("a3a3a3a3z2-".repeat(14) + sample) is not none
  expect parse("a3a3a3a3z2-".repeat(15) + sample) is none
  expect parse(with_steps(16)) is not none
  expect parse(with_steps(17)) is none
}
