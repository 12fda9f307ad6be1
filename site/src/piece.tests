import ./notation
import ./samples { song }
import ./yarn { Yarn }

// Follows the order with no loom. It gives the chords that it weaves, and how many of those come
// before each unwinding.
fn follow_order(design: Design) -> (List<List<Yarn>>, List<Int>) {
  var chords = List<List<Yarn>>(), breaks = List<Int>(), twists = List.filled(design.cards.size, 0)
  loop {
    for entry, section in design.order {
      for step in design.sections[section] {
        var tops = List<Yarn>()
        for at, card in design.cards {
          if step[card.group] == :forward { twists[at] += 1 }
          if step[card.group] == :back { twists[at] -= 1 }
          tops.push(card.threads[twists[at].floor_mod(4)])
        }

        chords.push(tops)
      }

      is_last_of_several = entry > 0 and entry == design.order.size - 1
      if twists.any(
        twist => twist.abs() >= design.twist_limit or is_last_of_several and twist != 0
      ) {
        breaks.push(chords.size)
        twists.fill(0)
      }
    }

    if twists.all(twist => twist == 0) { return (chords, breaks) }
  }
}

test "a piece follows its order up to each unwinding, which ends on each card's first hole" (
  design: Design,
) {
  piece = Piece(design)
  (chords, breaks) = follow_order(design)
  expect piece.planned().map(row => row.yarns()) == chords
  var planned = 0, unwound_after = List<Int>()
  for at, row in piece.rows {
    if not row.unwinds() {
      planned += 1
    } else if at == piece.rows.size - 1 or not piece.rows[at + 1].unwinds() {
      unwound_after.push(planned)
      expect row.yarns() == design.cards.map(card => card.threads[0])
    }
  }

  expect unwound_after == breaks
}

test "a pass may go well over the highest limit, and is still unwound with no clash" {
  // The passes leave twists of 16 and then 32, though the first card never has any.
  plan = ["r", "f", "b", "r"].map(turn => turn.repeat(16)).join("-")
  text = "d3d3d3d3s1-d4e4g4g4s2-d4a4a4f4s3.{plan}.24.80.roll"
  piece = Piece(notation.parse(text) else panic("it's misspelled"))
  expect piece.planned().size == 32 and piece.straight_clashes == 8
  expect piece.unwinding().size == 33 and count_clashes(piece.unwinding()) == 0
}

test "packs that only turn forward are unwound with no needless clash" {
  (cards, limit) = each(
    ("g4f3a4b4s1-e4c3d4e4s1-a4c4c3f3s1-b5a4e5e5s1", 18),
    ("c4f4d4c3s1-g3c3g3c4s1-c3b5f4g5s1-d3b4b5e4s1-f5b5b4e5s1-a4c4c5d5s1", 13),
  )
  piece = Piece(notation.parse("{cards}.f-f-f-f.{limit}.80.roll") else panic("it's misspelled"))
  expect count_clashes(piece.unwinding()) == 0
}

// Each row's notes, unless it's in an unwinding.
fn notes_of(rest: Str) -> List<Text> {
  Piece(song(rest)).rows.map(row => {
    if row.unwinds() { "unwinds" } else { row.yarns().map(yarn => yarn.label()).join(" ") }
  })
}

const first_pass: List<Text> = ["E4 G3", "G4 D4", "A5 D4"]

fn unwinding_rows(rows: Size) -> List<Text> { List.filled(rows, "unwinds") }

test "an order of one entry loops until the limit" {
  expect notes_of(".4") == first_pass + ["C3 G3", "E4 D4", "G4 D4"] + unwinding_rows(6)
}

test "an entry that reaches the limit is finished first, and the order ends with no twist" {
  expect notes_of("_fr-bb-rr-rr.ABA.4")
    == first_pass + ["C3 C5", "C3 A3"] + unwinding_rows(4) + first_pass + unwinding_rows(3)
}

test "below the limit, twist is carried from one entry to the next" {
  expect notes_of("_fr-bb-rr-rr.ABA.24")
    == first_pass + ["C3 C5", "C3 A3", "E4 C5", "G4 A3", "A5 A3"] + unwinding_rows(7)
}

test "an order that undoes its own twist has no unwinding" {
  expect notes_of("_bbb-bfr-rrr-rrr.AB.24") == first_pass + ["G4 C5", "E4 D4", "C3 D4"]
}

test "a piece goes on past a middle entry that leaves no twist" {
  expect notes_of("_bbb-bfr-rrr-rrr.ABA.24")[6..] == first_pass + unwinding_rows(3)
}
