import random { Rng }
import ./card { Card, Turn }
import ./chord
import ./design { Plan }
import ./piece { Piece }
import ./samples { song }

// The first card gains two quarter turns in each pass, and the second loses one.
const drifting = Design {
  cards: [
    Card { threads: [:c4, :e4, :g4, :a4], slant: :s, group: 0 },
    Card { threads: [:c3, :d3, :g3, :a3], slant: :z, group: 2 },
  ],
  sections: [[[:forward, :forward, :back, :rest], [:forward, :back, :rest, :back]]],
  twist_limit: 3,
}

fn woven(design: Design, rows: Int) -> Loom {
  var loom = Loom(design)
  for _ in 0..rows { _ = loom.weave() }
  loom
}

test "each card follows its own group's turns" {
  loom = woven(drifting, 2)
  expect loom.belt.map(row => row.yarns()) == [[:e4, :a3], [:g4, :a3]]
  expect loom.twists() == [2, -1]
}

test "a pass is finished before the cards are unwound, and then the plan starts again" {
  expect woven(drifting, 3).unwinding.is_empty()
  expect woven(drifting, 4).unwinding.size == 4
  expect woven(drifting, 8).twists() == [0, 0]
  loom = woven(drifting, 9)
  expect loom.belt.filter(row => row.unwinds()).map(row => row.number) == [5, 6, 7, 8]
  expect loom.belt[8].stitches == loom.belt[0].stitches
}

test "a twist that just meets the limit is unwound" {
  expect woven(Design { ..drifting, twist_limit: 2 }, 2).unwinding.size == 2
}

test "a plan that undoes its own twist is never interrupted" {
  loom = woven(Design { ..drifting, sections: [[[:forward; 4], [:back; 4]]], twist_limit: 1 }, 10)
  expect not loom.belt.any(row => row.unwinds())
}

test "rethreading during a passage composes the rest of it for the new notes" {
  var loom = woven(drifting, 4), changed = drifting
  changed.cards[1].threads = [:f3, :f3, :f3, :g3]
  loom.revise(changed)
  while not loom.unwinding.is_empty() {
    row = loom.weave()
    expect not chord.clashes(row.yarns())
  }

  expect loom.twists() == [0, 0]
}

test "cutting the plan short ends the pass, and unwinds if that's due" {
  var loom = woven(drifting, 3)
  loom.revise(Design { ..drifting, sections: [[[:forward; 4]]] })
  expect loom.next_step == 0 and loom.unwinding.size == 3
}

test "only the newest rows are kept, but every turn is counted" {
  loom = woven(drifting, 99)
  expect loom.belt.size == rows_kept and loom.belt[0].number == 60
  expect loom.tallies[0].forward == 51 and loom.tallies[0].back == 48
}

// Section A leaves twists of +3 and 0. B adds +1 and −2, which meets the limit.
const aba = song("_fr-bb-rr-rr.ABA.4")

// How many rows of unwinding come next, and then the entry and the step that follow them.
fn coming(take loom: Loom) -> (Int, Int, Int) {
  var rows = 0
  loop {
    if loom.weave().place is some(place) { return (rows, place.entry, place.step) }
    rows += 1
  }
}

fn revised(design: Design, rows: Int, next: Design) -> Loom {
  var loom = woven(design, rows)
  loom.revise(next)
  loom
}

test "a second entry that's added between passes waits for the twist to be unwound" {
  expect coming(revised(song(".4"), 3, song(".AA.4"))) == (3, 0, 0)
  expect coming(revised(song(".4"), 2, song(".AA.4"))) == (0, 0, 2)
}

test "after Unwind now, a broken entry starts again, or else the one that was due follows" {
  (rows, next) = each((4, (4, 1, 0)), (3, (3, 1, 0)), (2, (2, 0, 0)), (11, (2, 2, 0)))
  var loom = woven(aba, rows)
  loom.unwind()
  expect coming(loom) == next
}

test "if the step that's due is taken away, its entry ends there" {
  expect coming(revised(aba, 4, song("_f-b-r-r.ABA.4"))) == (4, 2, 0)
  expect coming(revised(aba, 4, song("_f-b-r-r.ABA.5"))) == (0, 2, 0)
  expect coming(revised(aba, 4, song("_f-b-r-r.AB.5"))) == (4, 0, 0)
}

test "if the entry that's due is taken away, the order ends there" {
  expect coming(revised(aba, 10, song("_fr-bb-rr-rr.AB.4"))) == (1, 0, 0)
  expect coming(revised(aba, 10, song("_fr-bb-rr-rr.A.4"))) == (0, 0, 0)
}

test "an unwinding is finished though the entry that was to follow it is taken away" {
  expect coming(revised(aba, 6, song("_fr-bb-rr-rr.A.24"))) == (3, 0, 0)
}

test "an entry that's changed carries on from the same step of its new section" {
  var loom = revised(aba, 4, song("_fr-bb-rr-rr.AAA.4"))
  expect loom.weave().place == Place { entry: 1, section: 0, step: 1 }
  expect loom.twists() == [5, -2]
}

fn turned(design: Design, rows: Int, card: Int, turns: [HandTurn]) -> Loom {
  var loom = woven(design, rows)
  for turn in turns { expect loom.turn_by_hand(card, turn) is not none }
  loom
}

test "a hand stops at 24 either way, and can bring back a card that the plan took further" {
  (out, home) = each((HandTurn(:forward), HandTurn(:back)), (HandTurn(:back), HandTurn(:forward)))
  var loom =
    turned(Design { ..drifting, sections: [List.filled(4, [out; 4])] }, 1, 0, List.filled(23, out))
  expect loom.turn_by_hand(0, out) is none and loom.twists()[0] == 24 * out.twist
  for _ in 0..2 { _ = loom.weave() }
  expect loom.turn_by_hand(0, out) is none and loom.twists()[0] == 26 * out.twist
  expect loom.turn_by_hand(0, home) is not none and loom.twists()[0] == 25 * out.twist
}

test "a hand that takes a card to the limit starts an unwinding only between entries" {
  expect coming(turned(aba, 3, 0, [:forward])) == (4, 1, 0)
  expect coming(turned(aba, 3, 1, [:forward])) == (0, 1, 0)
  expect coming(turned(aba, 2, 0, [:forward, :forward, :forward])) == (0, 0, 2)
}

test "a turn by hand is unwound before a longer order begins, but a lone entry keeps it" {
  expect coming(turned(aba, each(0, 15), 1, [:back])) == (1, 0, 0)
  expect coming(turned(song(".4"), 0, 1, [:back])) == (0, 0, 0)
}

test "a passage still ends at zero after a turn by hand, even one before its last row" {
  var loom = turned(aba, each(5..9), each(0, 1), [each(HandTurn(:forward), HandTurn(:back))])
  while not loom.unwinding.is_empty() { _ = loom.weave() }
  expect loom.twists() == [0, 0] and coming(loom) == (0, 2, 0)
}

test "turning back calls off an unwinding only if no twist is left" {
  expect coming(turned(aba, 3, 0, [:forward, :back])) == (3, 1, 0)
  expect coming(turned(aba, 0, 0, [:forward, :back])) == (0, 0, 0)
}

// It's kept small, so that limits are met and twists cancel often.
fn small_design(edit rng: Rng) -> Design {
  var sections = List<Plan>()
  for _ in 0..1 + rng.below(3) {
    sections.push(List.filled_by(1 + rng.below(3), _ => {
      [Turn.all[rng.below(3)], :rest, Turn.all[rng.below(3)], :rest]
    }))
  }

  order = List.filled_by(1 + rng.below(4), _ => Section(rng.below(sections.size)))
  Design { cards: drifting.cards, sections, order, twist_limit: 1 + rng.below(5) }
}

// README.md's rules for the order, unwinding and turns by hand, with no loom. How a passage gets
// the cards home is left to the composer.
data Model {
  design: Design,
  twists: List<Int> = [0, 0],
  entry: Int = 0,
  step: Int = 0,
  is_unwinding: Bool = false,
}

fn Model.settle(edit self) {
  order = copy @design.order
  if @entry < order.size and @step >= @design.sections[order[@entry]].size {
    @entry += 1
    @step = 0
  }

  if @entry >= order.size {
    @entry = 0
    @step = 0
  }

  if @step > 0 { return }
  if @twists.any(twist => twist.abs() >= @design.twist_limit) { @is_unwinding = true }
  if order.size >= 2 and @entry == 0 and @twists != [0, 0] { @is_unwinding = true }
}

fn Model.expect_row(edit self, row: Row, loom: Loom) {
  if @is_unwinding {
    expect row.unwinds()
    @twists = loom.twists()
    @is_unwinding = @twists != [0, 0]
    return
  }

  section = @design.order[@entry]
  expect row.place == Place { entry: @entry, section, step: @step }
  for at, card in @design.cards {
    @twists[at] += @design.sections[section][@step][card.group].twist
  }

  expect loom.twists() == @twists
  @step += 1
  @settle()
}

// Returns whether the turn is made.
fn Model.turn_by_hand(edit self, card: Int, turn: Turn) -> Bool {
  to = @twists[card] + turn.twist
  if to.abs() > 24 and to.abs() > @twists[card].abs() { return false }
  @twists[card] = to
  if @twists == [0, 0] { @is_unwinding = false }
  @settle()
  true
}

test "whatever is edited or turned, the loom keeps the rules, and its mark is never wrong" (
  seed: u32,
) {
  var rng = random.new(seed)
  first = small_design(edit rng)
  var loom = Loom(first), model = Model { design: first }, has_begun = false
  for _ in 0..160 {
    match rng.below(14) {
      0 => {
        model.design = small_design(edit rng)
        model.settle()
        loom.revise(model.design)
        has_begun = false
      }
      1 => if loom.is_twisted() {
        model.is_unwinding = true
        model.step = 0
        loom.unwind()
        has_begun = false
      }
      2 | 3 => {
        (card, turn) = (rng.below(2), HandTurn(if rng.below(2) == 0 { :forward } else { :back }))

        // Now and then it's turned for long enough to be refused.
        for _ in 0..if rng.below(20) == 0 { 30 } else { 1 } {
          is_made = model.turn_by_hand(card, turn)
          expect (loom.turn_by_hand(card, turn) is not none) == is_made
          expect loom.twists() == model.twists
          if is_made { has_begun = false }
        }
      }
      else => {
        if model.entry == 0 and model.step == 0 and model.twists == [0, 0] { has_begun = true }
        model.expect_row(loom.weave(), loom)
        if has_begun { expect loom.mark is not none }
      }
    }

    if loom.mark is some(number) {
      (shown, newest) = (Piece(loom.design).rows[number - 1], loom.belt[loom.belt.size - 1])
      expect shown.stitches == newest.stitches and shown.place == newest.place
      expect woven(loom.design, number).twists() == loom.twists()
    }
  }
}
