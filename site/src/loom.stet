// The loom follows a design's plan, row by row, and unwinds the cards when they're too twisted.
import ./card { Stitch, Tally }
import ./chord
import ./composer
import ./design { Design, max_steps, max_twist_limit }
import ./passage { Move, clashing_rows, is_unwinding, straight_back, tightest }
import ./yarn { Yarn }

// Older rows have been wound out of sight, and are forgotten.
pub const rows_kept = 40

// `number` counts from 1. `step` is the plan's step that wove it, or none in an unwinding passage.
pub data Row { key number: Int, stitches: List<Stitch>, step: Int? }

pub fn Row.unwinds(self) -> Bool { @step is none }

pub fn Row.yarns(self) -> List<Yarn> { @stitches.map(stitch => stitch.yarn) }

pub type Loom {
  pub readonly design: Design,
  pub readonly tallies: List<Tally>,
  pub readonly belt: List<Row> = [],
  pub readonly rows_woven: Int = 0,
  pub readonly next_step: Int = 0,
  // What's left of the unwinding passage. It's empty while the plan is being followed.
  pub readonly unwinding: List<Move> = [],
}
  claim @tallies.size == @design.cards.size
  claim 0 <= @next_step < @design.plan.size
  // The belt is the newest rows, in the order they were woven, with none left out.
  claim @belt.size == min(@rows_woven, rows_kept)
  claim every at, row in @belt { row.number == @rows_woven - @belt.size + at + 1 }
  claim @unwinding.is_empty() or is_unwinding(@unwinding, twists_of(@tallies))
  // After a passage, the plan starts from its first step.
  claim @unwinding.is_empty() or @next_step == 0
  // No pass ever begins with a card at the design's limit or over it.
  claim if @unwinding.is_empty() and @next_step == 0 { not is_at_limit(@tallies, @design) }
  // However long the plan is followed, and however it's edited, it can't build up endless twist.
  claim if @unwinding.is_empty() {
    every tally in @tallies { tally.twist.abs() < max_twist_limit + @next_step }
  }

fn twists_of(tallies: [Tally]) -> List<Int> {
  claim result.size == tallies.size
  claim every at, tally in tallies { result[at] == tally.forward - tally.back }

  tallies.map(tally => tally.twist)
}

spec fn is_at_limit(tallies: [Tally], design: Design) -> Bool {
  any tally in tallies { (tally.forward - tally.back).abs() >= design.twist_limit }
}

pub fn Loom.new(take design: Design) -> Loom {
  claim every tally in result.tallies { tally.forward == 0 and tally.back == 0 }
  claim result.design == old design and result.belt.is_empty()
  claim result.next_step == 0 and result.unwinding.is_empty()

  tallies = List.filled(design.cards.size, Tally())
  Loom { design, tallies }
}

pub fn Loom.twists(self) -> List<Int> { twists_of(@tallies) }

pub fn Loom.is_twisted(self) -> Bool { @tallies.any(tally => tally.twist != 0) }

// How many of the passage's remaining rows will clash.
pub spec fn Loom.clashes_ahead(self) -> Int { clashing_rows(@unwinding, @design.cards, @twists()) }

// How many rows would clash if the cards were turned straight back from here.
pub spec fn Loom.clashes_straight_back(self) -> Int {
  clashing_rows(straight_back(@twists()), @design.cards, @twists())
}

// The turn that each card makes next.
pub fn Loom.next_move(self) -> Move {
  claim result.size == @tallies.size
  claim if @unwinding.is_empty() {
    every at, card in @design.cards { result[at] == @design.plan[@next_step][card.group] }
  } else {
    result == @unwinding[0]
  }

  @unwinding.first() else @design.cards.map(card => @design.plan[@next_step][card.group])
}

// Turns the cards, and weaves a row from the threads that come to the top.
pub fn Loom.weave(edit self) -> Row {
  spec move = old @next_move()
  claim terminates
  claim identical(@design, old @design)
  claim every at, tally in old @tallies { @tallies[at] == tally.after(move[at]) }
  claim result.stitches.size == @design.cards.size
  claim every at, card in @design.cards {
    result.stitches[at].yarn == card.threads[@tallies[at].twist.floor_mod(4)]
  }

  // The new row joins the belt. Earlier rows stay as they were until they're out of sight.
  claim @rows_woven == old @rows_woven + 1
  claim @belt.last() == result
  claim @belt == (old @belt + [result])[max(old @belt.size + 1 - rows_kept, 0)..]

  // The plan's steps are taken in order, and it loops.
  claim if old @unwinding.size == 0 { @next_step == (old @next_step + 1) % @design.plan.size }
  claim result.step == if old @unwinding.size == 0 { some(old @next_step) } else { none }

  // An unwinding starts just when a pass ends with some card at the design's limit or over it.
  claim if old @unwinding.size == 0 {
    (@unwinding.size > 0)
      == (old @next_step == @design.plan.size - 1 and is_at_limit(@tallies, @design))
  }

  // A passage is woven to its end, and its last row leaves every card with no twist.
  claim if old @unwinding.size > 0 { @unwinding == (old @unwinding)[1..] }
  claim if old @unwinding.size == 1 {
    every tally in @tallies { tally.twist == 0 }
  }

  // The clashes that were counted for a passage are the ones that are woven.
  claim if old @unwinding.size > 0 {
    old @clashes_ahead() == Int(chord.is_clash(result.yarns())) + @clashes_ahead()
  }

  claim if old @unwinding.size == 0 { @clashes_ahead() <= @clashes_straight_back() }

  turns = @next_move()
  tallies = List.filled_by(turns.size, at => @tallies[at].after(turns[at]))
  stitches =
    List.filled_by(turns.size, at => @design.cards[at].stitch(turns[at], tallies[at].twist))
  step = if @unwinding.is_empty() { some(@next_step) } else { none }
  row = Row { number: @rows_woven + 1, stitches, step }
  @tallies = tallies
  @rows_woven = row.number
  if @belt.size >= rows_kept { _ = @belt.remove(0) }
  @belt.push(row)

  if row.unwinds() {
    prove twists_of(@tallies) == passage.twists_after(turns, old @twists())
    prove row.yarns() == passage.top_threads(@design.cards, twists_of(@tallies))
    _ = @unwinding.remove(0)
  } else if @next_step + 1 < @design.plan.size {
    @next_step += 1
  } else {
    @next_step = 0
    @unwinding = passage_if_due(@design, twists_of(@tallies))
  }

  row
}

fn passage_if_due(design: Design, twists: [Int]) -> List<Move> {
  if tightest(twists) < design.twist_limit { return [] }
  composer.compose(design.cards, twists)
}

// Breaks off the plan to unwind, unless that's under way. The plan then starts from its first step.
pub fn Loom.unwind(edit self) {
  claim is_unwinding(@unwinding, twists_of(@tallies))
  claim @tallies == old @tallies and @belt == old @belt and @design == old @design
  claim if old @unwinding.size > 0 { identical(self, old self) }
  claim if old @unwinding.size == 0 { @clashes_ahead() <= @clashes_straight_back() }

  if not @unwinding.is_empty() { return }
  @unwinding = composer.compose(@design.cards, twists_of(@tallies))
  @next_step = 0
}

// Carries on weaving with a changed design, which has the same number of cards.
pub fn Loom.revise(edit self, take design: Design) {
  require design.cards.size == @design.cards.size
  claim @design == old design
  claim @next_step == if old @next_step < design.plan.size { old @next_step } else { 0 }

  // No edit takes out any twist, changes what's been woven or calls off an unwinding.
  claim @tallies == old @tallies and @belt == old @belt
  claim if old @unwinding.size > 0 { is_unwinding(@unwinding, twists_of(@tallies)) }

  // An edit starts an unwinding just when it's made between passes, and the new limit is met.
  claim if old @unwinding.size == 0 {
    (@unwinding.size > 0) == (@next_step == 0 and is_at_limit(@tallies, design))
  }

  // A passage carries on while its notes stay the same. Any other is composed for the new notes.
  spec has_same_notes = every at, card in old @design.cards {
    (old design).cards[at].threads == card.threads
  }

  claim if old @unwinding.size > 0 and has_same_notes {
    @unwinding == old @unwinding
  } else {
    @clashes_ahead() <= @clashes_straight_back()
  }

  is_rethreaded = design.cards.map(card => card.threads) != @design.cards.map(card => card.threads)
  @design = design
  if @next_step >= @design.plan.size { @next_step = 0 }
  if @unwinding.is_empty() {
    if @next_step == 0 { @unwinding = passage_if_due(@design, twists_of(@tallies)) }
  } else if is_rethreaded {
    // The rest of the passage was chosen for other notes.
    @unwinding = composer.compose(@design.cards, twists_of(@tallies))
  }
}
