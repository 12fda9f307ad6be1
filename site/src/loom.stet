// The loom follows a design's order, row by row, and unwinds the cards when they're too twisted.
import ./card { HandTurn, Stitch, Tally }
import ./chord
import ./composer
import ./design { Design, Section, max_twist_limit }
import ./passage { Move, clashing_rows, is_unwinding, straight_back, tightest }
import ./yarn { Yarn }

// Older rows have been wound out of sight, and are forgotten.
pub const rows_kept = 40

// An entry of the order, the section that it names, and a step of that section. All count from 0.
pub data Place { entry: Int, section: Section, step: Int }

// `number` counts from 1. `place` is the step that wove it, or none in an unwinding passage.
pub data Row { key number: Int, stitches: List<Stitch>, place: Place? }

// Whether the row is part of an unwinding passage.
pub fn Row.unwinds(self) -> Bool { @place is none }

pub fn Row.yarns(self) -> List<Yarn> { @stitches.map(stitch => stitch.yarn) }

pub type Loom {
  pub readonly design: Design,
  pub readonly tallies: List<Tally>,
  pub readonly belt: List<Row> = [],
  pub readonly rows_woven: Int = 0,
  // The step that's due, once any unwinding is over.
  pub readonly next_entry: Int = 0,
  pub readonly next_step: Int = 0,
  // What's left of the unwinding passage. It's empty while the plan is being followed.
  pub readonly unwinding: List<Move> = [],
  // The number that the newest row has in the design's piece, if it's known to be one of those.
  pub readonly mark: Int? = none,
  // Whether an edit has taken its letter from the section that wove the newest row.
  has_lost_letter: Bool = false,
}
  claim @tallies.size == @design.cards.size
  claim 0 <= @next_entry < @design.order.size
  claim 0 <= @next_step < @design.plan_of(@next_entry).size
  // The belt is the newest rows, in the order they were woven, with none left out.
  claim @belt.size == min(@rows_woven, rows_kept)
  claim every at, row in @belt { row.number == @rows_woven - @belt.size + at + 1 }
  claim @unwinding.is_empty() or is_unwinding(@unwinding, twists_of(@tallies))
  // After a passage, an entry starts from its first step.
  claim @unwinding.is_empty() or @next_step == 0
  // No entry ever begins with a card at the design's limit or over it.
  claim if @unwinding.is_empty() and @next_step == 0 { not is_at_limit(@tallies, @design) }
  // An order of two or more entries never begins with any twist.
  claim if @unwinding.is_empty()
      and @design.order.size > 1
      and @next_entry == 0
      and @next_step == 0 {
        every tally in @tallies { tally.forward == tally.back }
      }
  // However long the plan is followed, and however it's edited, it can't build up endless twist.
  claim if @unwinding.is_empty() {
    every tally in @tallies { tally.twist.abs() < max_twist_limit + @next_step }
  }

fn twists_of(tallies: [Tally]) -> List<Int> {
  claim result.size == tallies.size
  claim every at, tally in tallies { result[at] == tally.forward - tally.back }

  tallies.map(tally => tally.twist)
}

spec fn is_at_limit(tallies: [Tally], design: Design) -> Bool {
  any tally in tallies { (tally.forward - tally.back).abs() >= design.twist_limit }
}

// Whether the cards have to be unwound before this entry begins.
spec fn must_unwind(tallies: [Tally], design: Design, entry: Int) -> Bool {
  is_at_limit(tallies, design)
    or (entry == 0
      and design.order.size > 1
      and any tally in tallies { tally.forward != tally.back })
}

pub fn Loom.new(take design: Design) -> Loom {
  claim every tally in result.tallies { tally.forward == 0 and tally.back == 0 }
  claim result.design == old design and result.belt.is_empty()
  claim result.next_entry == 0 and result.next_step == 0 and result.unwinding.is_empty()

  tallies = List.filled(design.cards.size, Tally())
  Loom { design, tallies }
}

pub fn Loom.twists(self) -> List<Int> { twists_of(@tallies) }

pub fn Loom.is_twisted(self) -> Bool { @tallies.any(tally => tally.twist != 0) }

// Whether the next row is the piece's first, with the cards as they are on a new belt.
pub fn Loom.is_at_beginning(self) -> Bool {
  @next_entry == 0 and @next_step == 0 and @unwinding.is_empty() and not @is_twisted()
}

// The page lights the newest row's place in two ways, which can differ after an edit. An entry goes
// by its number, so it's lit whenever the order has one of that number, whichever section that now
// names.
pub fn Loom.entry_being_woven(self) -> Int? {
  place = try @newest_place()
  if place.entry < @design.order.size { place.entry } else { none }
}

// A step goes by its section's letter, and removing a section can pass that letter to another. Only
// the edit can tell, so the loom remembers it, and no step is lit until the next row.
pub fn Loom.sounding(self) -> Place? {
  if @has_lost_letter { none } else { @newest_place() }
}

fn Loom.newest_place(self) -> Place? { @belt.last()?.place }

// How many of the passage's remaining rows will clash.
pub spec fn Loom.clashes_ahead(self) -> Int { clashing_rows(@unwinding, @design.cards, @twists()) }

// How many rows would clash if the cards were turned straight back from here.
pub spec fn Loom.clashes_straight_back(self) -> Int {
  clashing_rows(straight_back(@twists()), @design.cards, @twists())
}

// The turn that each card makes next.
pub fn Loom.next_move(self) -> Move {
  claim result.size == @tallies.size
  claim if @unwinding.is_empty() {
    every at, card in @design.cards {
      result[at] == @design.sections[@design.order[@next_entry]][@next_step][card.group]
    }
  } else {
    result == @unwinding[0]
  }

  @unwinding.first()
    else @design.cards.map(card => @design.plan_of(@next_entry)[@next_step][card.group])
}

// Turns the cards, and weaves a row from the threads that come to the top.
pub fn Loom.weave(edit self) -> Row {
  spec move = old @next_move()
  claim terminates
  claim identical(@design, old @design)
  claim every at, tally in old @tallies { @tallies[at] == tally.after(move[at]) }
  claim result.stitches.size == @design.cards.size
  claim every at, card in @design.cards {
    result.stitches[at].yarn == card.threads[@tallies[at].twist.floor_mod(4)]
  }

  // The new row joins the belt. Earlier rows stay as they were until they're out of sight.
  claim @rows_woven == old @rows_woven + 1
  claim @belt.last() == result and @sounding() == result.place
  claim @belt == (old @belt + [result])[max(old @belt.size + 1 - rows_kept, 0)..]

  // An entry's steps are taken in turn, and then the next entry's, and the order loops.
  spec entry = old @next_entry
  spec ends_entry = old @next_step == (old @design).plan_of(entry).size - 1
  claim if old @unwinding.size > 0 {
    result.place is none and @next_entry == entry
  } else {
    result.place == Place { entry, section: @design.order[entry], step: old @next_step }
      and @next_entry == (if ends_entry { (entry + 1) % @design.order.size } else { entry })
      and @next_step == (if ends_entry { 0 } else { old @next_step + 1 })
  }

  // An unwinding starts just when an entry ends with more twist than the next may begin with.
  claim if old @unwinding.size == 0 {
    (@unwinding.size > 0) == (ends_entry and must_unwind(@tallies, @design, @next_entry))
  }

  // However it got here, a longer order's first row is woven from cards with no twist.
  claim if @design.order.size > 1 and result.place?.entry == 0 and result.place?.step == 0 {
    every tally in old @tallies { tally.forward == tally.back }
  }

  // The mark goes to the first row when the piece begins, and on by one at any other time.
  claim @mark
    == if old @is_at_beginning() { some(1) } else { (old @mark).map(number => number + 1) }

  // A passage is woven to its end, and its last row leaves every card with no twist.
  claim if old @unwinding.size > 0 { @unwinding == (old @unwinding)[1..] }
  claim if old @unwinding.size == 1 {
    every tally in @tallies { tally.twist == 0 }
  }

  // The clashes that were counted for a passage are the ones that are woven.
  claim if old @unwinding.size > 0 {
    old @clashes_ahead() == Int(chord.is_clash(result.yarns())) + @clashes_ahead()
  }

  claim if old @unwinding.size == 0 { @clashes_ahead() <= @clashes_straight_back() }

  mark = if @is_at_beginning() { some(1) } else { @mark.map(number => number + 1) }
  turns = @next_move()
  tallies = List.filled_by(turns.size, at => @tallies[at].after(turns[at]))
  stitches =
    List.filled_by(turns.size, at => @design.cards[at].stitch(turns[at], tallies[at].twist))
  due = Place { entry: @next_entry, section: @design.order[@next_entry], step: @next_step }
  place = if @unwinding.is_empty() { some(due) } else { none }
  row = Row { number: @rows_woven + 1, stitches, place }
  @tallies = tallies
  @rows_woven = row.number
  @mark = mark
  @has_lost_letter = false
  if @belt.size >= rows_kept { _ = @belt.remove(0) }
  @belt.push(row)

  if row.unwinds() {
    prove twists_of(@tallies) == passage.twists_after(turns, old @twists())
    prove row.yarns() == passage.top_threads(@design.cards, twists_of(@tallies))
    _ = @unwinding.remove(0)
  } else {
    (@next_entry, @next_step) = step_due(@design, @next_entry, @next_step + 1)
    settle_unwinding(edit @unwinding, @design, @tallies, @next_entry, @next_step, is_stale: false)
  }

  row
}

// The loom after New belt, and then this many presses of One row.
pub spec fn after_rows(design: Design, rows: Int) -> Loom {
  if rows <= 0 { Loom(design) } else { after_one_row(after_rows(design, rows - 1)) }
}

// Only claims use this, since a spec function can't call one that edits its argument.
fn after_one_row(take loom: Loom) -> Loom {
  _ = loom.weave()
  loom
}

// The entry and the step that are due when the loom gets to this one, which may not exist. After an
// entry's last step the next entry begins, and after the order's last entry the first does.
fn step_due(design: Design, entry: Int, step: Int) -> (Int, Int) {
  if entry >= design.order.size { return (0, 0) }
  if step >= design.plan_of(entry).size { return ((entry + 1) % design.order.size, 0) }
  (entry, step)
}

// The one rule for composing a passage, after a step of the plan, a turn by hand or an edit.
// Between entries, one is started if the entry that's due can't begin with this twist. One that's
// under way is left alone, unless it's stale, which is when it was composed for other twists or
// other notes. It takes the loom's fields, since the loom's claims hold again only after this.
fn settle_unwinding(
  edit unwinding: List<Move>,
  design: Design,
  tallies: [Tally],
  entry: Int,
  step: Int,
  is_stale: Bool,
) {
  proved require tallies.size == design.cards.size
  spec twists = twists_of(tallies)
  claim if old unwinding.is_empty() or is_stale {
    clashing_rows(unwinding, design.cards, twists)
      <= clashing_rows(straight_back(twists), design.cards, twists)
  }

  must_compose = if unwinding.is_empty() {
    step == 0 and not can_begin(entry, design, tallies)
  } else {
    is_stale
  }

  if must_compose {
    unwinding = composer.compose(design.cards, twists_of(tallies))
  }
}

// An order of two or more entries begins with no twist, so that it plays the same each time round.
// Any other entry may begin with twist that's under the limit.
fn can_begin(entry: Int, design: Design, tallies: [Tally]) -> Bool {
  twist = tightest(twists_of(tallies))
  if entry == 0 and design.order.size > 1 { twist == 0 } else { twist < design.twist_limit }
}

// Breaks off the entry to unwind, unless that's under way. It then starts from its first step.
pub fn Loom.unwind(edit self) {
  claim is_unwinding(@unwinding, twists_of(@tallies))
  claim @tallies == old @tallies and @belt == old @belt and @design == old @design
  claim @next_entry == old @next_entry and @next_step == 0
  claim if old @unwinding.size > 0 { identical(self, old self) } else { @mark is none }
  claim if old @unwinding.size == 0 { @clashes_ahead() <= @clashes_straight_back() }

  if not @unwinding.is_empty() { return }
  @unwinding = composer.compose(@design.cards, twists_of(@tallies))
  @next_step = 0
  @mark = none
}

// Gives one card a quarter turn and weaves nothing. Returns the thread that comes to its top, or
// none if a hand can't make that turn.
pub fn Loom.turn_by_hand(edit self, card: Int, turn: HandTurn) -> Yarn? {
  require 0 <= card < @tallies.size

  // It's refused just when it would take the card outward, to more than 24 turns from zero.
  spec from = (old @tallies)[card].twist
  spec to = if turn == :forward { from + 1 } else { from - 1 }
  claim (result is none) == (to.abs() > 24 and to.abs() > from.abs())
  claim if result is none { identical(self, old self) }

  // That card moves by one hole and counts the turn, and no other card moves.
  claim if result is some(yarn) {
    @tallies[card] == (old @tallies)[card].after(turn)
      and @tallies[card].twist == to
      and yarn == @design.cards[card].threads[to.floor_mod(4)]
  }

  claim every at, tally in old @tallies { at == card or @tallies[at] == tally }

  // The belt, the design and the loom's place stay as they were.
  claim identical(self, Loom { ..old self, tallies: @tallies, unwinding: @unwinding, mark: @mark })

  // The cards are no longer where the strip has them.
  claim if result is not none { @mark is none }

  // An unwinding goes on for as long as there's twist, and one starts just as after an edit.
  claim if old @unwinding.size > 0 {
    is_unwinding(@unwinding, twists_of(@tallies))
  } else {
    (@unwinding.size > 0) == (@next_step == 0 and must_unwind(@tallies, @design, @next_entry))
  }

  claim if result is not none { @clashes_ahead() <= @clashes_straight_back() }

  if not @tallies[card].allows(turn) { return none }
  @tallies[card] = @tallies[card].after(turn)
  @mark = none

  // The rest of a passage would now leave this card a quarter turn from zero.
  settle_unwinding(edit @unwinding, @design, @tallies, @next_entry, @next_step, is_stale: true)
  @design.cards[card].top_thread(@tallies[card].twist)
}

// Carries on weaving with a changed design, which has the same number of cards.
pub fn Loom.revise(edit self, take design: Design) {
  require design.cards.size == @design.cards.size
  claim @design == old design

  // It keeps its place. If that entry is gone the order ends, and if that step is, the entry does.
  spec entry = old @next_entry
  claim if entry >= @design.order.size {
    @next_entry == 0 and @next_step == 0
  } else if old @next_step >= @design.sections[@design.order[entry]].size {
    @next_entry == (entry + 1) % @design.order.size and @next_step == 0
  } else {
    @next_entry == entry and @next_step == old @next_step
  }

  // No edit takes out any twist, changes what's been woven or calls off an unwinding.
  claim @tallies == old @tallies and @belt == old @belt
  claim if old @unwinding.size > 0 { is_unwinding(@unwinding, twists_of(@tallies)) }

  // An edit starts an unwinding just when it leaves the loom between entries, with one due.
  claim if old @unwinding.size == 0 {
    (@unwinding.size > 0) == (@next_step == 0 and must_unwind(@tallies, @design, @next_entry))
  }

  // A passage carries on while its notes stay the same. Any other is composed for the new notes.
  spec has_same_notes = every at, card in old @design.cards {
    (old design).cards[at].threads == card.threads
  }

  claim if old @unwinding.size > 0 and has_same_notes {
    @unwinding == old @unwinding
  } else {
    @clashes_ahead() <= @clashes_straight_back()
  }

  claim @mark == if @design.weaves_like(old @design) { old @mark } else { none }

  if not design.weaves_like(@design) { @mark = none }
  if @sounding() is some(place) and not design.keeps_letter(place.section, @design) {
    @has_lost_letter = true
  }

  // The rest of a passage was chosen for the old notes.
  is_stale = design.cards.map(card => card.threads) != @design.cards.map(card => card.threads)
  @design = design
  (@next_entry, @next_step) = step_due(@design, @next_entry, @next_step)
  settle_unwinding(edit @unwinding, @design, @tallies, @next_entry, @next_step, is_stale)
}
