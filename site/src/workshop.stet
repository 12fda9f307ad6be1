// The page's state: the loom, and the things that a player can do to it.
import extra/undo { History }
import ./card { HandTurn }
import ./design { Design }
import ./keeping
import ./loom { Loom, Row, after_rows }
import ./patterns
import ./yarn { Yarn }

// A new design arrives with this much already woven, so that there's a belt to look at.
const head_start_rows = 16

pub var loom = with_head_start(keeping.saved else patterns.all[0].design)
pub live design = @loom.design
pub live sounding = @loom.sounding()
pub live entry_being_woven = @loom.entry_being_woven()
pub live can_unwind = @loom.is_twisted() and @loom.unwinding.is_empty()

var history = saved_history()
pub live can_undo = @history.can_undo()
pub live can_redo = @history.can_redo()

// Goes up whenever the belt is replaced.
pub var belt_number = 1

fn saved_history() -> History<Design> {
  var steps = History<Design>.new()
  for earlier in keeping.earlier() { steps.record(earlier) }
  steps
}

fn with_head_start(design: Design) -> Loom {
  claim result.design == design and result.rows_woven == 16

  woven_in_silence(design, head_start_rows)
}

fn woven_in_silence(design: Design, rows: Size) -> Loom {
  claim result.design == design and result.rows_woven == rows
  claim identical(result, after_rows(design, rows))

  var fresh = Loom(design)
  for row in 0..rows {
    invariant identical(fresh, after_rows(design, row))

    _ = fresh.weave()
  }

  fresh
}

pub fn weave() -> Row {
  // The caller strums what's returned, so that has to be the one row that the belt gained.
  claim @loom.rows_woven == old @loom.rows_woven + 1 and @loom.belt.last() == result

  @loom.weave()
}

pub fn unwind() { @loom.unwind() }

pub fn turn_by_hand(card: Int, turn: HandTurn) -> Yarn? {
  claim identical(@history, old @history) and @belt_number == old @belt_number
  claim @loom.belt == old @loom.belt and @loom.design == old @loom.design

  @loom.turn_by_hand(card, turn)
}

pub fn start_new_belt() { replace_loom(Loom(@design)) }

// Starts a new belt, whose next row will be the piece's row of this number.
pub fn skip_to(number: Int) {
  claim identical(@loom, after_rows(old @loom.design, number - 1))
  claim @loom.design == old @loom.design and identical(@history, old @history)

  replace_loom(woven_in_silence(@loom.design, number - 1))
}

fn replace_loom(take fresh: Loom) {
  @loom = fresh
  @belt_number += 1
}

pub fn start_from(next: Design) {
  open_unsaved(next)
  keeping.save(next)
}

// A link is opened by this, so that listening to a friend's design doesn't cost the player their
// own.
pub fn open_unsaved(next: Design) {
  if next != @design { @history.record(@design) }
  replace_loom(with_head_start(next))
}

pub fn change(make_change: fn(edit Design)) {
  var changed = @design
  make_change(edit changed)
  if changed == @design { return }
  @history.record(@design)
  put_on_loom(changed)
}

pub fn undo() {
  var earlier = @design
  if @history.undo(edit earlier) { put_on_loom(earlier) }
}

pub fn redo() {
  var later = @design
  if @history.redo(edit later) { put_on_loom(later) }
}

fn put_on_loom(take next: Design) {
  keeping.save(next)
  carry_on_with(next)
}

// The same belt carries on, unless the change makes it wider or narrower.
fn carry_on_with(take next: Design) {
  claim @loom.design == old next
  claim if old next.cards.size == old @loom.design.cards.size {
    @loom.tallies == old @loom.tallies and @loom.belt == old @loom.belt
  }

  if next.cards.size == @design.cards.size {
    @loom.revise(next)
  } else {
    replace_loom(with_head_start(next))
  }
}
