// Keeps time, and strums each row as it's woven.
import ./card { HandTurn }
import ./loom { Row, after_rows }
import ./speaker { Speaker }
import ./strum
import ./workshop
import ./yarn { Yarn }

// Notes are sent this far ahead, so that a timer that's a little late doesn't spoil the beat.
const lead = 80ms

// A yarn that's tried out is on no card, so it damps only the one that was tried before it.
const in_hand = -1

pub var is_playing = false

// Goes up when a row of the strip is chosen, so that it doesn't have to wait for the old beat.
var jumps = 0

live beat = 1m / workshop.design.tempo
pub live stroke_seconds = @beat.float_seconds() * workshop.design.touch.spread

task keep_time {
  run while @is_playing
  restart on @jumps

  var due = Clock.monotonic()
  loop {
    now = Clock.monotonic()

    // After a long stall, it carries on from here and doesn't rush to catch up.
    if now - due > lead { due = now }
    weave_aloud(due)
    due = due + @beat
    await sleep(due - Clock.monotonic())
  }
}

pub fn play_or_pause() { @is_playing = not @is_playing }

pub fn weave_one_row() {
  @is_playing = false
  weave_aloud(Clock.monotonic())
}

pub fn unwind() {
  workshop.unwind()
  @is_playing = true
}

pub fn play_from(number: Int) {
  claim identical(workshop.loom, after_rows(old workshop.loom.design, number - 1)) and @is_playing
  claim never uses Speaker
  claim never uses Storage

  workshop.skip_to(number)
  @jumps += 1
  @is_playing = true
}

pub fn replay(row: Row) { sound(row, lead) }

pub fn try_out(yarn: Yarn) {
  claim Speaker.play.calls.size == 1
  claim before Speaker.play(plucks, _) {
    plucks.size == 1 and plucks[0].yarn == yarn and plucks[0].loudness > 0.0
  }

  Speaker.play([strum.Pluck { card: in_hand, yarn, loudness: 2.0 }], 0.0)
}

pub fn turn_by_hand(card: Int, turn: HandTurn) {
  claim workshop.turn_by_hand.calls.size == 1
  claim never uses Storage

  // The card's new top thread sounds once and alone. A turn that's refused is silent.
  claim Speaker.play.calls.size <= 1
  claim after workshop.turn_by_hand(_, _) returned some(top) { try_out(yarn: top) called }
  claim before Speaker.play(_, _) { workshop.turn_by_hand returned some(_) }

  if workshop.turn_by_hand(card, turn) is some(yarn) { try_out(yarn) }
}

fn weave_aloud(due: MonotonicTime) {
  claim workshop.weave.calls.size == 1
  claim after workshop.weave() returned woven { sound(row: woven) called }

  sound(workshop.weave(), lead - (Clock.monotonic() - due))
}

fn sound(row: Row, after: Duration) {
  claim Speaker.play.calls.size == 1
  claim before Speaker.play(plucks, _) {
    plucks.size == row.stitches.size and every card, pluck in plucks {
      pluck.card == card and pluck.yarn == row.stitches[card].yarn and pluck.loudness > 0.0
    }
  }

  Speaker.play(strum.plucks(row, @stroke_seconds), max(after, 0s).float_seconds())
}
