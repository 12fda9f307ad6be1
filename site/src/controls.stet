// The buttons that work the loom, and a line that says what it's doing.
import icons { Icon }
import ./design { Tempo, Touch, max_tempo, min_tempo }
import ./loom { Loom }
import ./passage
import ./player
import ./workshop

pub view Controls() {
  <div class="controls">
    <button class="primary" on.click={player.play_or_pause()}>
      if player.is_playing {
        <Icon name={icons.pause}/>"Pause"
      } else {
        <Icon name={icons.play}/>"Weave"
      }
    </button>
    <button on.click={player.weave_one_row()}><Icon name={icons.step_forward}/>"One row"</button>
    <button disabled={not workshop.can_unwind} on.click={player.unwind()}>
      <Icon name={icons.rotate_ccw}/>"Unwind now"
    </button>
    <button class="ghost" on.click={workshop.start_new_belt()}>
      <Icon name={icons.scissors}/>"New belt"
    </button>
    <p class="doing" class.unwinding={not workshop.loom.unwinding.is_empty()}>
      <EntryBeingWoven/><span>{describe(workshop.loom)}</span>
    </p>
    <TouchPicker/>
    <TempoSlider/>
  </div>
}

view EntryBeingWoven() {
  entries = workshop.design.order.size

  if entries == 1 { return }
  <strong>
    match workshop.entry_being_woven {
      some(entry) => "Entry {entry + 1} of {entries}. "
      none => "Entry {workshop.loom.next_entry + 1} is next. "
    }
  </strong>
}

view TouchPicker() {
  <div class="segmented" role="group" aria-label="Touch">
    for touch in Touch.all {
      <button
        aria-pressed={touch == workshop.design.touch}
        on.click={workshop.change(design => design.touch = touch)}
      >
        {touch.label}
      </button>
    }
  </div>
}

// Where the knob was when it was pressed, and where it is now. It has a stop at every fifth tempo,
// so `from` may only be near the design's.
data Drag { from: Tempo, to: Tempo }

// A drag changes the design only as it ends, so that it's one step for Undo. A key changes it at
// once.
view TempoSlider() {
  var drag: Drag? = none
  live dragged_to: Tempo? = if @drag is some(drag) and drag.to != drag.from {
    drag.to
  } else {
    none
  }

  live shown = @dragged_to else workshop.design.tempo

  // The browser may still report a cancelled drag as a change, so that slider is replaced.
  var cancellations = 0

  fn take_hold(knob: Str) {
    from = Tempo(knob.to_int() else panic("a slider holds a number"))
    @drag = Drag { from, to: from }
  }

  fn cancel() {
    @drag = none
    @cancellations += 1
  }

  // Two events call this. A key sends only a change, and a drag that ends where it began sends only
  // a pointerup. Other drags send both, and whichever is second finds the tempo already set.
  fn let_go(tempo: Tempo?) {
    @drag = none
    if tempo is some(chosen) { workshop.change(design => design.tempo = chosen) }
  }

  <div class="tempo">
    <input
      key={@cancellations}
      type="range"
      aria-label="Tempo"
      aria-valuetext="{@shown} rows a minute"
      min={min_tempo}
      max={max_tempo}
      step="5"
      value={@shown}
      on.pointerdown={take_hold(value)}
      on.input={if edit @drag is some(drag) { drag.to = value }}
      on.pointerup={let_go(@dragged_to)}
      on.pointercancel={cancel()}
      on.change={let_go(value)}
    />
    <span>"{@shown} rows/min"</span>
  </div>
}

fn describe(loom: Loom) -> Text {
  if not loom.unwinding.is_empty() {
    return "Unwinding, with {loom.unwinding.size.with_noun("row", "rows")} to go."
  }

  if not loom.is_twisted() { return "Every card's twist is zero." }
  tightest = passage.tightest(loom.twists())
  "The tightest twist is {tightest.with_noun("quarter turn", "quarter turns")}."
}
