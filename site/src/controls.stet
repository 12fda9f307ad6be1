// The buttons that work the loom, and a line that says what it's doing.
import icons { Icon }
import ./design { Tempo, Touch, max_tempo, min_tempo }
import ./loom { Loom }
import ./passage
import ./player
import ./workshop

pub view Controls() {
  <div class="controls">
    <button class="primary" on.click={player.play_or_pause()}>
      if player.is_playing {
        <Icon name={icons.pause}/>"Pause"
      } else {
        <Icon name={icons.play}/>"Weave"
      }
    </button>
    <button on.click={player.weave_one_row()}><Icon name={icons.step_forward}/>"One row"</button>
    <button disabled={not workshop.can_unwind} on.click={player.unwind()}>
      <Icon name={icons.rotate_ccw}/>"Unwind now"
    </button>
    <button class="ghost" on.click={workshop.start_new_belt()}>
      <Icon name={icons.scissors}/>"New belt"
    </button>
    <p class="doing" class.unwinding={not workshop.loom.unwinding.is_empty()}>
      <EntryBeingWoven/><span>{describe(workshop.loom)}</span>
    </p>
    <TouchPicker/>
    <TempoSlider/>
  </div>
}

view EntryBeingWoven() {
  entries = workshop.design.order.size

  if entries == 1 { return }
  <strong>
    match workshop.entry_being_woven {
      some(entry) => "Entry {entry + 1} of {entries}. "
      none => "Entry {workshop.loom.next_entry + 1} is next. "
    }
  </strong>
}

view TouchPicker() {
  <div class="segmented" role="group" aria-label="Touch">
    for touch in Touch.all {
      <button
        aria-pressed={touch == workshop.design.touch}
        on.click={workshop.change(design => design.touch = touch)}
      >
        {touch.label}
      </button>
    }
  </div>
}

// The design changes only when the slider is let go, so that a drag is one step for Undo.
view TempoSlider() {
  var dragged_to: Tempo? = none
  live shown = @dragged_to else workshop.design.tempo

  fn let_go(tempo: Tempo) {
    @dragged_to = none
    workshop.change(design => design.tempo = tempo)
  }

  <div class="tempo">
    <input
      type="range"
      aria-label="Tempo"
      min={min_tempo}
      max={max_tempo}
      step="5"
      value={@shown}
      on.input={@dragged_to = if value == workshop.design.tempo { none } else { value }}
      on.change={let_go(value)}
    />
    <span>"{@shown} rows/min"</span>
  </div>
}

fn describe(loom: Loom) -> Text {
  if not loom.unwinding.is_empty() {
    return "Unwinding, with {loom.unwinding.size.with_noun("row", "rows")} to go."
  }

  if not loom.is_twisted() { return "Every card's twist is zero." }
  tightest = passage.tightest(loom.twists())
  "The tightest twist is {tightest.with_noun("quarter turn", "quarter turns")}."
}
