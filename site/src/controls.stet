// The buttons that work the loom, and a line that says what it's doing.
import icons { Icon }
import ./loom { Loom }
import ./passage
import ./player
import ./workshop

pub view Controls() {
  <div class="controls">
    <button class="primary" on.click={player.play_or_pause()}>
      if player.is_playing {
        <Icon name={icons.pause}/>"Pause"
      } else {
        <Icon name={icons.play}/>"Weave"
      }
    </button>
    <button on.click={player.weave_one_row()}><Icon name={icons.step_forward}/>"One row"</button>
    <button
      disabled={not workshop.loom.is_twisted() or not workshop.loom.unwinding.is_empty()}
      on.click={player.unwind()}
    >
      <Icon name={icons.rotate_ccw}/>"Unwind now"
    </button>
    <button class="ghost" on.click={workshop.start_new_belt()}>
      <Icon name={icons.scissors}/>"New belt"
    </button>
    <p class="doing" class.unwinding={not workshop.loom.unwinding.is_empty()}>
      {describe(workshop.loom)}
    </p>
  </div>
}

fn describe(loom: Loom) -> Text {
  if not loom.unwinding.is_empty() {
    return "Unwinding, with {loom.unwinding.size.with_noun("row", "rows")} to go."
  }

  if not loom.is_twisted() { return "Every card's twist is zero." }
  tightest = passage.tightest(loom.twists())
  "The tightest twist is {tightest.with_noun("quarter turn", "quarter turns")}."
}
