import browser
import widgets/toasts
import widgets/tooltips
import ./belt { Belt }
import ./commands
import ./controls { Controls }
import ./loom { Loom }
import ./ordering { Ordering }
import ./piece { Piece }
import ./sizes
import ./steady
import ./strip { Strip }
import ./threading { Threading }
import ./planning { Planning }
import ./toolbar { Toolbar }
import ./warp { Warp }
import ./workshop
import ./player
import ./speaker { Speaker, WebAudio }

with Speaker = WebAudio {}

// Every row is strummed as it's woven, apart from the strip's preview, and the rows that a new belt
// arrives with: its head start, or those before the row that was chosen.
claim never uses Loom.weave except [player.weave_aloud, workshop.woven_in_silence, Piece.new]

// Apart from a yarn that's tried out or turned up by hand, nothing but a row's strum is sent to the
// speaker.
claim never uses Speaker.play except [player.sound, player.try_out]

// The plan is broken off only for the player's Unwind now.
claim never uses Loom.unwind except [player.unwind]

// Every turn by hand goes through the one function that sounds it.
claim never uses Loom.turn_by_hand except [player.turn_by_hand]

view Page() {
  <main class="dark" on.mount={steady.hold_buttons_in(element)} on.keydown={commands.press(event)}>
    <header>
      <hgroup>
        <h1>"Card Woven Chords"</h1>
        <p>
          "Every thread is a note, and the belt is the score. Press Weave, then thread your own below."
        </p>
      </hgroup>
      <Toolbar/>
    </header>
    <section class="panel bench" aria-label="The loom">
      <div
        class="loom"
        key={workshop.belt_number}
        style.--stroke="{player.stroke_seconds}s"
        style.--drawing-height={sizes.drawing_height}
        style.--belt-length={sizes.belt_length}
        style.--cards-length={sizes.cards_length}
      >
        <Belt loom={workshop.loom} on.replay={player.replay(value)}/>
        <Warp loom={workshop.loom} on.turn={player.turn_by_hand(value.card, value.turn)}/>
      </div>
      <Controls/>
    </section>
    <div class="panel">
      <Strip
        design={workshop.design}
        mark={workshop.loom.mark}
        on.choose={player.play_from(value)}
      />
    </div>
    <Ordering shown={planning.shown}/>
    <div class="editors"><Threading/><Planning/></div>
    <tooltips.Tooltips/>
    <toasts.ToastList/>
  </main>
}
