// Draws what isn't woven yet: the threads, the cards that they run through, and the twist behind.
// Beside each card's counts are the buttons that turn it by hand.
import icons { Icon }
import math { tau }
import ./arrows { Cell, Grid }
import ./card { Card, HandTurn, Tally, hand_limit, hole_count, signed, top_hole }
import ./cloth { lane_y }
import ./loom { Loom }
import ./sizes { cards_length, drawing_height, drawing_top }
import ./strum

const rope_length = 180

// Where a card's holes are, from the top one round to the one that a back turn brings up.
const corners: [(Int, Int); 4] = [(0, -14), (-14, 0), (0, 14), (14, 0)]

const hand_turns: List<HandTurn> = [:back, :forward]

pub data CardTurn { card: Int, turn: HandTurn }

pub view Warp(loom: Loom, on.turn: CardTurn) {
  live count = loom.design.cards.size

  // The buttons have a row for each card. Tab first finds the first card's turn forward.
  live grid = Grid { control: :turn_buttons, rows: @count, columns: hand_turns.size }
  var visited = Cell { row: 0, column: 1 }
  live tab_stop = @grid.tab_stop(@visited)

  <div class="warp" style.--spacing={spacing(@count)}>
    <Cards loom={loom}/>
    <div
      class="lanes"
      role="group"
      aria-label="Turn a card by hand"
      on.keydown={@grid.move_focus(event, @tab_stop, button_id)}
    >
      <span class="heading">"forward − back = twist"</span>
      for at, card in loom.design.cards key at {
        tally = loom.tallies[at]
        <div class="lane">
          <Rope card={card} twist={tally.twist}/>
          <span class="post"></span>
          <Count tally={tally}/>
          for column, turn in hand_turns key column {
            (here, makes) = (Cell { row: at, column }, CardTurn { card: at, turn })
            <TurnButton
              id={button_id(here)}
              makes={makes}
              is_allowed={tally.allows(turn)}
              tabindex={if here == @tab_stop { 0 } else { -1 }}
              on.focus={@visited = here}
              on.click={on.turn(makes)}
            />
          }
        </div>
      }
    </div>
  </div>
}

fn button_id(cell: Cell) -> HtmlName { "hand-{cell.row}-{hand_turns[cell.column].name}" }

view Cards(loom: Loom) {
  live count = loom.design.cards.size

  <svg
    class="cards"
    viewBox="0 {drawing_top} {cards_length} {drawing_height}"
    role="img"
    aria-label="The cards' twists are {loom.twists().map(signed).join(", ")}"
  >
    <Shuttle row_number={loom.rows_woven} travel={@count * spacing(@count) / 2 - 12}/>
    for at, card in loom.design.cards key at {
      (x, y) = place_of(at, @count)
      <g
        transform="translate(0 {y})"
        style.--progress={strum.progress(at, @count, loom.rows_woven)}
      >
        // A new key for each row makes the top thread ring again.
        <Threads
          key={loom.rows_woven}
          card={card}
          twist={loom.tallies[at].twist}
          card_x={x}
          belt_y={lane_y(at, @count) - y}
        />
      </g>
    }
    for at, card in loom.design.cards key at {
      (x, y) = place_of(at, @count)
      <g transform="translate({x} {y})"><Face card={card} twist={loom.tallies[at].twist}/></g>
    }
  </svg>
}

// The lanes leave 24 units clear above and below. That makes each of sixteen 22 high, which
// --touch-unit in style.css must agree with.
fn spacing(card_count: Int) -> Int { min((drawing_height - 2 * 24) / card_count, 30) }

// The cards are staggered, so that each one's face can be seen.
fn place_of(card: Int, card_count: Int) -> (Int, Int) {
  (if card % 2 == 0 { 118 } else { 158 }, (2 * card + 1 - card_count) * spacing(card_count) / 2)
}

view Shuttle(row_number: Int, travel: Int) {
  <g
    class="shuttle"
    style.translate="34px {if strum.is_downstroke(row_number) { travel } else { -travel }}px"
  >
    <path d="M0-34C11-18 11 18 0 34C-11 18-11-18 0-34Z"/>
    <rect x="-3.5" y="-13" width="7" height="26" rx="3"/>
  </g>
}

view Threads(card: Card, twist: Int, card_x: Int, belt_y: Int) {
  <g class="threads">
    for hole, yarn in card.threads key hole {
      (dx, dy) = corners[(hole - twist).floor_mod(hole_count)]
      <path
        class.top={hole == top_hole(twist)}
        d="M-4 {belt_y}L{card_x + dx} {dy}L{cards_length} {dy / 2}"
        stroke={yarn.color}
      />
    }
  </g>
}

view Face(card: Card, twist: Int) {
  <g class="face" style.rotate="{twist * 90}deg">
    <rect x="-17" y="-17" width="34" height="34" rx="6" transform="rotate(45)"/>
    for hole, yarn in card.threads key hole {
      <circle cx={corners[hole].0} cy={corners[hole].1} r="4.5" fill={yarn.color}/>
    }
  </g>
  <text class="note" y="3.5">{card.top_thread(twist).label()}</text>
}

// It's stretched to whatever length the counts leave for it.
view Rope(card: Card, twist: Int) {
  <svg class="rope" viewBox="0 -10 {rope_length} 20" preserveAspectRatio="none" aria-hidden="true">
    for is_near in [false, true] {
      for hole, yarn in card.threads key hole {
        <path class.near={is_near} d={strand(hole, twist, is_near)} stroke={yarn.color}/>
      }
    }
  </svg>
}

// A thread spirals from its hole to the post, where it's tied and can't turn. This gives the parts
// of it that are on the near side of the rope, or else all of it.
fn strand(hole: Int, twist: Int, only_near: Bool) -> Text {
  var path = "", is_drawing = false
  for along in 0..=rope_length by 2 {
    turned = F64(twist * (rope_length - along)) / F64(rope_length)
    angle = (F64(hole) - turned) * tau / 4.0
    is_shown = not only_near or angle.sin() > -0.2
    if is_shown {
      path.add("{if is_drawing { "L" } else { "M" }}{along} {(-7.0 * angle.cos()).to_fixed(1)}")
    }

    is_drawing = is_shown
  }

  path
}

view Count(tally: Tally) {
  <span class="tally">"{tally.forward} − {tally.back} ="</span>
  <span class="twist" class.zero={tally.twist == 0}>{signed(tally.twist)}</span>
}

// It's never `disabled`, since it would then lose the focus as its card reached the limit.
view TurnButton(makes: CardTurn, is_allowed: Bool, ...button) {
  <button
    class="plain"
    aria-label="Turn card {makes.card + 1} {makes.turn.name}"
    aria-disabled={not is_allowed}
    data-tip={
      if is_allowed { none } else { some("A hand can't go past {hand_limit} quarter turns") }
    }
    ...
  >
    <Icon name={if makes.turn == :forward { icons.rotate_cw } else { icons.rotate_ccw }}/>
  </button>
}
