// The editor for the pack: a basket of yarns, and a chart with a column for each card.
import icons { Icon }
import ./arrows { Cell }
import ./card { Card, Hole, group_name, hole_count }
import ./chart { Chart }
import ./chord
import ./edits { CardChange }
import ./player
import ./workshop
import ./yarn { Yarn }

// The chart has a row for each hole, and then these two.
const slant_row = hole_count
const group_row = hole_count + 1

var in_hand = Yarn.e4
var is_mirrored = true

fn pick_up(yarn: Yarn) {
  @in_hand = yarn
  player.try_out(yarn)
}

fn change_cell(cell: Cell) {
  change: CardChange = match Hole.of(cell.row) {
    some(hole) => :thread(hole, @in_hand)
    none => if cell.row == slant_row { :flip } else { :regroup }
  }

  workshop.change(design => edits.change_card(edit design, cell.column, change, @is_mirrored))
  if change is :thread(_, yarn) { player.try_out(yarn) }
}

pub view Threading() {
  live cards = workshop.design.cards

  <section class="panel editor">
    <hgroup>
      <h2>"Thread the cards"</h2>
      <p>
        "Pick a yarn, and then the holes to put it through. Dark yarns sound low, and pale ones high."
      </p>
    </hgroup>
    <Basket/>
    <Chart
      id="threading"
      label="Threading"
      rows={group_row + 1}
      columns={@cards.size}
      on.pick={change_cell(value)}
    >
      view before(row) {
        if row == slant_row {
          "Slant"
        } else if row == group_row {
          "Group"
        } else {
          "Hole {row + 1}"
        }
      }
      view cell(row, column) {
        card = @cards.get(column) else return
        <CardCell card={card} number={column + 1} row={row}/>
      }
      view after(row) {
        if row < hole_count { <ChordName yarns={@cards.map(card => card.threads[row])}/> }
      }
    </Chart>
    <footer>
      <button
        class="small"
        disabled={not edits.can_narrow(workshop.design)}
        on.click={workshop.change(edits.narrow)}
      >
        <Icon name={icons.minus}/>"Fewer cards"
      </button>
      <button
        class="small"
        disabled={not edits.can_widen(workshop.design)}
        on.click={workshop.change(edits.widen)}
      >
        <Icon name={icons.plus}/>"More cards"
      </button>
      <label>
        <input type="checkbox" role="switch" checked={edit @is_mirrored}/>"Mirror my changes"
      </label>
    </footer>
  </section>
}

view Basket() {
  <div class="basket" role="group" aria-label="Yarns">
    for yarn in Yarn.all {
      <button
        class="plain yarn"
        class.low={yarn.octave == 3}
        style.background-color={yarn.color}
        aria-label="Yarn {yarn.label()}"
        aria-pressed={yarn == @in_hand}
        on.click={pick_up(yarn)}
      >
        {yarn.label()}
      </button>
    }
  </div>
}

view CardCell(card: Card, number: Int, row: Int) {
  if card.threads.get(row) is some(yarn) {
    <span
      class="yarn"
      class.low={yarn.octave == 3}
      style.background-color={yarn.color}
      role="img"
      aria-label="Card {number}, hole {row + 1}: {yarn.label()}"
    >
      {yarn.label()}
    </span>
  } else if row == slant_row {
    letter = card.slant.name.upper_ascii()
    <span class="slant" role="img" aria-label="Card {number}, slant {letter}">{letter}</span>
  } else {
    numeral = group_name(card.group)
    <span class="group group-{card.group}" role="img" aria-label="Card {number}, group {numeral}">
      {numeral}
    </span>
  }
}

// The chord that's heard when every card has the same hole on top.
view ChordName(yarns: [Yarn]) {
  if chord.clashes(yarns) {
    <span class="chord clashing">"clash"</span>
  } else {
    <span class="chord">{chord.name(yarns) else "·"}</span>
  }
}
