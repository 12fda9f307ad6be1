// The editor for the plan, which has a row for each group of cards and a column for each step.
import icons { Icon }
import widgets/menus
import ./card { Group, Turn, group_count, group_name }
import ./chart { Chart }
import ./design { max_steps, max_twist_limit, twist_per_pass }
import ./edits { Figure }
import ./workshop

pub view Planning() {
  live plan = workshop.design.sections[0]

  <section class="panel editor">
    <hgroup>
      <h2>"Plan the turns"</h2>
      <p>"Each step weaves a row, and the plan loops. Press a square to change its turn."</p>
    </hgroup>
    <Legend/>
    <Chart
      id="plan"
      label="Plan"
      rows={group_count}
      columns={@plan.size}
      on.pick={workshop.change(
        design => edits.cycle_turn(edit design.sections[0], value.column, value.row)
      )}
    >
      view before(group) { <GroupMenu group={group}/> }
      view cell(group, step) {
        turns = @plan.get(step) else return
        <TurnCell turn={turns[group]} group={group} step={step}/>
      }
      view after(group) {
        <span class="gain">{card.signed(twist_per_pass(@plan, group))}</span>
      }
    </Chart>
    <p class="hint">
      "The number after each group is the twist that it gains in one pass. When a pass leaves any card at the twist limit or over it, the page composes a passage that unwinds them all."
    </p>
    <footer>
      <button
        class="small"
        disabled={@plan.size == 1}
        on.click={workshop.change(design => edits.remove_step(edit design.sections[0]))}
      >
        <Icon name={icons.minus}/>"Fewer steps"
      </button>
      <button
        class="small"
        disabled={@plan.size == max_steps}
        on.click={workshop.change(design => edits.add_step(edit design.sections[0]))}
      >
        <Icon name={icons.plus}/>"More steps"
      </button>
      <LimitPicker/>
    </footer>
  </section>
}

view Legend() {
  <ul class="legend">
    for turn in Turn.all {
      <li><span class="turn turn-{turn.name}"><TurnIcon turn={turn}/></span>{turn.name}</li>
    }
  </ul>
}

view TurnIcon(turn: Turn) {
  match turn {
    :forward => <Icon name={icons.rotate_cw}/>
    :back => <Icon name={icons.rotate_ccw}/>
    :rest => <Icon name={icons.dot}/>
  }
}

view TurnCell(turn: Turn, group: Group, step: Int) {
  <span
    class="turn turn-{turn.name} group-{group}"
    class.unused={not workshop.design.has_cards_in(group)}
    class.sounding={workshop.newest_step == step}
    role="img"
    aria-label="Group {group_name(group)}, step {step + 1}: {turn.name}"
  >
    <TurnIcon turn={turn}/>
  </span>
}

view GroupMenu(group: Group) {
  <menus.Menu class="small ghost" aria-label="Figures for group {group_name(group)}">
    view label() {
      <span class="numeral group-{group}">{group_name(group)}</span>
      <Icon name={icons.chevron_down}/>
    }
    for figure in Figure.all {
      <menus.MenuItem
        on.click={workshop.change(
          design => edits.apply_figure(edit design.sections[0], group, figure)
        )}
      >
        {figure.label}
      </menus.MenuItem>
    }
  </menus.Menu>
}

view LimitPicker() {
  <label>
    "Twist limit"
    <select
      value={workshop.design.twist_limit}
      on.change={workshop.change(design => design.twist_limit = value)}
    >
      for limit in 1..=max_twist_limit { <option value={limit}>"{limit}"</option> }
    </select>
  </label>
}
