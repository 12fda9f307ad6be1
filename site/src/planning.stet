// The editor for the plan, which has a row for each group of cards and a column for each step.
import icons { Icon }
import widgets/menus
import widgets/tabs
import ./card { Group, Turn, group_count, group_name }
import ./chart { Chart }
import ./design { Plan, Section, letter, max_steps, max_twist_limit, twist_per_pass }
import ./edits { Figure }
import ./workshop

// Which section is shown is no part of the design. Undo may take away the one that was chosen.
var chosen: Section = 0
pub live shown: Section = min(@chosen, workshop.design.sections.size - 1)
live plan = workshop.design.sections[@shown]

fn change_plan(make_change: fn(edit Plan)) {
  section = @shown
  workshop.change(design => make_change(edit design.sections[section]))
}

fn add_section() {
  copied = @shown
  workshop.change(design => edits.add_section(edit design, copied))
  @chosen = workshop.design.sections.size - 1
}

fn remove_section() {
  section = @shown
  workshop.change(design => edits.remove_section(edit design, section))
}

pub view Planning() {
  <section class="panel editor">
    <hgroup>
      <h2>"Plan the turns"</h2>
      <p>"Each step of a section weaves a row. Press a square to change its turn."</p>
    </hgroup>
    <SectionPicker/>
    <tabs.Panel id="sections"><Steps/></tabs.Panel>
    <Legend/>
    <p class="hint">
      "The number after each group is the twist that it gains in one pass. When a pass leaves any card at the twist limit or over it, the page composes a passage that unwinds them all."
    </p>
    <footer>
      <button class="small" disabled={@plan.size == 1} on.click={change_plan(edits.remove_step)}>
        <Icon name={icons.minus}/>"Fewer steps"
      </button>
      <button
        class="small"
        disabled={@plan.size == max_steps}
        on.click={change_plan(edits.add_step)}
      >
        <Icon name={icons.plus}/>"More steps"
      </button>
      <LimitPicker/>
    </footer>
  </section>
}

view SectionPicker() {
  <div class="sections">
    <tabs.Tabs
      id="sections"
      aria-label="Sections"
      items={List.filled_by(workshop.design.sections.size, at => Section(at))}
      selected={@shown}
      on.select={@chosen = value}
    >
      view label(section) { <span class="sr-only">"Section "</span>{letter(section)} }
    </tabs.Tabs>
    <div class="row" style.--gap="0.5rem">
      <button
        class="small"
        disabled={not edits.can_add_section(workshop.design)}
        on.click={add_section()}
      >
        <Icon name={icons.copy_plus}/>"Add a section"
      </button>
      <button
        class="small"
        disabled={not edits.can_remove_section(workshop.design, @shown)}
        on.click={remove_section()}
      >
        <Icon name={icons.trash_2}/>"Remove section {letter(@shown)}"
      </button>
    </div>
  </div>
}

view Steps() {
  <Chart
    id="plan"
    label="Plan"
    rows={group_count}
    columns={@plan.size}
    on.pick={change_plan(steps => edits.cycle_turn(edit steps, value.column, value.row))}
  >
    view before(group) { <GroupMenu group={group}/> }
    view cell(group, step) {
      turns = @plan.get(step) else return
      <TurnCell turn={turns[group]} group={group} step={step}/>
    }
    view after(group) {
      <span class="gain">{card.signed(twist_per_pass(@plan, group))}</span>
    }
  </Chart>
}

view Legend() {
  <ul class="legend">
    for turn in Turn.all {
      <li><span class="turn turn-{turn.name}"><TurnIcon turn={turn}/></span>{turn.name}</li>
    }
  </ul>
}

view TurnIcon(turn: Turn) {
  match turn {
    :forward => <Icon name={icons.rotate_cw}/>
    :back => <Icon name={icons.rotate_ccw}/>
    :rest => <Icon name={icons.dot}/>
  }
}

view TurnCell(turn: Turn, group: Group, step: Int) {
  <span
    class="turn turn-{turn.name} group-{group}"
    class.unused={not workshop.design.has_cards_in(group)}
    class.sounding={workshop.sounding?.section == @shown and workshop.sounding?.step == step}
    role="img"
    aria-label="Group {group_name(group)}, step {step + 1}: {turn.name}"
  >
    <TurnIcon turn={turn}/>
  </span>
}

view GroupMenu(group: Group) {
  <menus.Menu class="small ghost" aria-label="Figures for group {group_name(group)}">
    view label() {
      <span class="numeral group-{group}">{group_name(group)}</span>
      <Icon name={icons.chevron_down}/>
    }
    for figure in Figure.all {
      <menus.MenuItem
        on.click={change_plan(steps => edits.apply_figure(edit steps, group, figure))}
      >
        {figure.label}
      </menus.MenuItem>
    }
  </menus.Menu>
}

view LimitPicker() {
  <label>
    "Twist limit"
    <select
      value={workshop.design.twist_limit}
      on.change={workshop.change(design => design.twist_limit = value)}
    >
      for limit in 1..=max_twist_limit { <option value={limit}>"{limit}"</option> }
    </select>
  </label>
}
