// The editor for the order, which lights the entry that's being woven.
import icons { Icon }
import ./design { Section, letter, max_entries }
import ./edits
import ./workshop

// `shown` is the section that the plan editor shows, which a new entry names.
pub view Ordering(shown: Section) {
  live order = workshop.design.order

  <section class="panel ordering">
    <h2>"Order the sections"</h2>
    <ol tabindex="-1">
      for entry, section in @order key entry { <Entry entry={entry} section={section}/> }
    </ol>
    <button
      class="small"
      disabled={@order.size == max_entries}
      on.click={workshop.change(design => edits.add_entry(edit design, shown))}
    >
      <Icon name={icons.plus}/>"Add an entry"
    </button>
  </section>
}

view Entry(entry: Int, section: Section) {
  <li aria-current={workshop.entry_being_woven == entry}>
    <select
      aria-label="Entry {entry + 1}"
      value={section}
      on.change={workshop.change(design => design.order[entry] = value)}
    >
      for choice in 0..workshop.design.sections.size {
        <option value={choice}>{letter(choice)}</option>
      }
    </select>
    <button
      class="ghost icon small"
      aria-label="Remove entry {entry + 1}"
      disabled={workshop.design.order.size == 1}
      on.click={workshop.change(design => edits.remove_entry(edit design, entry))}
    >
      <Icon name={icons.x}/>
    </button>
  </li>
}
