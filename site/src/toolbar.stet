// The buttons that act on the design as a whole.
import icons { Icon }
import widgets/menus
import ./help { Help }
import ./links
import ./patterns
import ./surprise
import ./workshop

pub view Toolbar() {
  var shows_help = false

  <div class="row" style.--gap="0.375rem">
    <button
      class="ghost icon"
      aria-label="Undo"
      data-tip="Undo a change to the design"
      disabled={not workshop.can_undo}
      on.click={workshop.undo()}
    >
      <Icon name={icons.undo_2}/>
    </button>
    <button
      class="ghost icon"
      aria-label="Redo"
      data-tip="Redo"
      disabled={not workshop.can_redo}
      on.click={workshop.redo()}
    >
      <Icon name={icons.redo_2}/>
    </button>
    <menus.Menu>
      view label() { "Patterns"<Icon name={icons.chevron_down}/> }
      for pattern in patterns.all {
        <menus.MenuItem aria-label={pattern.name} on.click={workshop.start_from(pattern.design)}>
          <span style.padding-block="0.375rem">
            {pattern.name}<br/><small class="muted">{pattern.about}</small>
          </span>
        </menus.MenuItem>
      }
    </menus.Menu>
    <button on.click={workshop.start_from(surprise.make_up(Random.below(1_000_000_000)))}>
      <Icon name={icons.dices}/>"Surprise me"
    </button>
    <button on.click={links.share()}><Icon name={icons.link}/>"Share"</button>
    <button class="ghost" on.click={@shows_help = true}>"How it works"</button>
    if @shows_help { <Help on.close={@shows_help = false}/> }
  </div>
}
