// The buttons that act on the design as a whole.
import icons { Icon }
import widgets/menus
import ./patterns
import ./surprise
import ./workshop

pub view Toolbar() {
  <div class="row" style.--gap="0.375rem">
    <menus.Menu>
      view label() { "Patterns"<Icon name={icons.chevron_down}/> }
      for pattern in patterns.all {
        <menus.MenuItem aria-label={pattern.name} on.click={workshop.start_from(pattern.design)}>
          <span>{pattern.name}<br/><small class="muted">{pattern.about}</small></span>
        </menus.MenuItem>
      }
    </menus.Menu>
    <button on.click={workshop.start_from(surprise.make_up(Random.below(1_000_000_000)))}>
      <Icon name={icons.dices}/>"Surprise me"
    </button>
  </div>
}
