// A box that scrolls sideways, with an arrow at each edge that has more beyond it.
import browser
import icons { Icon }

// How many pixels a press on an arrow scrolls, which is less than a phone shows.
const stride = 240

// It reaches into the padding of the panel that it's in.
pub view Sideways(id: Literal, children: view(), ...div) {
  fn scroll_by(pixels: Int) { document.element("div#{id}-box").scroll_by(pixels, 0) }

  // The arrows are left out for the keyboard, since the box scrolls to wherever the focus goes.
  <div class="sideways" id="{id}-box" ...>
    <div class="more left" aria-hidden="true">
      <button class="plain" aria-label="Scroll left" tabindex="-1" on.click={scroll_by(-stride)}>
        <Icon name={icons.chevron_left}/>
      </button>
    </div>
    <div class="content">children()</div>
    <div class="more right" aria-hidden="true">
      <button class="plain" aria-label="Scroll right" tabindex="-1" on.click={scroll_by(stride)}>
        <Icon name={icons.chevron_right}/>
      </button>
    </div>
  </div>
}
