// Opens the page and works it, for the page tests.
import test_tabs { BrowserTab, css, open_blank_tab, open_tab }
import ./reading { chords_heard, newest_row }
import ./yarn { Yarn }

pub data Screen { width: Int, height: Int, is_touch: Bool = false }

pub const phone = Screen { width: 360, height: 740, is_touch: true }
pub const narrow_window = Screen { ..phone, is_touch: false }
pub const tablet = Screen { width: 768, height: 1024, is_touch: true }
pub const desktop = Screen { width: 1280, height: 900 }

pub fn open_on(screen: Screen, address: Str) -> BrowserTab {
  tab = open_blank_tab()
  if screen.is_touch { tab.add_touch_screen() }
  tab.resize(screen.width, screen.height)
  tab.visit(address)
  tab
}

pub fn open_on_phone(address: Str) -> BrowserTab { open_on(phone, address) }

pub fn choose_pattern(tab: BrowserTab, name: Str) {
  tab.click("Patterns")
  tab.click(name)
}

// Opens the link, starts a new belt, and weaves this many rows of it.
pub fn open_at_row(link: Str, rows: Int) -> BrowserTab {
  tab = open_tab(link)
  tab.click("New belt")
  _ = weave_rows(tab, rows)
  tab
}

// Presses One row for each, and gives their yarns. Each has to be heard as it's drawn.
pub fn weave_rows(tab: BrowserTab, rows: Int) -> List<List<Yarn>> {
  var woven = List<List<Yarn>>()
  for _ in 0..rows {
    tab.click("One row")
    woven.push(newest_row(tab))
    expect chords_heard().last() == woven.last()
  }

  woven
}

// Presses Share, and gives the link that it copies, without its site.
pub fn share(tab: BrowserTab) -> Text {
  tab.click("Share")
  "/#{(tab.copied() else "").cut('#').1 else panic("no link was copied")}"
}

// Its points are in pixels from the target's top left corner.
pub type Pointer = mouse | finger

pub fn Screen.pointer(self) -> Pointer {
  if @is_touch { :finger } else { :mouse }
}

pub fn Pointer.put_down(self, tab: BrowserTab, target: Str, x: F64, y: F64) {
  match self {
    :finger => tab.finger_down(target, x, y)
    :mouse => {
      tab.point_at(target, x, y)
      tab.pointer_down()
    }
  }
}

pub fn Pointer.slide(self, tab: BrowserTab, target: Str, x: F64, y: F64) {
  match self {
    :finger => tab.finger_move(target, x, y)
    :mouse => tab.point_at(target, x, y)
  }
}

pub fn Pointer.lift(self, tab: BrowserTab) {
  match self {
    :finger => tab.finger_up()
    :mouse => tab.pointer_up()
  }
}

// Taps or clicks whatever is at this point of the screen.
pub fn press_at(tab: BrowserTab, screen: Screen, point: (F64, F64)) {
  page = tab.bounding_box(css("main"))
  screen.pointer().put_down(tab, css("main"), point.0 - page.x, point.1 - page.y)
  screen.pointer().lift(tab)
}
