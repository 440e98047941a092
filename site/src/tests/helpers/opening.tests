// Opens a tab that's set up in some way.
import test_tabs { BrowserTab, open_blank_tab, open_tab }

// The browser holds this text already.
pub fn open_with(key: Str, saved: Str, address: Str) -> BrowserTab {
  tab = open_blank_tab()
  tab.store(:local, key, saved)
  tab.visit(address)
  tab
}

// It has reduced motion. Its pond is the size that it was left, unless `side` is given.
pub fn open_workshop(side: Int? = none) -> BrowserTab {
  tab = open_tab("/?workshop=open")
  tab.set_reduced_motion(true)
  if side is some(squares) { tab.click("{squares}") }
  tab
}

// A still screen has reduced motion and few frames, which makes a long test quicker.
pub data Screen { width: Int, height: Int, is_touch: Bool = false, is_still: Bool = false }

pub fn open_on(screen: Screen, address: Str) -> BrowserTab {
  tab = open_blank_tab()
  if screen.is_touch { tab.add_touch_screen() }
  tab.resize(screen.width, screen.height)
  if screen.is_still {
    tab.set_reduced_motion(true)
    tab.set_frame_rate(4)
  }

  tab.visit(address)
  tab
}
