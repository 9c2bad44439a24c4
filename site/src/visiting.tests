// Helpers for the page tests.
import json
import test_tabs { BrowserTab, open_blank_tab, wait }
import ./rules/colony { Colony }

// A window as narrow as a phone's has a touch screen too, which makes its text and buttons larger.
pub fn open_with(
  colony: Colony,
  width: Int = 1280,
  height: Int = 800,
  has_touch: Bool = false,
) -> BrowserTab {
  tab = open_blank_tab()
  if has_touch or width < 500 { tab.add_touch_screen() }
  tab.resize(width, height)
  tab.visit("/")
  tab.set_frame_rate(4)
  hand_over(tab, colony)
  tab
}

// The tab takes this up as if another had saved it.
pub fn hand_over(tab: BrowserTab, colony: Colony) {
  tab.store(:local, "colony", "\{\"colony\":{json.encode(colony)}}")
  wait(500ms)
}
