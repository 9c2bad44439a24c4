// Helpers that open the page, and stand in for other tabs. picture.tests has those for the canvas.
import json
import test_tabs { BrowserTab, open_blank_tab, wait }
import ./rules/colony { Colony }
import ./rules/pebbles { PebbleId }

// A window as narrow as a phone's has a touch screen too, which makes its text and buttons larger.
pub fn open_with(
  colony: Colony,
  width: Int = 1280,
  height: Int = 800,
  has_touch: Bool = false,
) -> BrowserTab {
  tab = open_blank_tab()
  if has_touch or width < 500 { tab.add_touch_screen() }
  tab.resize(width, height)
  tab.visit("/")
  tab.set_frame_rate(4)
  hand_over(tab, colony)
  tab
}

// Opens a tab once these keys have these texts, beside whatever is already in the storage.
pub fn open_over(stored: [(Text, Text)]) -> BrowserTab {
  tab = open_blank_tab()
  for (key, text) in stored { tab.store(:local, key, text) }
  tab.set_frame_rate(4)
  tab.visit("/")
  tab
}

pub fn open_another_tab() -> BrowserTab { open_over([]) }

// This and `saved_in` don't use the page's own type, so that a change of format is noticed.
pub fn save_of(colony: Colony) -> Text { "\{\"colony\":{json.encode(colony)}}" }

pub fn saved_in(tab: BrowserTab) -> Colony? {
  save = try json.try_decode<Map<Text, Colony>>(try tab.stored(:local, "colony"))
  save.get("colony")
}

// Another tab saves this colony, and this tab may not hear of it.
pub fn save_elsewhere(tab: BrowserTab, colony: Colony, is_heard: Bool = true) {
  tab.store(:local, "colony", save_of(colony), is_heard: is_heard)
}

// Another tab saves this colony, and this tab has time to draw it.
pub fn hand_over(tab: BrowserTab, colony: Colony) {
  save_elsewhere(tab, colony)
  wait(500ms)
}

pub fn erase(tab: BrowserTab) {
  tab.click("Start over")
  tab.click("Erase and start over")
}

pub fn saved_pile(tab: BrowserTab) -> List<PebbleId>? {
  saved_in(tab).map(saved => saved.pebbles.at(:nest(:splash_zone)))
}

// The narrowest, some common phones, and each side of every width where the layout changes.
pub const widths = [320, 344, 360, 375, 390, 412, 480, 481, 600, 768, 769, 960, 961, 1056, 1057]
