// Windows and screens for the page's tests.
import test_tabs { BoundingBox, BrowserTab, css, open_blank_tab }
import ../point { Point }
import ../sight { Display, Sight }

// No page of the game is this tall.
const past_either_end = 5000.0

pub fn open_phone(address: Str, width: Int = 390, height: Int = 800) -> BrowserTab {
  tab = open_blank_tab()
  tab.add_touch_screen()
  tab.resize(width, height)
  tab.visit(address)
  tab
}

pub fn scroll_to_top(tab: BrowserTab) { tab.scroll_by(css(".controls"), 0.0, -past_either_end) }

pub fn scroll_to_foot(tab: BrowserTab) { tab.scroll_by(css(".controls"), 0.0, past_either_end) }

pub fn is_on_screen(box: BoundingBox, width: Int, height: Int) -> Bool {
  box.x >= 0.0
    and box.x + box.width <= F64(width)
    and box.y >= 0.0
    and box.y + box.height <= F64(height)
}

// With this, a test can raise a question and stay in the simulated browser.
pub data Unzoomed {}

pub Unzoomed is Display {
  fn sight(self) -> Sight { Sight { width: 1280.0, height: 800.0 } }
  fn last_press(self) -> Point { Point { x: 0.0, y: 0.0 } }
}
