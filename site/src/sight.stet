// The part of the window that's on the screen. A pinch makes it smaller, and a pan moves it.
import browser
import ./point { Point }

// `zoom` is how many of the screen's pixels there are across one of the page's.
pub data Sight { left: F64 = 0.0, top: F64 = 0.0, width: F64, height: F64, zoom: F64 = 1.0 }

// The simulated browser can't answer these, so tests that are too long for Chromium fake them.
pub port Display {
  sight() -> Sight

  // It's in the screen's pixels, so ask before the page has been scrolled or zoomed.
  last_press() -> Point
}

var press = PointerEvent {}

pub fn note_press(event: PointerEvent) { @press = event }

pub data BrowserDisplay {}

pub BrowserDisplay is Display {
  fn sight(self) -> Sight {
    seen = window.visual_viewport else panic("an open page has a viewport")
    Sight {
      left: seen.offset_left,
      top: seen.offset_top,
      width: seen.width,
      height: seen.height,
      zoom: seen.scale * window.device_pixel_ratio,
    }
  }

  fn last_press(self) -> Point {
    seen = @sight()
    Point {
      x: (sight.press.client_x - seen.left) * seen.zoom,
      y: (sight.press.client_y - seen.top) * seen.zoom,
    }
  }
}
