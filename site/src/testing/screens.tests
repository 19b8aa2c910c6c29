// The windows that the page is tested in.
import test_tabs { BoundingBox, BrowserTab, css, wait }

// A screen is worked by touch or by mouse. A still one asks for reduced motion, so the picture
// doesn't fly or rock, and a long test has fewer frames to draw.
pub data Screen { width: Int, height: Int, is_touch: Bool = true, is_still: Bool = true }

// This is what a plain `open_tab` gives.
pub const desktop = Screen { width: 1280, height: 800, is_touch: false, is_still: false }
pub const phone = Screen { width: 375, height: 667 }
pub const tablet = Screen { width: 1024, height: 768 }

pub const screens = [
  Screen { width: 280, height: 650 },
  Screen { width: 320, height: 568 },
  phone,
  Screen { width: 667, height: 375 },
  Screen { width: 800, height: 1100 },
  tablet,
  Screen { width: 1000, height: 700, is_touch: false },
  Screen { width: 1130, height: 700, is_touch: false },
  Screen { width: 1130, height: 500, is_touch: false },
]

pub fn Screen.press(self, tab: BrowserTab, target: Str) {
  if @is_touch { tab.tap(target) } else { tab.click(target) }
}

// Scrolls Verdicts to its end, and the page to this many pixels short of its own.
pub fn Screen.scroll(self, tab: BrowserTab, short_by: F64) {
  tab.scroll_by(css(".scroller"), 0.0, 100_000.0)
  wait(100ms)

  // This wheel is turned over the heading, since a panel that scrolls would take it from the page.
  tab.scroll_by(css("h1"), 0.0, -100_000.0)
  distance = max(tab.bounding_box(css("main")).height - F64(@height) - short_by, 0.0)
  tab.scroll_by(css("h1"), 0.0, distance)
  wait(100ms)
  expect tab.bounding_box(css("main")).y.is_near(-distance, 1.0)
}

pub fn Screen.shows_whole(self, box: BoundingBox) -> Bool {
  min(box.x, box.y) >= 0.0
    and box.x + box.width <= F64(@width)
    and box.y + box.height <= F64(@height)
}
