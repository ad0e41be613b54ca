// Helpers for the tests that open the page and look at its picture.
import shading { Vec2 }
import test_tabs { BrowserTab, TestColor, css, open_blank_tab, wait }

// The window has the garden's own shape, with this many pixels to each of its units.
const scale = 5.0

// The page draws four frames a second here, since the GPU is only software.
pub fn open_garden() -> BrowserTab {
  tab = open_blank_tab()
  tab.add_gpu()
  tab.resize(800, 500)
  tab.set_frame_rate(4)
  tab.visit("/")
  wait(600ms)
  tab
}

// Lets time pass, and only draws the end of it.
pub fn skip(tab: BrowserTab, time: Duration) {
  tab.set_gpu_drawing(false)
  wait(time - 250ms)
  tab.set_gpu_drawing(true)
  wait(250ms)
}

pub fn color(tab: BrowserTab, at: Vec2) -> TestColor {
  tab.color_at(css("canvas"), F64(at.x) * scale, F64(at.y) * scale)
}

pub fn is_green(seen: TestColor) -> Bool { seen.g > Int(seen.r) + 25 and seen.g > Int(seen.b) + 25 }
