// What a page test can read from the picture.
import test_tabs { BrowserTab, TestColor, css, wait }

// Lets time pass, and then draws a frame. A GPU in software is too slow to draw them all.
pub fn watch(tab: BrowserTab, time: Duration) {
  wait(time)
  tab.set_gpu_drawing(true)
  wait(100ms)
  tab.set_gpu_drawing(false)
}

// The colors at 7 by 7 points around x and y, which are `gap` pixels apart.
pub fn colors_around(tab: BrowserTab, x: Int, y: Int, gap: Int) -> List<TestColor> {
  List.filled_by(
    49,
    k => tab.color_at(css("#sea"), F64(x + (k % 7 - 3) * gap), F64(y + (k / 7 - 3) * gap)),
  )
}

// A square 60 pixels across, read closely enough to find a gull.
pub fn colors_all_over(tab: BrowserTab, x: Int, y: Int) -> List<TestColor> {
  List
    .filled_by(9, k => colors_around(tab, x + (k % 3 - 1) * 21, y + (k / 3 - 1) * 21, 3))
    .flat_map(patch => patch)
}

// `across` and `down` are shares of the cross-section's width and height.
pub fn section_color(tab: BrowserTab, across: F64, down: F64) -> TestColor {
  box = tab.bounding_box(css("#section"))
  tab.color_at(css("#section"), box.width * across, box.height * down)
}

pub fn is_water(color: TestColor) -> Bool { color.b > color.r + 15 }
pub fn is_shallows(color: TestColor) -> Bool { is_water(color) and color.g > 110 }
pub fn is_deep(color: TestColor) -> Bool { color.b > color.g + 15 and color.g < 90 }

pub fn is_ash(color: TestColor) -> Bool {
  color.r > color.g > color.b > 50 and color.r < color.b + 70
}

pub fn is_rock(color: TestColor) -> Bool { color.g < 100 and (color.r - color.b).abs() < 25 }
pub fn is_glowing(color: TestColor) -> Bool { color.r > 190 and color.r > color.b + 90 }
pub fn is_green(color: TestColor) -> Bool { color.g > color.r and color.g > color.b + 30 }
pub fn is_white(color: TestColor) -> Bool { color.r > 180 and color.g > 180 and color.b > 180 }

pub fn has_sparks(tab: BrowserTab, x: Int, y: Int) -> Bool {
  colors_around(tab, x, y - 5, 3).any(is_glowing)
}
