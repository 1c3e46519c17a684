import test_tabs {
  BoundingBox, BrowserTab, TestColor, becomes_true, css, open_blank_tab, open_tab, role, wait,
}
import ./island_file { built, file_of }
import ./vent { Input }

with test_tabs

// At this size a cell is 4 pixels across, and the middle of the map is at (300, 200).
fn open_page() -> BrowserTab {
  tab = open_blank_tab()
  tab.add_gpu()
  tab.resize(600, 400)
  tab.set_frame_rate(10)
  tab.set_gpu_drawing(false)
  tab.visit("/")
  watch(tab, 200ms)
  tab
}

fn open_sea() -> BrowserTab {
  tab = open_page()
  tab.click("Empty the sea")
  tab.click("Empty it")
  watch(tab, 300ms)
  tab
}

// Lets time pass, and then draws a frame. A GPU in software is too slow to draw them all.
fn watch(tab: BrowserTab, time: Duration) {
  tab.set_gpu_drawing(false)
  wait(time)
  tab.set_gpu_drawing(true)
  wait(100ms)
  tab.set_gpu_drawing(false)
}

pub fn press(tab: BrowserTab, x: F64, y: F64) {
  tab.point_at(css("#sea"), x, y)
  tab.pointer_down()
}

// The colors at 7 by 7 points around x and y, which are `gap` pixels apart.
fn colors_around(tab: BrowserTab, x: Int, y: Int, gap: Int) -> List<TestColor> {
  List.filled_by(
    49,
    k => tab.color_at(css("#sea"), F64(x + (k % 7 - 3) * gap), F64(y + (k / 7 - 3) * gap)),
  )
}

// A square 60 pixels across, read closely enough to find a gull.
fn colors_all_over(tab: BrowserTab, x: Int, y: Int) -> List<TestColor> {
  List
    .filled_by(9, k => colors_around(tab, x + (k % 3 - 1) * 21, y + (k / 3 - 1) * 21, 3))
    .flat_map(patch => patch)
}

// The colors down the middle of the cross-section, from the sky to the seabed.
fn core_sample(tab: BrowserTab) -> List<TestColor> {
  box = tab.bounding_box(css("#section"))
  List.filled_by(
    40,
    k => tab.color_at(css("#section"), box.width / 2.0, box.height * F64(k) / 40.0),
  )
}

// The cubic meters of lava, rock and ash, and of all that has erupted.
pub fn ledger(tab: BrowserTab) -> List<Int> {
  tab.texts(css(".ledger dd"))
    .filter_map(text => text.replace(",", "").strip_suffix(" m³")?.to_int())
}

pub fn erupted(tab: BrowserTab) -> Int { ledger(tab)[3] }

pub fn year(tab: BrowserTab) -> Int {
  tab.texts(css(".date b"))[0].strip_prefix("Year ")?.to_int() else panic("that isn't a year")
}

fn is_water(color: TestColor) -> Bool { color.b > color.r + 15 }
fn is_shallows(color: TestColor) -> Bool { is_water(color) and color.g > 110 }
fn is_deep(color: TestColor) -> Bool { color.b > color.g + 15 and color.g < 90 }
fn is_ash(color: TestColor) -> Bool { color.r > color.g > color.b > 50 and color.r < color.b + 70 }
fn is_rock(color: TestColor) -> Bool { color.g < 100 and (color.r - color.b).abs() < 25 }
fn is_glowing(color: TestColor) -> Bool { color.r > 190 and color.r > color.b + 90 }
fn is_green(color: TestColor) -> Bool { color.g > color.r and color.g > color.b + 30 }
fn is_white(color: TestColor) -> Bool { color.r > 180 and color.g > 180 and color.b > 180 }

test "a browser with no GPU is told what's missing" {
  expect open_tab("/").is_visible("This page needs WebGPU.")
}

fn has_sparks(tab: BrowserTab, x: Int, y: Int) -> Bool {
  colors_around(tab, x, y - 5, 3).any(is_glowing)
}

fn is_erupting(tab: BrowserTab) -> Bool {
  wait(600ms)
  before = erupted(tab)
  wait(400ms)
  erupted(tab) > before
}

pub fn press_times(tab: BrowserTab, key: Str, times: Int) {
  for _ in 0..times { tab.press(key) }
}

// Each press of an arrow key is 8 pixels, from the middle of the cell at (302, 202).
fn move(tab: BrowserTab, uses_keys: Bool, from: (Int, Int), to: (Int, Int)) {
  if not uses_keys {
    tab.point_at(css("#sea"), F64(302 + to.0 * 8), F64(202 + to.1 * 8))
    return
  }

  press_times(tab, if to.0 > from.0 { "right" } else { "left" }, (to.0 - from.0).abs())
  press_times(tab, if to.1 > from.1 { "down" } else { "up" }, (to.1 - from.1).abs())
}

// Opens a vent, drags it, and points at the ash. Returns the coast and the cross-section.
fn build_and_explore(tab: BrowserTab, uses_keys: Bool) -> (Text?, List<Bool>) {
  tab.click("Empty the sea")
  tab.click("Empty it")
  wait(300ms)
  tab.focus(css("#sea"))
  move(tab, uses_keys, (0, 0), (-6, 3))
  if uses_keys { tab.key_down("space") } else { tab.pointer_down() }
  wait(3s)
  move(tab, uses_keys, (-6, 3), (2, -4))
  wait(1s)
  if uses_keys { tab.key_up("space") } else { tab.pointer_up() }
  move(tab, uses_keys, (2, -4), (-8, 3))
  watch(tab, 1s)
  box = tab.bounding_box(css("#section"))
  shallows = List.filled_by(
    20,
    k => is_water(tab.color_at(css("#section"), box.width * F64(k) / 20.0, box.height * 0.72)),
  )

  (tab.attribute(css(".corner .land"), "d"), shallows)
}

pub fn hectares(text: Str) -> F64 {
  text.strip_suffix(" hectares")?.to_float() else panic("that isn't an area")
}

test "the chart keeps each century's coast as the island dwindles" {
  set_time_limit(40m)
  tab = open_sea()
  press(tab, 300.0, 200.0)
  watch(tab, 11s)
  tab.pointer_up()
  watch(tab, 16s)
  first = tab.attribute(css(".corner .outline"), "d")
  watch(tab, 14s)

  tab.click("Open the chart")
  expect tab.texts(css(".centuries b")) == ["Today", "Year 200", "Year 100"]
  expect tab.texts(css(".atlas .year")) == ["100", "200"]
  areas = tab.texts(css(".centuries small")).map(text => hectares(text))
  expect areas[0] <= areas[1] < areas[2]
  outlines = tab.bounding_boxes(css(".atlas .outline"))
  expect outlines[0].width > outlines[1].width > 20.0

  expect tab.attribute(css(".atlas .land"), "d") != first
  tab.click(css(".centuries button", showing: "Year 100"))
  expect tab.attribute(css(".atlas .land"), "d") == first
  expect tab.texts(css(".atlas .year")) == ["100"]
}

test "the page opens on an eruption, which goes on until the viewer takes over" {
  set_time_limit(10m)
  tab = open_page()
  expect tab.is_visible("Press and hold on the shallows to feed a vent.")
  expect colors_around(tab, 300, 200, 9).count(is_ash) > 5

  // A tap adds a quarter of a second's lava, and then it stops.
  opening = erupted(tab)
  tab.press_in(css("#sea"), "space")
  watch(tab, 600ms)
  after_tap = erupted(tab)
  watch(tab, 600ms)
  expect opening < after_tap and erupted(tab) == after_tap

  tab.click("Erupt by itself")
  watch(tab, 300ms)
  expect erupted(tab) > after_tap
}

test "the years can be hurried, and emptying the sea clears its chart" {
  set_time_limit(10m)
  tab = open_sea()
  tab.click("Hurry the years")
  watch(tab, 4s)

  // That's about a thousand ticks, and the first 312 are spent gathering pace.
  expect 100 < year(tab) < 115

  // At full pace, a century takes about 3.4 seconds. The figures are renewed every 0.3.
  start = year(tab)
  wait(3300ms)
  expect 97 <= year(tab) - start <= 98

  // An eruption isn't hurried.
  press(tab, 300.0, 200.0)
  wait(3s)
  tab.pointer_up()
  wait(1s)
  expect erupted(tab) == 213_840

  tab.click("Empty the sea")
  tab.click("Empty it")
  watch(tab, 300ms)
  expect tab.texts(css(".date b")) == ["Year 0"]
  tab.click("Open the chart")
  expect tab.is_visible("The first survey is in the year 100.")
}

test "a hurried page that's left to erupt by itself charts an unhurried world's ten coasts" {
  set_time_limit(40m)
  tab = open_page()
  tab.click("Hurry the years")
  expect becomes_true(3m, () => year(tab) >= 1000)

  // These are the areas in world.tests, under today's.
  tab.click("Open the chart")
  areas = tab.texts(css(".centuries small"))[1..].reversed().map(text => hectares(text))
  expect areas == [14.1, 11.6, 9.6, 15.1, 21.7, 18.6, 16.5, 14.6, 13.0, 11.7]
}

test "emptying the sea asks first, even if the island is younger than a century" {
  set_time_limit(10m)
  tab = open_sea()
  press(tab, 300.0, 200.0)
  wait(3s)
  tab.pointer_up()
  tab.click("Empty the sea")
  wait(300ms)
  expect erupted(tab) > 0 and tab.is_visible("Empty the sea?")
  tab.click("Cancel")
  wait(300ms)
  expect erupted(tab) > 0 and not tab.is_visible("Empty the sea?")
}

test "the island outlasts the loss of the GPU" {
  set_time_limit(10m)
  tab = open_page()
  tab.click("Erupt by itself")
  watch(tab, 300ms)
  before = erupted(tab)
  tab.lose_gpu(missing_for: 1s)
  watch(tab, 3s)
  expect erupted(tab) == before and colors_around(tab, 300, 200, 9).count(is_ash) > 5
}

test "the island outlasts a GPU that's lost and found while the tab is hidden" {
  set_time_limit(10m)
  tab = open_page()
  tab.click("Erupt by itself")
  watch(tab, 300ms)
  before = erupted(tab)
  tab.hide()
  tab.lose_gpu(missing_for: 1s)
  wait(6s)
  tab.show()
  watch(tab, 500ms)
  expect erupted(tab) == before and colors_around(tab, 300, 200, 9).count(is_ash) > 5
}

test "the world carries on wherever in a GPU's absence the frames stop and start" {
  set_time_limit(20m)
  tab = open_page()
  tab.click("Erupt by itself")
  watch(tab, 300ms)
  total = erupted(tab)

  // The GPU is lost in the first second, is refused at the third, and is back at the fifth.
  for hidden_from in [0, 2, 4] {
    for shown_from in [2, 4, 6] {
      if shown_from < hidden_from { continue }
      before = year(tab)
      for second in 0..=6 {
        if second == hidden_from { tab.hide() }
        if second == shown_from { tab.show() }
        if second == 0 { tab.lose_gpu(missing_for: 3s) }
        wait(1100ms)
      }

      expect year(tab) > before and erupted(tab) == total
    }
  }
}

pub const paused_hint = "The years are paused. Hold to erupt, or turn off Pause."

// A button's tooltip has the same words as the button.
pub fn button(name: Str) -> Text { role(:button, name) }

pub fn is_on(tab: BrowserTab, name: Str) -> Bool {
  tab.attribute(button(name), "aria-pressed") == "true"
}

test "pausing stops an eruption and the hurried years, but not the views of them" {
  set_time_limit(10m)
  tab = open_page()
  tab.click("Hurry the years")
  wait(9s)
  tab.click(button("Pause"))
  watch(tab, 300ms)
  paused = (year(tab), ledger(tab))
  expect tab.texts(css(".hint")) == [paused_hint]

  tab.click("See the heat")
  watch(tab, 0s)
  expect not colors_around(tab, 150, 200, 4).any(is_shallows)
  box = tab.bounding_box(css("#section"))
  (left, low) = (box.width * 0.2, box.height * 0.72)
  expect is_water(tab.color_at(css("#section"), left, low))
  tab.point_at(css("#sea"), 350.0, 200.0)
  watch(tab, 1s)
  expect not is_water(tab.color_at(css("#section"), left, low))
  expect (year(tab), ledger(tab)) == paused

  tab.click(button("Pause"))
  expect is_erupting(tab) and is_on(tab, "Hurry the years")
  tab.click(button("Pause"))
  tab.click("Empty the sea")
  tab.click("Empty it")
  expect not is_on(tab, "Pause")
}

test "pausing ends every press, and only a new one ends the pause" {
  set_time_limit(10m)
  tab = open_sea()
  tab.focus(css("#sea"))
  tab.key_down("space")
  wait(3s)
  tab.click(button("Pause"))
  tab.key_repeat("space")
  tab.key_up("space")
  wait(1s)
  expect is_on(tab, "Pause") and erupted(tab) == 213_840

  press(tab, 300.0, 200.0)
  wait(1s)

  // This click leaves the focus on the sea, as one does in Safari.
  tab.fire_event(button("Pause"), "click")
  tab.point_at(css("#sea"), 320.0, 200.0)
  expect is_on(tab, "Pause")
  tab.fire_event(button("Pause"), "click")
  expect not is_erupting(tab) and erupted(tab) == 285_120
}

const longest_hint = "Rock gives way slowly. Hold to erupt again, or hurry the years."

fn panels(tab: BrowserTab) -> List<BoundingBox> {
  tab.bounding_boxes(css("header, .controls, figure, .corner"))
}

pub fn is_within(box: BoundingBox, width: F64, height: F64) -> Bool {
  box.x >= 0.0 and box.y >= 0.0 and box.x + box.width <= width and box.y + box.height <= height
}

// What's wrong with the layout in a window of this size.
fn faults_at(tab: BrowserTab, size: (Int, Int)) -> List<Text> {
  tab.resize(size.0, size.1)
  (width, height) = (F64(size.0), F64(size.1))
  center = BoundingBox { x: width / 4.0, y: height / 4.0, width: width / 2.0, height: height / 2.0 }
  hint = tab.bounding_box(css(".hint"))
  [
    ("the hint is cut off", not is_within(hint, width, height)),
    ("text spills out", tab.overflows_horizontally(css(".hint, header, .corner .caption"))),
    ("the hint is in the center", hint.overlaps(center)),
    ("the hint is on a panel", panels(tab).any(panel => hint.overlaps(panel))),
    ("the chart's caption breaks", tab.bounding_box(css(".corner .caption")).height > 25.0),
  ]
    .filter(((_, is_so)) => is_so)
    .map(((fault, _)) => "{size.0} by {size.1}: {fault}")
}

// Both sides of each width and height at which the styles change, and some between.
const widths = [360, 420, 560, 561, 640, 720, 800, 801, 1000, 1001, 1200, 1201, 1920]
const heights = [360, 480, 481, 1000]

pub fn expect_hint_fits(tab: BrowserTab, opening: Str) {
  expect becomes_true(20s, () => tab.has_text(css(".hint"), opening))
  var faults = List<Text>()
  for width in widths {
    for height in heights {
      faults += faults_at(tab, (width, height))

      // Making room for the hint mustn't push one panel onto another, or a button out of reach.
      boxes = panels(tab)
      if boxes.any(box => boxes.count(other => box.overlaps(other)) > 1) {
        faults.push("{width} by {height}: panels overlap")
      }

      if not boxes.all(box => is_within(box, F64(width), F64(height))) {
        faults.push("{width} by {height}: a panel is cut off")
      }
    }
  }

  expect faults == []
  tab.resize(600, 400)
}
