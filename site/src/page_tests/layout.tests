// That the hint, the notices, the panels and the tooltips fit, in a window of any shape.
// test/large_text.mjs checks the same with larger text.
import test_tabs { BoundingBox, BrowserTab, becomes_true, css, role, wait }
import ./support/hands { press }
import ./support/shown { button, not_kept, unreadable }
import ./support/steps {
  choose, come_back_to, outrun_the_storage, picture, toggle, visit, visit_empty_sea,
}

with test_tabs

fn is_within(box: BoundingBox, width: F64, height: F64) -> Bool {
  box.x >= 0.0 and box.y >= 0.0 and box.x + box.width <= width and box.y + box.height <= height
}

// What's wrong with the layout in a window of this size. Making room for the hint mustn't push one
// panel onto another, or a button out of reach.
fn faults_at(tab: BrowserTab, size: (Int, Int)) -> List<Text> {
  tab.resize(size.0, size.1)
  (width, height) = (F64(size.0), F64(size.1))
  center = BoundingBox { x: width / 4.0, y: height / 4.0, width: width / 2.0, height: height / 2.0 }
  hint = tab.bounding_box(css(".hint"))
  panels = tab.bounding_boxes(css("header, .controls, figure, .corner"))
  [
    ("the hint is cut off", not is_within(hint, width, height)),
    ("text spills out", tab.overflows_horizontally(css(".hint, header, .corner .caption"))),
    ("the hint is in the center", hint.overlaps(center)),
    ("the hint is on a panel", panels.any(panel => hint.overlaps(panel))),
    ("the chart's caption breaks", tab.bounding_box(css(".corner .caption")).height > 25.0),
    ("panels overlap", panels.any(panel => panels.count(other => panel.overlaps(other)) > 1)),
    ("a panel is cut off", not panels.all(panel => is_within(panel, width, height))),
  ]
    .filter(((_, is_so)) => is_so)
    .map(((fault, _)) => "{size.0} by {size.1}: {fault}")
}

const longest_hint = "Rock gives way slowly. Hold to erupt again, or hurry the years."

test "the longest hint keeps clear of the island and the panels, on a phone or a desk" {
  set_time_limit(20m)
  tab = visit_empty_sea()
  toggle(tab, "Hurry the years")
  press(tab, held: 8s)
  wait(8s)
  expect tab.texts(css(".hint")) == [longest_hint]
  sizes = [(844, 390), (667, 375), (900, 560), (375, 667), (360, 360), (1280, 720)]
  expect sizes.flat_map(size => faults_at(tab, size)) == []

  tab.resize(844, 390)
  expect tab.texts(css(".corner small")) == ["2 centuries"]
  expect not tab.overflows_horizontally(css(".corner small"))
}

// Both sides of each width and height at which the styles change, and some between.
const widths = [360, 420, 560, 561, 640, 720, 800, 801, 1000, 1001, 1200, 1201, 1920]
const heights = [360, 480, 481, 1000]

fn expect_hint_fits(tab: BrowserTab, opening: Str) {
  expect becomes_true(20s, () => tab.has_text(css(".hint"), opening))
  sizes = widths.flat_map(width => heights.map(height => (width, height)))
  expect sizes.flat_map(size => faults_at(tab, size)) == []
  tab.resize(600, 400)
}

test "every hint fits in a window of any shape, from 360 by 360 up" {
  set_time_limit(40m)
  tab = visit_empty_sea()
  toggle(tab, "Hurry the years")
  expect_hint_fits(tab, "Press and hold")
  tab.focus(css("#sea"))
  tab.key_down("space")
  expect_hint_fits(tab, "Water shatters")
  expect_hint_fits(tab, "Drag to draw")
  wait(4s)
  tab.key_up("space")
  expect_hint_fits(tab, "The waves take")
  expect_hint_fits(tab, "Rock gives way")
  expect_hint_fits(tab, "The sea has it all")
  toggle(tab, "Pause")
  expect_hint_fits(tab, "The years are paused")
}

test "each notice fits in a window of any shape" {
  set_time_limit(20m)
  tab = visit()
  come_back_to(tab, picture)
  toggle(tab, "Pause")
  expect_hint_fits(tab, unreadable)

  _ = outrun_the_storage(tab)
  expect_hint_fits(tab, not_kept)
}

test "no tooltip lies over a button or is cut off, however the buttons are arranged" {
  set_time_limit(10m)
  tab = visit_empty_sea()
  tab.press_in(css("#sea"), "space")
  labels = [
    "Erupt by itself",
    "See the heat",
    "Hurry the years",
    "Pause",
    "Take back the eruption",
    "Empty the sea",
  ]

  var faults = List<Text>()
  for width in [360, 560, 561, 1280] {
    for height in [360, 480, 481] {
      tab.resize(width, height)
      buttons = tab.bounding_boxes(css(".controls button, .corner"))
      for label in labels {
        tab.point_at(css("#sea"), 1.0, 1.0)
        expect becomes_true(1s, () => not tab.is_visible(role(:tooltip)))
        tab.hover(button(label))
        expect becomes_true(1s, () => tab.texts(role(:tooltip)) == [label])
        tip = tab.bounding_box(css(".floating-panel"))
        if buttons.any(box => tip.overlaps(box)) or not is_within(tip, F64(width), F64(height)) {
          faults.push("{width} by {height}: {label}")
        }
      }
    }
  }

  expect faults == []
}

test "the chart's buttons and its refusal are in view in a window of any shape" {
  set_time_limit(10m)
  tab = visit()
  toggle(tab, "Pause")
  tab.click("Open the chart")
  choose(tab, "picture.png", picture)
  for width in [360, 560, 561, 844, 1280, 1920] {
    for height in [360, 480, 481, 720, 1000] {
      tab.resize(width, height)
      frame = tab.bounding_box(css("dialog"))
      boxes = tab.bounding_boxes(css("dialog .caption button, .files button, .files p"))
      is_in_view = boxes.all(box => is_within(box, frame.x + frame.width, frame.y + frame.height))
      expect (width, height, is_in_view) == (width, height, true)
      expect is_within(frame, F64(width), F64(height))
      expect boxes.all(box => boxes.count(other => box.overlaps(other)) == 1)
    }
  }
}
