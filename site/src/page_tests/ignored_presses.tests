// Presses that aren't meant for the sea, and so don't count.
import test_tabs { BrowserTab, becomes_true, css, wait }
import ../island_file { built, file_of }
import ../known { erupted_per_tap, erupted_per_tick, green_island_erupted }
import ../vent { Input }
import ./support/hands { Device, Spot, middle, middle_of, move_the_ring, press, put_down }
import ./support/shown { button, can_take_back, erupted, no_gpu, switches_on }
import ./support/steps {
  ask_to_take_back, bring_up_a_notice, choose, is_as_opened, open_file, visit, visit_empty_sea,
  visit_green_island,
}

with test_tabs

const open_water = Spot { x: 200.0, y: 300.0 }

// All that a press can change.
fn state_of(tab: BrowserTab) -> (Int, Bool, List<Str>) {
  (erupted(tab), can_take_back(tab), switches_on(tab))
}

// ## Just after a dialog closes

fn press_twice(tab: BrowserTab, device: Device, target: Str) {
  spot = middle_of(tab, target)
  press(tab, at: spot, device: device)
  wait(150ms)
  press(tab, at: spot, device: device)
  wait(2s)
}

test "a double click on either answer doesn't erupt, so the earlier island isn't lost" {
  set_time_limit(20m)
  tab = visit_green_island(window: (900, 600))
  for device in Device.all {
    press(tab, at: open_water, device: device)
    wait(3s)
    expect erupted(tab) == green_island_erupted + erupted_per_tap and ask_to_take_back(tab) == 250
    press_twice(tab, device, "Cancel")
    expect erupted(tab) == green_island_erupted + erupted_per_tap
    expect ask_to_take_back(tab) == 250
    press_twice(tab, device, "Take it back")
    expect is_as_opened(tab)
  }
}

test "a double click on Close doesn't erupt, but a later or farther click after a question does" {
  set_time_limit(20m)
  tab = visit_green_island(window: (900, 600))
  tab.click("Open the chart")
  press_twice(tab, :mouse, "Close")
  expect is_as_opened(tab)

  for (gap, rise, total) in [
    (600ms, 0.0, green_island_erupted + erupted_per_tap),
    (150ms, 100.0, green_island_erupted + 2 * erupted_per_tap),
  ] {
    tab.click(button("Empty the sea"))
    cancel = middle_of(tab, "Cancel")
    press(tab, at: cancel)
    wait(gap)
    press(tab, at: Spot { ..cancel, y: cancel.y - rise })
    wait(2s)
    expect erupted(tab) == total
  }
}

// Closes whatever is open by a press at the spot, and then presses there again.
fn is_second_press_harmless(tab: BrowserTab, device: Device, spot: Spot, held: Duration) -> Bool {
  press(tab, at: spot, device: device)
  wait(150ms)
  expect not tab.is_visible(css("dialog"))
  before = state_of(tab)
  press(tab, at: spot, device: device, held: held)
  wait(600ms)
  state_of(tab) == before
}

test "however a click or a tap closes a dialog, and whatever is behind it, a second does nothing" {
  set_time_limit(20m)

  // The enlarged chart leaves all the buttons in view at this size.
  tab = visit(window: (1400, 500))
  file = file_of(built(1, 20), Input {})
  var harmful = List<Text>()
  for (device, held) in Device.all.flat_map(way => [(way, 0s), (way, 700ms)]) {
    for (opener, target) in [
      ("Take back the eruption", button("Cancel")),
      ("Take back the eruption", button("Take it back")),
      ("Empty the sea", button("Cancel")),
      ("Empty the sea", button("Empty it")),
      ("Open the chart", button("Close")),
      ("Open the chart", button("Open it")),
      ("Open the chart", css("h1")),
      ("Open the chart", css("[aria-label='Pause']")),
      ("Open the chart", css("[aria-label='Erupt by itself']")),
    ] {
      open_file(tab, file)
      if opener == "Take back the eruption" {
        tab.press_in(css("#sea"), "space")
        wait(600ms)
      }

      tab.click(button(opener))
      if target == button("Open it") { choose(tab, "again.island", file) }
      if not is_second_press_harmless(tab, device, middle_of(tab, target), held) {
        harmful.push("{opener}, and then {target} by {device.name} for {held}")
      }
    }
  }

  expect harmful == []
}

test "a press is ignored just within half a second and 30 pixels of the click that closed a dialog" {
  set_time_limit(20m)
  tab = visit_empty_sea()
  for (gap, is_by_space) in [0s, 490ms, 510ms].flat_map(time => [(time, false), (time, true)]) {
    for (x, y) in [(0, 0), (29, 0), (31, 0), (0, -29), (0, -31), (-20, 20), (-22, 22)] {
      tab.click(button("Empty the sea"))
      exact = middle_of(tab, "Cancel")
      cancel = Spot { x: exact.x.round(), y: exact.y.round() }
      before = erupted(tab)
      press(tab, at: cancel)
      wait(gap)
      spot = Spot { x: cancel.x + F64(x), y: cancel.y + F64(y) }
      if is_by_space {
        tab.point_at(css("#sea"), spot.x, spot.y)
        tab.press_in(css("#sea"), "space")
      } else {
        press(tab, at: spot)
      }

      wait(600ms)
      added = if gap <= 500ms and x * x + y * y <= 30 * 30 { 0 } else { erupted_per_tap }
      expect (gap, is_by_space, x, y, erupted(tab) - before) == (gap, is_by_space, x, y, added)
    }
  }
}

test "a dialog that a key closed holds back no press, even just after a click in it" {
  set_time_limit(10m)
  tab = visit_empty_sea()
  for (opener, key) in [
    ("Empty the sea", "escape"), ("Empty the sea", "enter"), ("Open the chart", "escape"),
  ] {
    before = erupted(tab)
    tab.click(button(opener))
    title = middle_of(tab, css("dialog h2"))
    press(tab, at: title)
    if key == "enter" { tab.focus("Cancel") }
    tab.press(key)
    press(tab, at: title)
    wait(600ms)
    expect (opener, key, erupted(tab) - before) == (opener, key, erupted_per_tap)
  }
}

test "Space doesn't erupt where a double click has just closed a question" {
  set_time_limit(10m)
  tab = visit_green_island()
  tab.click(button("Empty the sea"))
  cancel = middle_of(tab, "Cancel")
  for _ in 0..2 {
    press(tab, at: cancel)
    wait(150ms)
  }

  expect tab.is_focused(css("#sea"))
  tab.press("space")
  wait(600ms)
  expect is_as_opened(tab)
}

// ## On a panel

test "a press on the cross-section doesn't erupt behind it, but a drag goes on across it" {
  set_time_limit(20m)
  tab = visit_green_island(window: (900, 600))
  section = middle_of(tab, css("figure"))
  for held in [0s, 2s] {
    press(tab, at: section, held: held)
    wait(600ms)
    expect is_as_opened(tab)
  }

  put_down(tab, at: open_water)
  wait(500ms)
  tab.point_at(css("#sea"), section.x, section.y)
  wait(1500ms)
  tab.pointer_up()
  for _ in 0..2 {
    wait(1s)
    expect erupted(tab) == 1_568_160
  }
}

// The middle of a panel, and a spot near each of its sides.
fn spots_on(tab: BrowserTab, panel: Str) -> List<Spot> {
  box = tab.bounding_box(css(panel))
  [(0.5, 0.5), (0.05, 0.5), (0.95, 0.5), (0.5, 0.05), (0.5, 0.95)].map(((across, down)) => Spot {
    x: box.x + across * box.width,
    y: box.y + down * box.height,
  })
}

test "a press goes through the title, the figures and the hint, but not the cross-section or a notice" {
  set_time_limit(20m)
  tab = visit_empty_sea(window: (900, 600))
  wait(600ms)
  var wrong = List<Text>()
  for (panel, added) in [
    ("h1", erupted_per_tap),
    (".ledger", erupted_per_tap),
    (".hint", erupted_per_tap),
    ("figure", 0),
    (".notice", 0),
  ] {
    if panel == ".notice" { bring_up_a_notice(tab) }
    for device in Device.all {
      for spot in spots_on(tab, panel) {
        before = erupted(tab)
        press(tab, at: spot, device: device)
        wait(600ms)
        if erupted(tab) != before + added { wrong.push("{panel} by {device.name}") }
      }
    }
  }

  expect wrong == []
}

test "a press on the cross-section or a notice doesn't end one that's feeding the vent" {
  set_time_limit(20m)
  tab = visit_empty_sea()
  bring_up_a_notice(tab)
  for panel in ["figure", ".notice"] {
    for device in Device.all {
      for is_by_space in [false, true] {
        before = erupted(tab)
        tab.focus(css("#sea"))
        if is_by_space {
          tab.key_down("space")
        } else {
          tab.finger_down(css("#sea"), 300.0, 150.0, finger: 2)
        }

        wait(300ms)
        press(tab, at: middle_of(tab, css(panel)), device: device)
        wait(300ms)
        if is_by_space { tab.key_up("space") } else { tab.finger_up(finger: 2) }
        wait(600ms)
        expect (panel, device, erupted(tab) - before) == (panel, device, 36 * erupted_per_tick)
      }
    }
  }
}

// The usual window has no panel halfway down, so the ring starts from there.
fn aim_at(tab: BrowserTab, spot: Spot) {
  start = Spot { ..spot, y: middle.y }
  tab.point_at(css("#sea"), start.x, start.y)
  tab.focus(css("#sea"))
  move_the_ring(tab, start, spot)
}

test "Space doesn't erupt behind the cross-section, but goes on if the ring is moved there" {
  set_time_limit(10m)
  tab = visit_green_island()
  section = middle_of(tab, css("figure"))
  aim_at(tab, section)
  tab.press("space")
  wait(600ms)
  expect is_as_opened(tab)

  above = Spot { ..section, y: section.y - 120.0 }
  aim_at(tab, above)
  tab.key_down("space")
  wait(500ms)
  move_the_ring(tab, above, section)
  wait(1500ms)
  tab.key_up("space")
  wait(600ms)
  expect erupted(tab) == 1_568_160
}

test "Space erupts just where the ring is in view, which it is through the title, figures and hint" {
  set_time_limit(20m)
  tab = visit_empty_sea()
  wait(600ms)
  var wrong = List<Text>()
  for (panel, added) in [
    ("h1", erupted_per_tap),
    (".ledger", erupted_per_tap),
    (".hint", erupted_per_tap),
    ("figure", 0),
    (".corner", 0),
    ("[aria-label=Pause]", 0),
    (".notice", 0),
  ] {
    if panel == ".notice" { bring_up_a_notice(tab) }
    before = erupted(tab)
    aim_at(tab, middle_of(tab, css(panel)))
    tab.press("space")
    wait(600ms)
    if erupted(tab) != before + added { wrong.push(panel) }
  }

  expect wrong == []

  // The window's edges are in view too.
  for (x, y, across, down) in [(2.0, 2.0, "left", "up"), (598.0, 398.0, "right", "down")] {
    before = erupted(tab)
    tab.point_at(css("#sea"), x, y)
    for key in [across, down, "space"] { tab.press(key) }
    wait(600ms)
    expect erupted(tab) == before + erupted_per_tap
  }
}

// ## With no GPU

test "a click or Space while the page needs WebGPU doesn't erupt when the picture is back" {
  set_time_limit(20m)
  tab = visit_green_island(window: (900, 600))
  tab.lose_gpu()
  expect becomes_true(5s, () => tab.is_visible(no_gpu))
  press(tab, at: open_water)
  tab.press("space")
  expect becomes_true(10s, () => not tab.is_visible(no_gpu))
  wait(2s)
  expect is_as_opened(tab)

  press(tab, at: open_water)
  wait(1s)
  expect erupted(tab) == green_island_erupted + erupted_per_tap
}

test "no press counts that begins at any time in a GPU's absence, even if it's held past the end" {
  set_time_limit(20m)
  tab = visit()
  file = file_of(built(1, 20), Input {})
  var harmful = List<Text>()

  // The page is blank for two seconds before it says why, and has a GPU again after four.
  for start in [100ms, 1900ms, 2100ms, 3900ms] {
    for way in ["mouse", "finger", "space"] {
      for held in [0s, 5s - start] {
        open_file(tab, file)
        before = state_of(tab)
        tab.lose_gpu(missing_for: 3s)
        wait(start)
        if Device.from_name(way) is some(device) {
          press(tab, at: Spot { x: 300.0, y: 120.0 }, device: device, held: held)
        } else {
          tab.focus(css("#sea"))
          tab.key_down("space")
          wait(held)
          if held > 0s { tab.key_repeat("space") }
          tab.key_up("space")
        }

        wait(5s - start - held)
        if state_of(tab) != before { harmful.push("{way} after {start} for {held}") }
      }
    }
  }

  expect harmful == []
}
