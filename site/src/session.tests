// Page tests of saving, opening and keeping a world, and of taking back an eruption. They draw
// nothing, which is much quicker.
import test_tabs { BrowserTab, becomes_true, css, open_blank_tab, role, wait }
import ./app { button, erupted, hectares, is_on, is_within, ledger, paused_hint, year }
import ./island_file { aged_file, built, file_of, later_version_of, spoiled_files }

with test_tabs

const not_kept = "This island isn't being kept. Save it to a file from the chart."
const unreadable = "The kept island couldn't be read. Nothing is kept until you empty the sea."
const refusal = "That file isn't an island that this page can open."

fn visit(browser: Str = "tab") -> BrowserTab {
  tab = open_blank_tab(browser: browser)
  tab.add_gpu()
  tab.resize(600, 400)
  tab.set_frame_rate(10)
  tab.set_gpu_drawing(false)
  tab.visit("/")
  wait(300ms)
  tab
}

fn reload(tab: BrowserTab) {
  tab.reload()
  wait(300ms)
}

fn kept(tab: BrowserTab) -> List<u8>? { tab.stored_file("island")?.body }

fn empty(tab: BrowserTab) {
  tab.click(button("Empty the sea"))
  tab.click("Empty it")
}

fn toggle(tab: BrowserTab, name: Str) { tab.click(button(name)) }

// Feeds the middle of an empty sea from its very first tick, since the calendar affects the waves.
fn build(tab: BrowserTab, time: Duration) {
  empty(tab)
  toggle(tab, "Pause")
  wait(300ms)
  app.press(tab, 300.0, 200.0)
  wait(time)
  tab.pointer_up()
}

fn run_to(tab: BrowserTab, last_year: Int) { expect becomes_true(3m, () => year(tab) >= last_year) }

// The year, the figures, today's coast and the chart's outlines.
fn shown(tab: BrowserTab) -> (Int, List<Int>, Text?, List<Text>) {
  land = tab.attribute(css(".corner .land"), "d")
  (year(tab), ledger(tab), land, tab.texts(css(".corner .year")))
}

// The area of each century's coast, oldest first.
fn charted(tab: BrowserTab) -> List<Text> {
  tab.click("Open the chart")
  areas = tab.texts(css(".centuries small"))[1..].reversed()
  tab.click("Close")
  areas
}

fn choose(tab: BrowserTab, name: Str, contents: [u8]) {
  tab.add_file(name, "application/octet-stream", contents)
  tab.type(css("input[type=file]"), name)
  wait(100ms)
}

fn open_file(tab: BrowserTab, contents: [u8]) {
  tab.click("Open the chart")
  choose(tab, "given.island", contents)
  tab.click("Open it")
  wait(300ms)
}

fn save(tab: BrowserTab) -> test_tabs.TestFile {
  tab.click("Open the chart")
  tab.click("Save to a file")
  wait(100ms)
  tab.click("Close")
  tab.downloads().last() else panic("nothing was downloaded")
}

const picture: List<u8> = [137, 80, 78, 71, 13, 10, 26, 10, 0, 0, 0, 13, 73, 72, 68, 82]

// ## Keeping

// Reloads a page that's running, and returns how many years it lost.
fn years_lost(tab: BrowserTab) -> Int {
  before = year(tab)
  reload(tab)
  expect is_on(tab, "Pause") and is_on(tab, "Erupt by itself") and not is_on(tab, "Hurry the years")
  lost = before - year(tab)
  toggle(tab, "Pause")
  toggle(tab, "Hurry the years")
  lost
}

// ## When keeping fails

fn green_file() -> List<u8> { file_of(built(20, 250), Input {}) }

fn come_back_to(tab: BrowserTab, contents: [u8]) {
  if not is_on(tab, "Pause") { toggle(tab, "Pause") }
  wait(100ms)
  tab.store_file("island", contents)
  reload(tab)
}

fn is_left_alone(tab: BrowserTab, contents: List<u8>) -> Bool {
  kept(tab) == contents and tab.texts(css(".hint")) == [unreadable]
}

// Returns what was shown in about the year 150, which is the last that there was room for.
fn outrun_the_storage(tab: BrowserTab) -> (Int, List<Int>, Text?, List<Text>) {
  open_file(tab, file_of(built(8, 145), Input {}))
  toggle(tab, "Pause")
  run_to(tab, 150)
  toggle(tab, "Pause")
  wait(100ms)
  paused = shown(tab)
  tab.set_storage_full(true)
  toggle(tab, "Pause")
  toggle(tab, "Hurry the years")
  run_to(tab, 301)
  expect tab.texts(role(:alert)) == [not_kept]
  paused
}

// ## Taking back an eruption

const question = "Take back the last eruption?"

fn can_take_back(tab: BrowserTab) -> Bool { tab.is_enabled(button("Take back the eruption")) }

// Returns the year that the question gives.
fn ask_to_take_back(tab: BrowserTab) -> Int {
  tab.click(button("Take back the eruption"))
  expect tab.is_visible(question)
  detail = tab.texts(css("dialog.confirm p"))[0]
  detail.strip_prefix("The island will go back to the year ")?.strip_suffix(".")?.to_int()
    else panic("the question gives no year")
}

fn take_back(tab: BrowserTab) {
  promised = ask_to_take_back(tab)
  tab.click("Take it back")
  wait(300ms)
  expect year(tab) == promised and not can_take_back(tab)
  expect is_on(tab, "Pause") and not is_on(tab, "Hurry the years")
}

fn hold(tab: BrowserTab, time: Duration) {
  app.press(tab, 300.0, 200.0)
  wait(time)
  tab.pointer_up()
}

// It runs for a few years first, so that the page has it as well as its file.
fn paused_green_island(about_year: Int) -> BrowserTab {
  tab = visit()
  open_file(tab, file_of(built(20, about_year - 3), Input {}))
  toggle(tab, "Pause")
  run_to(tab, about_year)
  toggle(tab, "Pause")
  wait(300ms)
  expect erupted(tab) == 1_425_600
  tab
}

// ## Presses that aren't meant for the sea

fn opened_green_island() -> BrowserTab {
  tab = visit()
  tab.resize(900, 600)
  open_file(tab, green_file())
  wait(1s)
  tab
}

fn is_as_opened(tab: BrowserTab) -> Bool {
  is_on(tab, "Pause") and year(tab) == 250 and erupted(tab) == 1_425_600 and not can_take_back(tab)
}

// In pixels, from the window's top left corner.
data Spot { x: F64, y: F64 }

const open_water = Spot { x: 200.0, y: 300.0 }

fn middle_of(tab: BrowserTab, target: Str) -> Spot {
  box = tab.bounding_box(target)
  Spot { x: box.x + box.width / 2.0, y: box.y + box.height / 2.0 }
}

type Device = mouse | finger

// Presses whatever is at that spot.
fn press_at(tab: BrowserTab, device: Device, spot: Spot, held: Duration = 0s) {
  front =
    css(["dialog.confirm", "dialog"].first_where(name => tab.is_visible(css(name))) else "body")
  box = tab.bounding_box(front)
  if device == :finger {
    tab.finger_down(front, spot.x - box.x, spot.y - box.y)
    wait(held)
    tab.finger_up()
  } else {
    tab.point_at(front, spot.x - box.x, spot.y - box.y)
    tab.pointer_down()
    wait(held)
    tab.pointer_up()
  }
}

fn press_twice(tab: BrowserTab, device: Device, target: Str) {
  spot = middle_of(tab, target)
  press_at(tab, device, spot)
  wait(150ms)
  press_at(tab, device, spot)
  wait(2s)
}

test "a double click on either answer doesn't erupt, so the earlier island isn't lost" {
  set_time_limit(20m)
  tab = opened_green_island()
  for device in Device.all {
    press_at(tab, device, open_water)
    wait(3s)
    expect erupted(tab) == 1_443_420 and ask_to_take_back(tab) == 250
    press_twice(tab, device, "Cancel")
    expect erupted(tab) == 1_443_420
    expect ask_to_take_back(tab) == 250
    press_twice(tab, device, "Take it back")
    expect is_as_opened(tab)
  }
}

test "a double click on Close doesn't erupt, but a later or farther click after a question does" {
  set_time_limit(20m)
  tab = opened_green_island()
  tab.click("Open the chart")
  press_twice(tab, :mouse, "Close")
  expect is_as_opened(tab)

  for (gap, rise, total) in [(600ms, 0.0, 1_443_420), (150ms, 100.0, 1_461_240)] {
    tab.click(button("Empty the sea"))
    cancel = middle_of(tab, "Cancel")
    press_at(tab, :mouse, cancel)
    wait(gap)
    press_at(tab, :mouse, Spot { ..cancel, y: cancel.y - rise })
    wait(2s)
    expect erupted(tab) == total
  }
}

// All that a press can change.
fn state_of(tab: BrowserTab) -> (Int, Bool, List<Bool>) {
  switches = ["Pause", "Erupt by itself", "Hurry the years", "See the heat"]
  (erupted(tab), can_take_back(tab), switches.map(name => is_on(tab, name)))
}

// Closes whatever is open by a press at the spot, and then presses there again.
fn is_second_press_harmless(tab: BrowserTab, device: Device, spot: Spot, held: Duration) -> Bool {
  press_at(tab, device, spot)
  wait(150ms)
  expect not tab.is_visible(css("dialog"))
  before = state_of(tab)
  press_at(tab, device, spot, held: held)
  wait(600ms)
  state_of(tab) == before
}

test "however a click or a tap closes a dialog, and whatever is behind it, a second does nothing" {
  set_time_limit(20m)
  tab = visit()

  // The enlarged chart leaves all the buttons in view at this size.
  tab.resize(1400, 500)
  file = file_of(built(1, 20), Input {})
  var harmful = List<Text>()
  for (device, held) in Device.all.flat_map(way => [(way, 0s), (way, 700ms)]) {
    for (opener, target) in [
      ("Take back the eruption", button("Cancel")),
      ("Take back the eruption", button("Take it back")),
      ("Empty the sea", button("Cancel")),
      ("Empty the sea", button("Empty it")),
      ("Open the chart", button("Close")),
      ("Open the chart", button("Open it")),
      ("Open the chart", css("h1")),
      ("Open the chart", css("[aria-label='Pause']")),
      ("Open the chart", css("[aria-label='Erupt by itself']")),
    ] {
      open_file(tab, file)
      if opener == "Take back the eruption" {
        tab.press_in(css("#sea"), "space")
        wait(600ms)
      }

      tab.click(button(opener))
      if target == button("Open it") { choose(tab, "again.island", file) }
      if not is_second_press_harmless(tab, device, middle_of(tab, target), held) {
        harmful.push("{opener}, and then {target} by {device.name} for {held}")
      }
    }
  }

  expect harmful == []
}

test "a press is ignored just within half a second and 30 pixels of the click that closed a dialog" {
  set_time_limit(20m)
  tab = visit()
  empty(tab)
  for (gap, is_by_space) in [0s, 490ms, 510ms].flat_map(time => [(time, false), (time, true)]) {
    for (x, y) in [(0, 0), (29, 0), (31, 0), (0, -29), (0, -31), (-20, 20), (-22, 22)] {
      tab.click(button("Empty the sea"))
      middle = middle_of(tab, "Cancel")
      cancel = Spot { x: middle.x.round(), y: middle.y.round() }
      before = erupted(tab)
      press_at(tab, :mouse, cancel)
      wait(gap)
      spot = Spot { x: cancel.x + F64(x), y: cancel.y + F64(y) }
      if is_by_space {
        tab.point_at(css("#sea"), spot.x, spot.y)
        tab.press_in(css("#sea"), "space")
      } else {
        press_at(tab, :mouse, spot)
      }

      wait(600ms)
      added = if gap <= 500ms and x * x + y * y <= 30 * 30 { 0 } else { 17_820 }
      expect (gap, is_by_space, x, y, erupted(tab) - before) == (gap, is_by_space, x, y, added)
    }
  }
}

test "a dialog that a key closed holds back no press, even just after a click in it" {
  set_time_limit(10m)
  tab = visit()
  empty(tab)
  for (opener, key) in [
    ("Empty the sea", "escape"), ("Empty the sea", "enter"), ("Open the chart", "escape"),
  ] {
    before = erupted(tab)
    tab.click(button(opener))
    title = middle_of(tab, css("dialog h2"))
    press_at(tab, :mouse, title)
    if key == "enter" { tab.focus("Cancel") }
    tab.press(key)
    press_at(tab, :mouse, title)
    wait(600ms)
    expect (opener, key, erupted(tab) - before) == (opener, key, 17_820)
  }
}

test "a press on the cross-section doesn't erupt behind it, but a drag goes on across it" {
  set_time_limit(20m)
  tab = opened_green_island()
  section = middle_of(tab, css("figure"))
  for held in [0s, 2s] {
    press_at(tab, :mouse, section, held: held)
    wait(600ms)
    expect is_as_opened(tab)
  }

  app.press(tab, open_water.x, open_water.y)
  wait(500ms)
  tab.point_at(css("#sea"), section.x, section.y)
  wait(1500ms)
  tab.pointer_up()
  for _ in 0..2 {
    wait(1s)
    expect erupted(tab) == 1_568_160
  }
}

// The middle of a panel, and a spot near each of its sides.
fn spots_on(tab: BrowserTab, panel: Str) -> List<Spot> {
  box = tab.bounding_box(css(panel))
  [(0.5, 0.5), (0.05, 0.5), (0.95, 0.5), (0.5, 0.05), (0.5, 0.95)].map(((across, down)) => Spot {
    x: box.x + across * box.width,
    y: box.y + down * box.height,
  })
}

fn bring_up_a_notice(tab: BrowserTab) {
  tab.set_storage_full(true)
  expect becomes_true(5s, () => tab.is_visible(not_kept))
}

test "a press goes through the title, the figures and the hint, but not the cross-section or a notice" {
  set_time_limit(20m)
  tab = visit()
  tab.resize(900, 600)
  empty(tab)
  wait(1s)
  var wrong = List<Text>()
  for (panel, added) in [
    ("h1", 17_820), (".ledger", 17_820), (".hint", 17_820), ("figure", 0), (".trouble", 0),
  ] {
    if panel == ".trouble" { bring_up_a_notice(tab) }
    for device in Device.all {
      for spot in spots_on(tab, panel) {
        before = erupted(tab)
        press_at(tab, device, spot)
        wait(600ms)
        if erupted(tab) != before + added { wrong.push("{panel} by {device.name}") }
      }
    }
  }

  expect wrong == []
}

test "a press on the cross-section or a notice doesn't end one that's feeding the vent" {
  set_time_limit(20m)
  tab = visit()
  empty(tab)
  bring_up_a_notice(tab)
  for panel in ["figure", ".trouble"] {
    for device in Device.all {
      for is_by_space in [false, true] {
        before = erupted(tab)
        tab.focus(css("#sea"))
        if is_by_space {
          tab.key_down("space")
        } else {
          tab.finger_down(css("#sea"), 300.0, 150.0, finger: 2)
        }

        wait(300ms)
        press_at(tab, device, middle_of(tab, css(panel)))
        wait(300ms)
        if is_by_space { tab.key_up("space") } else { tab.finger_up(finger: 2) }
        wait(600ms)
        expect (panel, device, erupted(tab) - before) == (panel, device, 36 * 1188)
      }
    }
  }
}

// A window of 600 by 400 has no panel halfway down, and each press of an arrow key is 8 pixels.
fn move_the_ring_to(tab: BrowserTab, spot: Spot) {
  tab.point_at(css("#sea"), spot.x, 200.0)
  tab.focus(css("#sea"))
  steps = ((spot.y - 200.0) / 8.0).round().to_int() else panic("that isn't a spot")
  app.press_times(tab, if steps < 0 { "up" } else { "down" }, steps.abs())
}

test "Space doesn't erupt behind the cross-section, but goes on if the ring is moved there" {
  set_time_limit(10m)
  tab = visit()
  open_file(tab, green_file())
  section = middle_of(tab, css("figure"))
  move_the_ring_to(tab, section)
  tab.press("space")
  wait(600ms)
  expect is_as_opened(tab)

  move_the_ring_to(tab, Spot { ..section, y: section.y - 120.0 })
  tab.key_down("space")
  wait(500ms)
  app.press_times(tab, "down", 15)
  wait(1500ms)
  tab.key_up("space")
  wait(600ms)
  expect erupted(tab) == 1_568_160
}

test "Space erupts just where the ring is in view, which it is through the title, figures and hint" {
  set_time_limit(20m)
  tab = visit()
  empty(tab)
  wait(1s)
  var wrong = List<Text>()
  for (panel, added) in [
    ("h1", 17_820), (".ledger", 17_820), (".hint", 17_820), ("figure", 0), (".corner", 0),
    ("[aria-label=Pause]", 0), (".trouble", 0),
  ] {
    if panel == ".trouble" { bring_up_a_notice(tab) }
    before = erupted(tab)
    move_the_ring_to(tab, middle_of(tab, css(panel)))
    tab.press("space")
    wait(600ms)
    if erupted(tab) != before + added { wrong.push(panel) }
  }

  expect wrong == []

  // The window's edges are in view too.
  for (x, y, across, down) in [(2.0, 2.0, "left", "up"), (598.0, 398.0, "right", "down")] {
    before = erupted(tab)
    tab.point_at(css("#sea"), x, y)
    for key in [across, down, "space"] { tab.press(key) }
    wait(600ms)
    expect erupted(tab) == before + 17_820
  }
}

test "Space doesn't erupt where a double click has just closed a question" {
  set_time_limit(10m)
  tab = visit()
  open_file(tab, green_file())
  tab.click(button("Empty the sea"))
  cancel = middle_of(tab, "Cancel")
  for _ in 0..2 {
    press_at(tab, :mouse, cancel)
    wait(150ms)
  }

  expect tab.is_focused(css("#sea"))
  tab.press("space")
  wait(600ms)
  expect is_as_opened(tab)
}

const no_gpu = "This page needs WebGPU."

test "a click or Space while the page needs WebGPU doesn't erupt when the picture is back" {
  set_time_limit(20m)
  tab = opened_green_island()
  tab.lose_gpu()
  expect becomes_true(5s, () => tab.is_visible(no_gpu))
  press_at(tab, :mouse, open_water)
  tab.press("space")
  expect becomes_true(10s, () => not tab.is_visible(no_gpu))
  wait(2s)
  expect is_as_opened(tab)

  press_at(tab, :mouse, open_water)
  wait(1s)
  expect erupted(tab) == 1_443_420
}

test "no press counts that begins at any time in a GPU's absence, even if it's held past the end" {
  set_time_limit(20m)
  tab = visit()
  file = file_of(built(1, 20), Input {})
  var harmful = List<Text>()

  // The page is blank for two seconds before it says why, and has a GPU again after four.
  for start in [100ms, 1900ms, 2100ms, 3900ms] {
    for way in ["mouse", "finger", "space"] {
      for held in [0s, 5s - start] {
        open_file(tab, file)
        before = state_of(tab)
        tab.lose_gpu(missing_for: 3s)
        wait(start)
        if Device.from_name(way) is some(device) {
          press_at(tab, device, Spot { x: 300.0, y: 120.0 }, held: held)
        } else {
          tab.focus(css("#sea"))
          tab.key_down("space")
          wait(held)
          if held > 0s { tab.key_repeat("space") }
          tab.key_up("space")
        }

        wait(5s - start - held)
        if state_of(tab) != before { harmful.push("{way} after {start} for {held}") }
      }
    }
  }

  expect harmful == []
}
