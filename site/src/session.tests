// Page tests of saving, opening and keeping a world. They draw nothing, which is much quicker.
import test_tabs { BrowserTab, becomes_true, css, open_blank_tab, role, wait }
import ./app { button, erupted, hectares, is_on, is_within, ledger, paused_hint, year }
import ./island_file { built, file_of, spoiled_files }

with test_tabs

const refusal = "That file isn't an island that this page can open."

fn visit(browser: Str = "tab") -> BrowserTab {
  tab = open_blank_tab(browser: browser)
  tab.add_gpu()
  tab.resize(600, 400)
  tab.set_frame_rate(10)
  tab.set_gpu_drawing(false)
  tab.visit("/")
  wait(300ms)
  tab
}

fn empty(tab: BrowserTab) {
  tab.click(button("Empty the sea"))
  tab.click("Empty it")
}

fn toggle(tab: BrowserTab, name: Str) { tab.click(button(name)) }

// Feeds the middle of an empty sea from its very first tick, since the calendar affects the waves.
fn build(tab: BrowserTab, time: Duration) {
  empty(tab)
  toggle(tab, "Pause")
  wait(300ms)
  app.press(tab, 300.0, 200.0)
  wait(time)
  tab.pointer_up()
}

fn run_to(tab: BrowserTab, last_year: Int) { expect becomes_true(3m, () => year(tab) >= last_year) }

// The year, the figures, today's coast and the chart's outlines.
fn shown(tab: BrowserTab) -> (Int, List<Int>, Text?, List<Text>) {
  land = tab.attribute(css(".corner .land"), "d")
  (year(tab), ledger(tab), land, tab.texts(css(".corner .year")))
}

// The area of each century's coast, oldest first.
fn charted(tab: BrowserTab) -> List<Text> {
  tab.click("Open the chart")
  areas = tab.texts(css(".centuries small"))[1..].reversed()
  tab.click("Close")
  areas
}

fn choose(tab: BrowserTab, name: Str, contents: [u8]) {
  tab.add_file(name, "application/octet-stream", contents)
  tab.type(css("input[type=file]"), name)
  wait(100ms)
}

fn open_file(tab: BrowserTab, contents: [u8]) {
  tab.click("Open the chart")
  choose(tab, "given.island", contents)
  tab.click("Open it")
  wait(300ms)
}

fn save(tab: BrowserTab) -> test_tabs.TestFile {
  tab.click("Open the chart")
  tab.click("Save to a file")
  wait(100ms)
  tab.click("Close")
  tab.downloads().last() else panic("nothing was downloaded")
}

test "a file carries an island to another browser, and replaces the one there only after a yes" {
  set_time_limit(20m)
  home = visit()
  build(home, 20s)
  toggle(home, "Hurry the years")
  run_to(home, 235)
  toggle(home, "Hurry the years")
  run_to(home, 250)
  toggle(home, "Pause")
  file = save(home)
  saved = shown(home)
  expect file.name == "island-year-{saved.0}.island" and 250 <= saved.0 <= 253
  home.close()

  // This island has as many centuries, so its chart could be mistaken for the file's.
  away = visit(browser: "away")
  open_file(away, file_of(built(8, 210), Input {}))
  toggle(away, "Hurry the years")
  other = shown(away)
  away.click("Open the chart")
  choose(away, file.name, file.body)
  expect away.is_visible("Open this island?")
  expect away.has_text(
    css("dialog.confirm"),
    "year {saved.0}. The present island and its chart will be lost.",
  )
  away.click("Cancel")
  wait(300ms)
  expect shown(away) == other and away.is_visible("Save to a file")

  away.type(css("input[type=file]"), file.name)
  wait(100ms)
  away.click("Open it")
  wait(300ms)
  expect not away.is_visible("Save to a file")
  expect is_on(away, "Pause") and not is_on(away, "Hurry the years")
  expect shown(away) == saved and erupted(away) == 1_425_600
  expect charted(away) == ["12.4 hectares", "9.9 hectares"]
  is_same = save(away).body == file.body
  expect is_same

  toggle(away, "Pause")
  toggle(away, "Hurry the years")
  run_to(away, 400)
  expect charted(away)[2..] == ["8.0 hectares", "6.5 hectares"]
}

const picture: List<u8> = [137, 80, 78, 71, 13, 10, 26, 10, 0, 0, 0, 13, 73, 72, 68, 82]

test "a bad file is refused with no question asked, and changes nothing" {
  set_time_limit(20m)
  tab = visit()
  toggle(tab, "Pause")
  wait(300ms)
  before = shown(tab)
  for k, bad in [List<u8>(), picture] + spoiled_files(built(20, 250)) {
    tab.click("Open the chart")
    expect not tab.is_visible(refusal)
    choose(tab, "bad-{k}.island", bad)
    expect tab.is_visible(refusal) and not tab.is_visible("Open this island?")
    tab.click("Close")
    expect shown(tab) == before
  }
}

test "the chart's buttons and its refusal are in view in a window of any shape" {
  set_time_limit(10m)
  tab = visit()
  toggle(tab, "Pause")
  tab.click("Open the chart")
  choose(tab, "picture.png", picture)
  for width in [360, 560, 561, 844, 1280, 1920] {
    for height in [360, 480, 481, 720, 1000] {
      tab.resize(width, height)
      frame = tab.bounding_box(css("dialog"))
      boxes = tab.bounding_boxes(css("dialog .caption button, .files button, .files p"))
      is_in_view = boxes.all(box => is_within(box, frame.x + frame.width, frame.y + frame.height))
      expect (width, height, is_in_view) == (width, height, true)
      expect is_within(frame, F64(width), F64(height))
      expect boxes.all(box => boxes.count(other => box.overlaps(other)) == 1)
    }
  }
}
