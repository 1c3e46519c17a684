// What a page test can do to the page. Pointing and pressing are in hands.tests.
import test_tabs { BrowserTab, TestFile, becomes_true, css, open_blank_tab, role, wait }

// The tests reach the page only through a tab, so this tells `stet test` that they cover it.
import ../../app
import ../../island_file { built, file_of }
import ../../known { green_island_erupted }
import ../../vent { Input }
import ./hands { press }
import ./shown { Panels, button, can_take_back, erupted, is_on, not_kept, shown, year }

// ## Visiting

// At this size a cell is 4 pixels across.
const usual_window = (600, 400)

// The tab draws nothing until a test calls `watch`, which is much quicker.
pub fn visit(browser: Str = "tab", window: (Int, Int) = usual_window) -> BrowserTab {
  tab = open_blank_tab(browser: browser)
  tab.add_gpu()
  tab.resize(window.0, window.1)
  tab.set_frame_rate(10)
  tab.set_gpu_drawing(false)
  tab.visit("/")
  wait(300ms)
  tab
}

pub fn visit_empty_sea(window: (Int, Int) = usual_window) -> BrowserTab {
  tab = visit(window: window)
  empty(tab)
  wait(400ms)
  tab
}

pub fn green_file(year: Int = 250) -> List<u8> { file_of(built(20, year), Input {}) }

// It's opened from a file, so it's paused.
pub fn visit_green_island(year: Int = 250, window: (Int, Int) = usual_window) -> BrowserTab {
  tab = visit(window: window)
  open_file(tab, green_file(year: year))
  wait(1s)
  tab
}

pub fn is_as_opened(tab: BrowserTab) -> Bool {
  is_on(tab, "Pause")
    and year(tab) == 250
    and erupted(tab) == green_island_erupted
    and not can_take_back(tab)
}

pub fn reload(tab: BrowserTab) {
  tab.reload()
  wait(300ms)
}

// ## The buttons, and the years

pub fn toggle(tab: BrowserTab, name: Str) { tab.click(button(name)) }

pub fn empty(tab: BrowserTab) {
  tab.click(button("Empty the sea"))
  tab.click("Empty it")
}

// Feeds the middle of an empty sea from its very first tick, since the calendar affects the waves.
pub fn build(tab: BrowserTab, time: Duration) {
  empty(tab)
  toggle(tab, "Pause")
  wait(300ms)
  press(tab, held: time)
}

pub const take_back_question = "Take back the last eruption?"

// Returns the year that the question gives.
pub fn ask_to_take_back(tab: BrowserTab) -> Int {
  tab.click(button("Take back the eruption"))
  expect tab.is_visible(take_back_question)
  detail = tab.texts(css("dialog.confirm p"))[0]
  detail.strip_prefix("The island will go back to the year ")?.strip_suffix(".")?.to_int()
    else panic("the question gives no year")
}

pub fn take_back(tab: BrowserTab) {
  promised = ask_to_take_back(tab)
  tab.click("Take it back")
  wait(300ms)
  expect year(tab) == promised and not can_take_back(tab)
  expect is_on(tab, "Pause") and not is_on(tab, "Hurry the years")
}

pub fn run_to(tab: BrowserTab, last_year: Int) {
  expect becomes_true(3m, () => year(tab) >= last_year)
}

pub fn is_erupting(tab: BrowserTab) -> Bool {
  wait(600ms)
  before = erupted(tab)
  wait(400ms)
  erupted(tab) > before
}

// ## The chart, and files

// The area of each century's coast, oldest first.
pub fn charted(tab: BrowserTab) -> List<Text> {
  tab.click("Open the chart")
  areas = tab.texts(css(".centuries small"))[1..].reversed()
  tab.click("Close")
  areas
}

// The start of a PNG file.
pub const picture: List<u8> = [137, 80, 78, 71, 13, 10, 26, 10, 0, 0, 0, 13, 73, 72, 68, 82]

// The chart has to be open.
pub fn choose(tab: BrowserTab, name: Str, contents: [u8]) {
  tab.add_file(name, "application/octet-stream", contents)
  tab.type(css("input[type=file]"), name)
  wait(100ms)
}

pub fn open_file(tab: BrowserTab, contents: [u8]) {
  tab.click("Open the chart")
  choose(tab, "given.island", contents)
  tab.click("Open it")
  wait(300ms)
}

pub fn save(tab: BrowserTab) -> TestFile {
  tab.click("Open the chart")
  tab.click("Save to a file")
  wait(100ms)
  tab.click("Close")
  tab.downloads().last() else panic("nothing was downloaded")
}

// ## Storage

// Reloads the page with this as its kept copy.
pub fn come_back_to(tab: BrowserTab, contents: [u8]) {
  if not is_on(tab, "Pause") { toggle(tab, "Pause") }
  wait(100ms)
  tab.store_file("island", contents)
  reload(tab)
}

pub fn bring_up_a_notice(tab: BrowserTab) {
  tab.set_storage_full(true)
  expect becomes_true(5s, () => tab.is_visible(not_kept))
}

// Returns what was shown in about the year 150, which is the last that there was room for.
pub fn outrun_the_storage(tab: BrowserTab) -> Panels {
  open_file(tab, file_of(built(8, 145), Input {}))
  toggle(tab, "Pause")
  run_to(tab, 150)
  toggle(tab, "Pause")
  wait(100ms)
  paused = shown(tab)
  tab.set_storage_full(true)
  toggle(tab, "Pause")
  toggle(tab, "Hurry the years")
  run_to(tab, 301)
  expect tab.texts(role(:alert)) == [not_kept]
  paused
}
