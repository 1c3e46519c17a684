// What a page test can read from the panels, and from the browser's storage.
import test_tabs { BrowserTab, css, role }

pub const paused_hint = "The years are paused. Hold to erupt, or turn off Pause."
pub const not_kept = "This island isn't being kept. Save it to a file from the chart."
pub const unreadable = "The kept island couldn't be read. Nothing is kept until you empty the sea."
pub const no_gpu = "This page needs WebGPU."

// A button's tooltip has the same words as the button.
pub fn button(name: Str) -> Text { role(:button, name) }

pub fn is_on(tab: BrowserTab, name: Str) -> Bool {
  tab.attribute(button(name), "aria-pressed") == "true"
}

pub fn switches_on(tab: BrowserTab) -> List<Str> {
  ["Erupt by itself", "See the heat", "Hurry the years", "Pause"].filter(name => is_on(tab, name))
}

pub fn can_take_back(tab: BrowserTab) -> Bool { tab.is_enabled(button("Take back the eruption")) }

// The cubic meters of lava, rock and ash, and of all that has erupted.
pub fn ledger(tab: BrowserTab) -> List<Int> {
  tab.texts(css(".ledger dd"))
    .filter_map(text => text.replace(",", "").strip_suffix(" m³")?.to_int())
}

pub fn erupted(tab: BrowserTab) -> Int { ledger(tab)[3] }

pub fn year(tab: BrowserTab) -> Int {
  tab.texts(css(".date b"))[0].strip_prefix("Year ")?.to_int() else panic("that isn't a year")
}

pub fn hectares(text: Str) -> F64 {
  text.strip_suffix(" hectares")?.to_float() else panic("that isn't an area")
}

// `coast` is today's, and `outlines` has the years of the others on the corner chart.
pub data Panels { year: Int, ledger: List<Int>, coast: Text?, outlines: List<Text> }

pub fn shown(tab: BrowserTab) -> Panels {
  Panels {
    year: year(tab),
    ledger: ledger(tab),
    coast: tab.attribute(css(".corner .land"), "d"),
    outlines: tab.texts(css(".corner .year")),
  }
}

pub fn kept(tab: BrowserTab) -> List<u8>? { tab.stored_file("island")?.body }
