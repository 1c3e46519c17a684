// The chart of each century's coast.
import test_tabs { BrowserTab, css, wait }
import ../known { green_island_erupted }
import ./support/hands { press, put_down }
import ./support/pixels { watch }
import ./support/shown { erupted, hectares }
import ./support/steps {
  charted, empty, run_to, toggle, visit, visit_empty_sea, visit_green_island,
}

with test_tabs

test "the chart keeps each century's coast as the island dwindles" {
  set_time_limit(40m)
  tab = visit_empty_sea()
  put_down(tab)
  watch(tab, 11s)
  tab.pointer_up()
  watch(tab, 16s)
  first = tab.attribute(css(".corner .outline"), "d")
  watch(tab, 14s)

  tab.click("Open the chart")
  expect tab.texts(css(".centuries b")) == ["Today", "Year 200", "Year 100"]
  expect tab.texts(css(".atlas .year")) == ["100", "200"]
  areas = tab.texts(css(".centuries small")).map(text => hectares(text))
  expect areas[0] <= areas[1] < areas[2]
  outlines = tab.bounding_boxes(css(".atlas .outline"))
  expect outlines[0].width > outlines[1].width > 20.0

  expect tab.attribute(css(".atlas .land"), "d") != first
  tab.click(css(".centuries button", showing: "Year 100"))
  expect tab.attribute(css(".atlas .land"), "d") == first
  expect tab.texts(css(".atlas .year")) == ["100"]
}

fn centuries(first: Int, last: Int) -> List<Text> {
  List.filled_by((last - first) / 100 + 1, k => "{first + k * 100}")
}

fn chosen(tab: BrowserTab) -> List<Text> { tab.texts(css(".centuries [aria-pressed=true] b")) }

test "the chart outlines the latest centuries that had land, and always opens on today" {
  set_time_limit(20m)
  tab = visit_green_island(year: 1500, window: (1280, 720))
  expect tab.texts(css(".corner small")) == ["15 centuries"]
  expect tab.texts(css(".corner .year")) == centuries(800, 1300)

  tab.click("Open the chart")
  expect tab.texts(css(".atlas .year")) == centuries(200, 1300)
  expect tab.texts(css(".centuries b"))[..4] == ["Today", "Year 1500", "Year 1400", "Year 1300"]
  expect tab.texts(css(".centuries small"))[..4] == ["no land", "no land", "no land", "600 m²"]

  tab.click(css(".centuries button", showing: "Year 1200"))
  expect tab.texts(css(".atlas .year")) == centuries(100, 1200) and chosen(tab) == ["Year 1200"]
  tab.click("Close")
  tab.click("Open the chart")
  expect chosen(tab) == ["Today"]
}

test "the example in README.md goes as it says" {
  set_time_limit(20m)
  tab = visit()
  empty(tab)
  wait(each(1s, 4s))
  press(tab, held: 20s)
  toggle(tab, "Hurry the years")
  run_to(tab, 300)
  toggle(tab, "Pause")
  expect erupted(tab) == green_island_erupted
  areas = charted(tab).map(text => hectares(text))
  expect areas.size == 3
  for k, about in [12.0, 10.0, 8.0] { expect (areas[k] - about).abs() < 1.0 }
}
