// The chart of each century's coast.
import test_tabs { BrowserTab, css }
import ./support/hands { put_down }
import ./support/pixels { watch }
import ./support/shown { hectares }
import ./support/steps { visit_empty_sea, visit_green_island }

with test_tabs

test "the chart keeps each century's coast as the island dwindles" {
  set_time_limit(40m)
  tab = visit_empty_sea()
  put_down(tab)
  watch(tab, 11s)
  tab.pointer_up()
  watch(tab, 16s)
  first = tab.attribute(css(".corner .outline"), "d")
  watch(tab, 14s)

  tab.click("Open the chart")
  expect tab.texts(css(".centuries b")) == ["Today", "Year 200", "Year 100"]
  expect tab.texts(css(".atlas .year")) == ["100", "200"]
  areas = tab.texts(css(".centuries small")).map(text => hectares(text))
  expect areas[0] <= areas[1] < areas[2]
  outlines = tab.bounding_boxes(css(".atlas .outline"))
  expect outlines[0].width > outlines[1].width > 20.0

  expect tab.attribute(css(".atlas .land"), "d") != first
  tab.click(css(".centuries button", showing: "Year 100"))
  expect tab.attribute(css(".atlas .land"), "d") == first
  expect tab.texts(css(".atlas .year")) == ["100"]
}

fn centuries(first: Int, last: Int) -> List<Text> {
  List.filled_by((last - first) / 100 + 1, k => "{first + k * 100}")
}

fn chosen(tab: BrowserTab) -> List<Text> { tab.texts(css(".centuries [aria-pressed=true] b")) }

test "the chart outlines the latest centuries that had land, and always opens on today" {
  set_time_limit(20m)
  tab = visit_green_island(year: 1500, window: (1280, 720))
  expect tab.texts(css(".corner small")) == ["15 centuries"]
  expect tab.texts(css(".corner .year")) == centuries(800, 1300)

  tab.click("Open the chart")
  expect tab.texts(css(".atlas .year")) == centuries(200, 1300)
  expect tab.texts(css(".centuries b"))[..4] == ["Today", "Year 1500", "Year 1400", "Year 1300"]
  expect tab.texts(css(".centuries small"))[..4] == ["no land", "no land", "no land", "600 m²"]

  tab.click(css(".centuries button", showing: "Year 1200"))
  expect tab.texts(css(".atlas .year")) == centuries(100, 1200) and chosen(tab) == ["Year 1200"]
  tab.click("Close")
  tab.click("Open the chart")
  expect chosen(tab) == ["Today"]
}
