// The chart of each century's coast.
import test_tabs { css }
import ./support/hands { put_down }
import ./support/pixels { watch }
import ./support/shown { hectares }
import ./support/steps { visit_empty_sea }

with test_tabs

test "the chart keeps each century's coast as the island dwindles" {
  set_time_limit(40m)
  tab = visit_empty_sea()
  put_down(tab)
  watch(tab, 11s)
  tab.pointer_up()
  watch(tab, 16s)
  first = tab.attribute(css(".corner .outline"), "d")
  watch(tab, 14s)

  tab.click("Open the chart")
  expect tab.texts(css(".centuries b")) == ["Today", "Year 200", "Year 100"]
  expect tab.texts(css(".atlas .year")) == ["100", "200"]
  areas = tab.texts(css(".centuries small")).map(text => hectares(text))
  expect areas[0] <= areas[1] < areas[2]
  outlines = tab.bounding_boxes(css(".atlas .outline"))
  expect outlines[0].width > outlines[1].width > 20.0

  expect tab.attribute(css(".atlas .land"), "d") != first
  tab.click(css(".centuries button", showing: "Year 100"))
  expect tab.attribute(css(".atlas .land"), "d") == first
  expect tab.texts(css(".atlas .year")) == ["100"]
}
