// Erupting by itself, hurrying the years, pausing and emptying the sea.
import test_tabs { css, wait }
import ../known { restless_hectares }
import ./support/hands { press, put_down }
import ./support/pixels { colors_around, is_ash, is_shallows, is_water, section_color, watch }
import ./support/shown { button, erupted, hectares, is_on, ledger, paused_hint, switches_on, year }
import ./support/steps {
  charted, empty, green_file, is_as_opened, is_erupting, open_file, reload, run_to, take_back,
  toggle, visit, visit_empty_sea, visit_green_island,
}

with test_tabs

test "the page opens on an eruption, which goes on until the viewer takes over" {
  set_time_limit(10m)
  tab = visit()
  watch(tab, 0s)
  expect tab.is_visible("Press and hold on the shallows to feed a vent.")
  expect colors_around(tab, 300, 200, 9).count(is_ash) > 5

  // A tap adds a quarter of a second's lava, and then it stops.
  opening = erupted(tab)
  tab.press_in(css("#sea"), "space")
  watch(tab, 600ms)
  after_tap = erupted(tab)
  watch(tab, 600ms)
  expect opening < after_tap and erupted(tab) == after_tap

  toggle(tab, "Erupt by itself")
  watch(tab, 300ms)
  expect erupted(tab) > after_tap
}

test "the years can be hurried, and emptying the sea clears its chart" {
  set_time_limit(10m)
  tab = visit_empty_sea()
  toggle(tab, "Hurry the years")
  watch(tab, 4s)

  // That's about a thousand ticks, and the first 312 are spent gathering pace.
  expect 100 < year(tab) < 115

  // At full pace, a century takes about 3.4 seconds. The figures are renewed every 0.3.
  start = year(tab)
  wait(3300ms)
  expect 97 <= year(tab) - start <= 98

  // An eruption isn't hurried.
  press(tab, held: 3s)
  wait(1s)
  expect erupted(tab) == 213_840

  empty(tab)
  watch(tab, 300ms)
  expect tab.texts(css(".date b")) == ["Year 0"]
  tab.click("Open the chart")
  expect tab.is_visible("The first survey is in the year 100.")
}

test "a hurried page that's left to erupt by itself charts an unhurried world's ten coasts" {
  set_time_limit(40m)
  tab = visit()
  toggle(tab, "Hurry the years")
  run_to(tab, 1000)
  expect charted(tab).map(text => hectares(text)) == restless_hectares
}

test "emptying the sea asks first, even if the island is younger than a century" {
  set_time_limit(10m)
  tab = visit_empty_sea()
  press(tab, held: 3s)
  tab.click("Empty the sea")
  wait(300ms)
  expect erupted(tab) > 0 and tab.is_visible("Empty the sea?")
  tab.click("Cancel")
  wait(300ms)
  expect erupted(tab) > 0 and not tab.is_visible("Empty the sea?")
}

test "pausing stops an eruption and the hurried years, but not the views of them" {
  set_time_limit(10m)
  tab = visit()
  toggle(tab, "Hurry the years")
  wait(9s)
  toggle(tab, "Pause")
  watch(tab, 300ms)
  paused = (year(tab), ledger(tab))
  expect tab.texts(css(".hint")) == [paused_hint]

  toggle(tab, "See the heat")
  watch(tab, 0s)
  expect not colors_around(tab, 150, 200, 4).any(is_shallows)
  expect is_water(section_color(tab, 0.2, 0.72))
  tab.point_at(css("#sea"), 350.0, 200.0)
  watch(tab, 1s)
  expect not is_water(section_color(tab, 0.2, 0.72))
  expect (year(tab), ledger(tab)) == paused

  toggle(tab, "Pause")
  expect is_erupting(tab) and is_on(tab, "Hurry the years")
  toggle(tab, "Pause")
  empty(tab)
  expect not is_on(tab, "Pause")
}

test "pausing ends every press, and only a new one ends the pause" {
  set_time_limit(10m)
  tab = visit_empty_sea()
  tab.focus(css("#sea"))
  tab.key_down("space")
  wait(3s)
  toggle(tab, "Pause")
  tab.key_repeat("space")
  tab.key_up("space")
  wait(1s)
  expect is_on(tab, "Pause") and erupted(tab) == 213_840

  put_down(tab)
  wait(1s)

  // This click leaves the focus on the sea, as one does in Safari.
  tab.fire_event(button("Pause"), "click")
  tab.point_at(css("#sea"), 320.0, 200.0)
  expect is_on(tab, "Pause")
  tab.fire_event(button("Pause"), "click")
  expect not is_erupting(tab) and erupted(tab) == 285_120
}

test "only the heat view outlasts a change of world, and no other button ends a pause" {
  set_time_limit(20m)
  tab = visit_green_island(window: (900, 600))
  toggle(tab, "See the heat")
  press(tab)
  take_back(tab)
  expect switches_on(tab) == ["See the heat", "Pause"]
  open_file(tab, green_file())
  expect switches_on(tab) == ["See the heat", "Pause"]

  toggle(tab, "Hurry the years")
  toggle(tab, "Erupt by itself")
  wait(2s)
  expect switches_on(tab).size == 4 and is_as_opened(tab)
  empty(tab)
  expect switches_on(tab) == ["See the heat"]
  wait(1s)
  reload(tab)
  expect switches_on(tab) == ["Pause"]
}
