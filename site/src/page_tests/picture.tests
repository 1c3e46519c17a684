// What the sea and the cross-section show, on a GPU in software.
import test_tabs { BrowserTab, TestColor, css }
import ../known { erupted_per_tick }
import ./support/hands { Spot, northwest, put_down }
import ./support/pixels {
  colors_all_over, colors_around, is_ash, is_deep, is_glowing, is_green, is_rock, is_shallows,
  is_water, is_white, section_color, watch,
}
import ./support/shown { ledger, year }
import ./support/steps { green_file, open_file, toggle, visit, visit_empty_sea }

with test_tabs

// The colors down the middle of the cross-section, from the sky to the seabed.
fn core_sample(tab: BrowserTab) -> List<TestColor> {
  List.filled_by(40, k => section_color(tab, 0.5, F64(k) / 40.0))
}

test "a press raises an island of ash under the pointer, and the surf takes it away" {
  set_time_limit(40m)
  tab = visit_empty_sea()
  watch(tab, 0s)
  expect colors_around(tab, 200, 160, 4).count(is_shallows) > 40
  expect colors_around(tab, 20, 20, 4).count(is_deep) > 40

  put_down(tab, at: northwest)
  watch(tab, 3s)
  tab.pointer_up()
  watch(tab, 2s)
  expect colors_around(tab, 200, 160, 8).count(is_ash) > 8
  expect colors_around(tab, 200, 160, 9).any(is_white)
  expect not colors_around(tab, 400, 240, 8).any(is_ash)

  watch(tab, 12s)
  expect colors_around(tab, 200, 160, 8).count(is_water) > 45

  // The vent gave 1,188 m³ on each of 186 ticks, and it's all still there under the water.
  expect tab.texts(css(".ledger dt")) == ["Lava", "Rock", "Ash", "Erupted"]
  expect tab.texts(css(".ledger dd")) == ["0 m³", "0 m³", "220,968 m³", "220,968 m³"]
  expect tab.texts(css(".date span")) == ["no land"]
  expect tab.is_visible("The sea has it all. Hold longer, since rock outlasts ash.")
}

test "a long press makes lava glow in the dark, and then come rock, moss and gulls" {
  set_time_limit(40m)
  tab = visit_empty_sea()
  watch(tab, 0s)
  by_day = tab.color_at(css("#sea"), 200.0, 250.0)
  put_down(tab, at: Spot { x: 340.0, y: 180.0 })
  watch(tab, 12s)
  expect is_glowing(tab.color_at(css("#sea"), 340.0, 180.0))
  expect colors_around(tab, 340, 180, 14).count(is_glowing) > 5
  expect tab.color_at(css("#sea"), 200.0, 250.0).g < by_day.g - 30

  // In the cross-section, the lava lies on the ash that came first.
  layers = core_sample(tab)
  expect layers.find_last_where(is_glowing) is some(lava) and layers[lava..].any(is_ash)

  [lava_fed, rock_fed, ash_fed, total] = ledger(tab) else panic("the ledger has four rows")
  expect lava_fed > 0 and rock_fed > 0 and lava_fed + rock_fed + ash_fed == total

  // Soon no lava is bare, and what's left glows through cracks in a dark roof.
  tab.pointer_up()
  watch(tab, 3s)
  expect colors_all_over(tab, 340, 180).count(is_rock) > 200

  // A crack is about a pixel wide, so this reads every pixel around the vent.
  crust = List.filled_by(900, k => tab.color_at(css("#sea"), F64(325 + k % 30), F64(165 + k / 30)))
  expect crust.count(color => color.r > color.g + 60) > 10

  watch(tab, 7s)
  cooled = colors_around(tab, 340, 180, 10)
  expect not cooled.any(is_glowing) and cooled.count(is_rock) > 25

  // Surf doesn't reach the middle of the island, so anything white there is a gull. They wheel
  // in and out of it, so this looks more than once.
  watch(tab, 12s)
  var sightings = 0
  for _ in 0..5 {
    inland = colors_all_over(tab, 340, 180)
    expect inland.count(is_green) > 100 and inland.count(is_white) < 30
    sightings += inland.count(is_white)
    watch(tab, 500ms)
  }

  expect sightings > 0

  // The vent was fed for 726 ticks.
  expect ledger(tab) is [0, rock, ash, _] and rock > 0 and rock + ash == 726 * erupted_per_tick
}

test "a vent in deep water sends sparks up and steam downwind" {
  set_time_limit(10m)
  tab = visit_empty_sea()
  put_down(tab, at: Spot { x: 50.0, y: 50.0 })
  watch(tab, 2s)
  expect colors_around(tab, 50, 40, 3).any(is_glowing)
  expect colors_around(tab, 75, 30, 3).count(color => color.r > 70) > 40
  expect colors_around(tab, 12, 70, 3).count(is_deep) > 40
}

test "the heat view shows lava that has crusted over, and the cross-section follows the pointer" {
  set_time_limit(10m)
  tab = visit()
  watch(tab, 9s)
  toggle(tab, "Erupt by itself")
  watch(tab, 1s)
  seen = colors_around(tab, 300, 200, 8).count(is_glowing)
  toggle(tab, "See the heat")
  watch(tab, 0s)
  expect colors_around(tab, 300, 200, 8).count(is_glowing) > seen + 5
  expect not colors_around(tab, 150, 200, 4).any(is_shallows)

  // The middle of the island is now toward the left of the cross-section.
  expect is_water(section_color(tab, 0.2, 0.72))
  tab.point_at(css("#sea"), 350.0, 200.0)
  watch(tab, 1s)
  expect not is_water(section_color(tab, 0.2, 0.72))
}

test "an opened island is drawn with its plants" {
  set_time_limit(10m)
  tab = visit()
  open_file(tab, green_file())
  watch(tab, 0s)
  expect colors_all_over(tab, 300, 200).count(is_green) > 100 and year(tab) == 250
}
