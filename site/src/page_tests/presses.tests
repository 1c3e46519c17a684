// Feeding the vent with a mouse, fingers or the keys.
import test_tabs { BrowserTab, css, wait }
import ../island_file { built, file_of }
import ../known { erupted_per_tap, erupted_per_tick, green_island_erupted }
import ../vent { Input }
import ./support/hands { Spot, middle_cell, move_the_ring, northwest, press, put_down, southeast }
import ./support/pixels { has_sparks, is_water, is_white, section_color, watch }
import ./support/shown { button, erupted }
import ./support/steps {
  choose, empty, green_file, is_as_opened, is_erupting, open_file, save, toggle, visit,
  visit_empty_sea, visit_green_island,
}

with test_tabs

test "a finger's tap opens a vent where it landed, though it's gone by the next frame" {
  set_time_limit(10m)
  tab = visit_empty_sea()
  press(tab, at: northwest, device: :finger)
  watch(tab, 200ms)
  expect has_sparks(tab, 200, 160) and not has_sparks(tab, 300, 200)
}

test "a press just after a tap elsewhere opens a vent of its own" {
  set_time_limit(10m)
  tab = visit_empty_sea()
  press(tab, at: northwest, device: :finger, held: 100ms)
  put_down(tab, at: southeast, device: :finger)
  watch(tab, 300ms)
  expect has_sparks(tab, 400, 240)
}

test "a held vent isn't stopped by a second finger or by Space" {
  set_time_limit(10m)
  tab = visit_empty_sea()
  put_down(tab, at: northwest, device: :finger)
  tab.finger_down(css("#sea"), southeast.x, southeast.y, finger: 2)
  tab.finger_up(finger: 2)
  watch(tab, 200ms)
  expect is_erupting(tab) and has_sparks(tab, 200, 160)
  tab.finger_up()
  expect not is_erupting(tab)

  put_down(tab, at: northwest)
  tab.press("space")
  expect is_erupting(tab)
  tab.key_down("space")
  tab.pointer_up()
  expect is_erupting(tab)
  tab.key_up("space")
  expect not is_erupting(tab)
}

// Opens the green island's file, taps once, and returns the file that's saved a second later.
fn file_after(tab: BrowserTab, green: [u8], tap: fn()) -> List<u8> {
  open_file(tab, green)
  wait(1s)
  tap()
  wait(1s)
  toggle(tab, "Pause")
  file = save(tab)
  expect erupted(tab) == green_island_erupted + erupted_per_tap
  file.body
}

test "a press beyond the map opens the vent at its edge" {
  set_time_limit(20m)
  (tab, green) = (visit(window: (360, 1000)), green_file())
  files = [20.0, 180.0, 260.0].map(y => file_after(tab, green, () => press(tab, at: Spot {
    x: 240.0,
    y,
  })))

  (are_both_beyond_alike, is_on_the_map_alike) = (files[0] == files[1], files[0] == files[2])
  expect are_both_beyond_alike and not is_on_the_map_alike
}

test "a right click doesn't erupt, or end the pause" {
  set_time_limit(10m)
  tab = visit_green_island(window: (900, 600))
  tab.right_click(css("#sea"))
  wait(1s)
  expect is_as_opened(tab)
}

// ## The browser's menu

test "opening the browser's menu ends the mouse's press, though no release comes" {
  set_time_limit(10m)
  tab = visit_empty_sea()
  put_down(tab, at: northwest)
  wait(1s)
  tab.fire_event(css("#sea"), "contextmenu")
  expect not is_erupting(tab) and erupted(tab) == 60 * erupted_per_tick

  // The next press works as usual, and Space outlasts a menu.
  tab.pointer_up()
  put_down(tab, at: southeast)
  watch(tab, 200ms)
  expect is_erupting(tab) and has_sparks(tab, 400, 240)
  tab.key_down("space")
  tab.fire_event(css("#sea"), "contextmenu")
  expect is_erupting(tab)
  tab.key_up("space")
  expect not is_erupting(tab)
}

test "wherever a menu opens, and whatever is down, only a finger or Space goes on feeding the vent" {
  set_time_limit(20m)
  tab = visit_empty_sea()
  for has_finger in [false, true] {
    for has_space in [false, true] {
      // A press may have been dragged over a panel.
      for target in [css("#sea"), "Open the chart", "See the heat"] {
        put_down(tab, at: northwest)
        if has_finger { put_down(tab, at: southeast, device: :finger) }
        if has_space { tab.key_down("space") }
        tab.fire_event(target, "contextmenu")
        expect is_erupting(tab) == (has_finger or has_space)

        if has_finger { tab.finger_up() }
        if has_space { tab.key_up("space") }
        expect not is_erupting(tab)
        tab.pointer_up()
      }
    }
  }
}

// ## The keys

test "the arrow keys choose where Space opens a vent" {
  set_time_limit(10m)
  tab = visit_empty_sea()
  tab.focus(css("#sea"))
  ring = Spot { x: 206.0, y: 162.0 }
  move_the_ring(tab, middle_cell, ring)
  watch(tab, 0s)
  expect is_white(tab.color_at(css("#sea"), 214.0, 162.0))
  tab.press("space")
  watch(tab, 200ms)
  expect has_sparks(tab, 206, 162) and not has_sparks(tab, 300, 200)

  // Their ring stops at the edge of the window, and goes when the pointer moves.
  move_the_ring(tab, ring, Spot { ..ring, y: ring.y - 240.0 })
  watch(tab, 0s)
  expect is_white(tab.color_at(css("#sea"), 206.0, 7.0))
  tab.point_at(css("#sea"), 400.0, 200.0)
  watch(tab, 0s)
  expect is_water(tab.color_at(css("#sea"), 206.0, 7.0))
}

// Opens a vent, drags it, and points at the ash. Returns the coast and the cross-section.
fn build_and_explore(tab: BrowserTab, uses_keys: Bool) -> (Text?, List<Bool>) {
  (vent, dragged, ash) =
    (Spot { x: 254.0, y: 226.0 }, Spot { x: 318.0, y: 170.0 }, Spot { x: 238.0, y: 226.0 })
  empty(tab)
  wait(300ms)
  tab.focus(css("#sea"))
  if uses_keys {
    move_the_ring(tab, middle_cell, vent)
    tab.key_down("space")
    wait(3s)
    move_the_ring(tab, vent, dragged)
    wait(1s)
    tab.key_up("space")
    move_the_ring(tab, dragged, ash)
  } else {
    put_down(tab, at: vent)
    wait(3s)
    tab.point_at(css("#sea"), dragged.x, dragged.y)
    wait(1s)
    tab.pointer_up()
    tab.point_at(css("#sea"), ash.x, ash.y)
  }

  watch(tab, 1s)
  shallows = List.filled_by(20, k => is_water(section_color(tab, F64(k) / 20.0, 0.72)))
  (tab.attribute(css(".corner .land"), "d"), shallows)
}

test "the keys can do all that the pointer does to the sea, with the same result" {
  set_time_limit(20m)
  tab = visit()
  by_keys = build_and_explore(tab, true)
  expect by_keys == build_and_explore(tab, false)
  expect by_keys.0 != "" and by_keys.1.has(true) and by_keys.1.has(false)
}

test "with no ring, and the mouse on the cross-section, Space feeds the vent where it is" {
  set_time_limit(20m)
  (tab, green) = (visit(window: (900, 600)), green_file())
  by_space = file_after(tab, green, () => {
    tab.focus(css("#sea"))
    tab.point_at(css("#sea"), 200.0, 300.0)
    tab.hover(css("figure"))
    tab.press("space")
  })

  is_same = by_space == file_after(tab, green, () => press(tab, at: Spot { x: 450.0, y: 300.0 }))
  expect is_same
}

test "the ring goes when the sea is emptied or a file is opened" {
  set_time_limit(10m)
  tab = visit()
  for is_opening in [false, true] {
    tab.focus(css("#sea"))
    move_the_ring(tab, middle_cell, Spot { x: 206.0, y: 162.0 })
    watch(tab, 0s)
    expect is_white(tab.color_at(css("#sea"), 214.0, 162.0))

    // These steps use no pointer, which would put the ring away by itself.
    if is_opening {
      tab.press_in("Open the chart", "enter")
      choose(tab, "empty.island", file_of(built(0, 0), Input {}))
    } else {
      tab.press_in(button("Empty the sea"), "enter")
    }

    tab.press_in(if is_opening { "Open it" } else { "Empty it" }, "enter")
    watch(tab, 300ms)
    expect is_water(tab.color_at(css("#sea"), 214.0, 162.0))
  }
}
