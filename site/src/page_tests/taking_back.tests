// Taking back the last eruption.
import test_tabs { BrowserTab, css, wait }
import ../island_file { aged_file, built, file_of }
import ../known { erupted_per_tap, erupted_per_tick, green_island_erupted, restless_hectares }
import ../vent { Input }
import ./support/hands { Spot, middle_cell, move_the_ring, press, put_down }
import ./support/pixels { colors_around, has_sparks, is_shallows, is_water, is_white, watch }
import ./support/shown {
  button, can_take_back, erupted, hectares, is_on, kept, ledger, shown, year,
}
import ./support/steps {
  ask_to_take_back, charted, empty, open_file, reload, run_to, save, take_back, take_back_question,
  toggle, visit, visit_empty_sea, visit_green_island,
}

with test_tabs

// It runs for a few years first, so that the page has it as well as its file.
fn play_green_island_to(about_year: Int) -> BrowserTab {
  tab = visit_green_island(year: about_year - 3)
  toggle(tab, "Pause")
  run_to(tab, about_year)
  toggle(tab, "Pause")
  wait(300ms)
  expect erupted(tab) == green_island_erupted
  tab
}

test "a stray tap is taken back with all that it buried, and the island goes on to the same coasts" {
  set_time_limit(20m)
  tab = play_green_island_to(250)
  (paused, copy_before) = (shown(tab), kept(tab))
  tab.press_in(css("#sea"), "space")
  wait(2s)
  expect not is_on(tab, "Pause") and erupted(tab) == green_island_erupted + erupted_per_tap

  // A copy has every cell's layers and plants, the calendar and the vent.
  take_back(tab)
  is_same = save(tab).body == copy_before and kept(tab) == copy_before
  expect shown(tab) == paused and is_same

  toggle(tab, "Pause")
  toggle(tab, "Hurry the years")
  run_to(tab, 400)
  expect charted(tab)[2..] == ["8.0 hectares", "6.5 hectares"]
}

test "a no takes nothing back, and after a yes it's the earlier island that's kept" {
  set_time_limit(20m)
  tab = play_green_island_to(250)
  (paused, copy_before) = (shown(tab), kept(tab))
  tab.press_in(css("#sea"), "space")
  wait(2s)
  for is_by_escape in [false, true] {
    expect ask_to_take_back(tab) == paused.year
    if is_by_escape { tab.press("escape") } else { tab.click("Cancel") }
    declined_in = year(tab)
    wait(1500ms)
    expect erupted(tab) == green_island_erupted + erupted_per_tap
      and year(tab) > declined_in
      and not tab.is_visible(take_back_question)
  }

  has_kept_the_tap = kept(tab) != copy_before
  expect has_kept_the_tap
  take_back(tab)
  wait(700ms)
  reload(tab)
  expect shown(tab) == paused and erupted(tab) == green_island_erupted and is_on(tab, "Pause")
}

test "only the last eruption can be taken back, and only once" {
  set_time_limit(20m)
  tab = play_green_island_to(210)
  press(tab, held: 3s)
  wait(2s)
  press(tab, held: 1s)
  wait(300ms)
  expect erupted(tab) == 1_710_720
  take_back(tab)
  between = shown(tab)
  expect erupted(tab) == 1_639_440 and ledger(tab)[0] > 0

  wait(2s)
  expect not can_take_back(tab)
  press(tab, held: 100ms)
  take_back(tab)
  expect shown(tab) == between
}

test "presses half a second apart are taken back together, and hurrying is turned off" {
  set_time_limit(20m)
  tab = play_green_island_to(210)
  paused = shown(tab)
  press(tab, held: 1s)
  wait(500ms)
  press(tab, held: 1s)
  wait(300ms)
  expect erupted(tab) == 1_568_160
  toggle(tab, "Hurry the years")
  take_back(tab)
  expect erupted(tab) == green_island_erupted and shown(tab) == paused
}

test "a volcano goes back to erupting by itself, and has the coasts that it would have had" {
  set_time_limit(20m)
  tab = visit()
  run_to(tab, 12)
  expect not can_take_back(tab)
  press(tab, at: Spot { x: 120.0, y: 250.0 }, held: 2s)
  expect not is_on(tab, "Erupt by itself")
  take_back(tab)
  expect is_on(tab, "Erupt by itself") and 12 <= year(tab) <= 13

  toggle(tab, "Pause")
  toggle(tab, "Hurry the years")
  run_to(tab, 300)
  expect charted(tab).map(text => hectares(text)) == restless_hectares[..3]
    and not can_take_back(tab)
}

test "a first eruption can be taken back, but not after a reload, an emptying or an opened file" {
  set_time_limit(20m)
  tab = visit_empty_sea()
  press(tab, held: 3s)
  expect tab.texts(css(".date span")) != ["no land"]
  take_back(tab)
  expect ledger(tab) == [0, 0, 0, 0] and tab.texts(css(".date span")) == ["no land"]

  for way in ["reload", "empty", "open"] {
    press(tab, held: 500ms)
    expect can_take_back(tab)
    match way {
      "reload" => reload(tab)
      "empty" => empty(tab)
      else => open_file(tab, file_of(built(1, 0), Input {}))
    }

    expect not can_take_back(tab)
    wait(300ms)
    expect not can_take_back(tab)
  }
}

test "the centuries and the volcano's own eruptions since the press go with it, from the file too" {
  set_time_limit(20m)
  tab = visit()
  open_file(tab, file_of(built(8, 97), Input {}))
  (paused, copy_before) = (shown(tab), kept(tab))
  press(tab, held: 500ms)
  wait(500ms)
  own_share = erupted(tab)
  toggle(tab, "Erupt by itself")
  wait(4s)
  tab.lose_gpu(missing_for: 1s)
  wait(3s)
  expect erupted(tab) > own_share and charted(tab).size == 1

  take_back(tab)
  is_same = kept(tab) == copy_before
  expect shown(tab) == paused and is_same and charted(tab) == []
  expect not is_on(tab, "Erupt by itself")

  toggle(tab, "Pause")
  run_to(tab, 100)
  toggle(tab, "Pause")
  wait(100ms)
  reload(tab)
  expect charted(tab) == ["3.2 hectares"]
}

test "however a press ends, the second is counted from then, and not while another is held" {
  set_time_limit(20m)
  tab = visit_empty_sea()
  for ending in ["pause", "blur", "menu", "cancel"] {
    for gap in [900ms, 1100ms] {
      start = erupted(tab)
      put_down(tab, device: if ending == "cancel" { :finger } else { :mouse })
      wait(300ms)
      match ending {
        "pause" => tab.fire_event(button("Pause"), "click")
        "blur" => tab.focus(button("See the heat"))
        "menu" => tab.fire_event(css("#sea"), "contextmenu")
        else => tab.cancel_touch()
      }

      // This late release ends nothing.
      wait(gap)
      if ending != "cancel" { tab.pointer_up() }
      press(tab, held: 100ms)
      take_back(tab)
      expect (ending, erupted(tab) - start)
        == (ending, if gap < 1s { 0 } else { 18 * erupted_per_tick })
    }
  }

  before = shown(tab)
  put_down(tab, device: :finger)
  for _ in 0..2 {
    tab.finger_down(css("#sea"), 400.0, 240.0, finger: 2)
    tab.finger_up(finger: 2)
    wait(1100ms)
  }

  tab.finger_up()
  take_back(tab)
  expect shown(tab) == before
}

test "a tap that no tick has seen can be taken back, and still counts if a later one is" {
  set_time_limit(10m)
  tab = visit_empty_sea()
  tab.press_in(css("#sea"), "space")
  take_back(tab)
  toggle(tab, "Pause")
  wait(1s)
  expect erupted(tab) == 0

  tab.press_in(css("#sea"), "space")
  toggle(tab, "Pause")
  wait(2s)
  press(tab, held: 1s)
  take_back(tab)
  expect erupted(tab) == 0
  toggle(tab, "Pause")
  wait(1s)
  expect erupted(tab) == erupted_per_tap and not can_take_back(tab)
}

test "taking back ends any press, and a Space that's still down from one isn't a yes" {
  set_time_limit(10m)
  tab = visit_empty_sea()
  tab.focus(css("#sea"))
  tab.key_down("space")
  wait(500ms)
  _ = ask_to_take_back(tab)
  expect tab.is_focused("Cancel")
  tab.key_repeat("space")
  tab.key_up("space")
  wait(300ms)
  expect erupted(tab) == 30 * erupted_per_tick
    and can_take_back(tab)
    and not tab.is_visible(take_back_question)

  put_down(tab, device: :finger)
  wait(500ms)
  take_back(tab)
  toggle(tab, "Pause")
  wait(1s)
  expect erupted(tab) == 0
}

test "an eruption on a world with 1,000 centuries is taken back whole" {
  set_time_limit(20m)
  tab = visit()
  file = aged_file(built(20, 100), 1000)
  open_file(tab, file)
  press(tab, held: 1s)
  take_back(tab)
  is_same = kept(tab) == file
  expect is_same and year(tab) == 100_000
}

test "an eruption that's taken back leaves the picture, and the arrow keys' ring stays" {
  set_time_limit(10m)
  tab = visit_empty_sea()
  tab.focus(css("#sea"))
  move_the_ring(tab, middle_cell, Spot { x: 206.0, y: 162.0 })
  tab.key_down("space")
  watch(tab, 3s)
  tab.key_up("space")
  expect colors_around(tab, 206, 162, 8).count(is_water) < 30

  take_back(tab)
  watch(tab, 0s)
  expect colors_around(tab, 206, 162, 8).count(is_shallows) > 35
  expect is_white(tab.color_at(css("#sea"), 214.0, 162.0))
  tab.press_in(css("#sea"), "space")
  watch(tab, 200ms)
  expect has_sparks(tab, 206, 162) and not has_sparks(tab, 300, 200)
}
