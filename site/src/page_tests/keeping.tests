// The copy of the world that the browser keeps between visits.
import test_tabs { BrowserTab, becomes_true, css, wait }
import ../island_file { aged_file, built, file_of }
import ../known { erupted_per_tap, erupted_per_tick, restless_hectares }
import ../vent { Input }
import ./support/hands { press, put_down }
import ./support/shown { erupted, hectares, is_on, kept, paused_hint, shown, year }
import ./support/steps {
  build, charted, empty, open_file, reload, run_to, save, toggle, visit, visit_empty_sea,
}

with test_tabs

test "a paused island is the same a minute later and after a reload, and goes on to the same coasts" {
  set_time_limit(20m)
  tab = visit()
  build(tab, 8s)
  run_to(tab, 40)
  toggle(tab, "Pause")
  paused = shown(tab)
  expect paused.ledger[0] > 0
  tab.set_frame_rate(1)
  wait(1m)
  expect shown(tab) == paused

  tab.set_frame_rate(10)
  reload(tab)
  expect shown(tab) == paused and tab.texts(css(".hint")) == [paused_hint]
  expect is_on(tab, "Pause") and not is_on(tab, "Erupt by itself")

  toggle(tab, "Pause")
  toggle(tab, "Hurry the years")
  run_to(tab, 400)
  expect charted(tab) == ["3.2 hectares", "9,300 m²", "1,900 m²", "100 m²"]
}

// Reloads a page that's running, and returns how many years it lost.
fn years_lost(tab: BrowserTab) -> Int {
  before = year(tab)
  reload(tab)
  expect is_on(tab, "Pause") and is_on(tab, "Erupt by itself") and not is_on(tab, "Hurry the years")
  lost = before - year(tab)
  toggle(tab, "Pause")
  toggle(tab, "Hurry the years")
  lost
}

test "a page that erupts by itself has the same ten coasts, though it's reloaded without a pause" {
  set_time_limit(40m)
  tab = visit()
  run_to(tab, 12)

  // Five seconds are 5 years of an eruption, or 148 hurried ones.
  expect years_lost(tab) <= 5
  run_to(tab, 250)
  expect years_lost(tab) <= 148
  run_to(tab, 1000)
  areas = charted(tab).map(text => hectares(text))
  expect areas == restless_hectares
}

test "a running world is kept within every five seconds, and when its tab is hidden" {
  set_time_limit(10m)
  tab = visit()
  for _ in 0..3 {
    before = kept(tab)
    expect becomes_true(5s, () => kept(tab) != before)
  }

  // The press is still down, and counts as let go.
  put_down(tab)
  wait(1s)
  total = erupted(tab)
  tab.hide()
  wait(100ms)
  hidden = kept(tab) else panic("nothing was kept")
  other = visit(browser: "other")
  open_file(other, hidden)
  expect total <= erupted(other) <= total + 18 * erupted_per_tick
  as_kept = erupted(other)
  toggle(other, "Pause")
  wait(1s)
  expect erupted(other) == as_kept
}

test "a press that a pause ended stays ended after a reload, and a tap still counts" {
  set_time_limit(10m)
  tab = visit_empty_sea()
  tab.focus(css("#sea"))
  tab.key_down("space")
  wait(3s)
  toggle(tab, "Pause")
  wait(300ms)
  reload(tab)
  tab.key_up("space")
  toggle(tab, "Pause")
  wait(1s)
  expect erupted(tab) == 213_840

  toggle(tab, "Pause")
  press(tab, held: 1s)
  wait(500ms)
  expect erupted(tab) == 285_120 and not is_on(tab, "Pause")

  // No tick comes between this tap and the pause.
  tab.press_in(css("#sea"), "space")
  toggle(tab, "Pause")
  wait(300ms)
  reload(tab)
  expect erupted(tab) == 285_120
  toggle(tab, "Pause")
  wait(1s)
  expect erupted(tab) == 285_120 + erupted_per_tap
}

test "emptying the sea empties what's kept, and a choice that's made while paused is kept" {
  set_time_limit(10m)
  tab = visit()
  open_file(tab, file_of(built(8, 110), Input {}))
  toggle(tab, "Erupt by itself")
  wait(100ms)
  reload(tab)
  expect is_on(tab, "Erupt by itself") and charted(tab).size == 1

  empty(tab)
  wait(1s)
  reload(tab)
  expect erupted(tab) == 0 and charted(tab) == [] and not is_on(tab, "Erupt by itself")
}

test "a world with 1,000 centuries is opened, kept and saved whole" {
  set_time_limit(20m)
  tab = visit()
  open_file(tab, aged_file(built(20, 100), 1000))
  toggle(tab, "Pause")
  toggle(tab, "Hurry the years")
  run_to(tab, 100_101)
  toggle(tab, "Pause")
  wait(100ms)
  paused = shown(tab)
  reload(tab)
  is_same = save(tab).body == kept(tab)
  expect is_same and shown(tab) == paused and charted(tab).size == 1001
}
