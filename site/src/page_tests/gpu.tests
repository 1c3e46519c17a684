// A browser that has no GPU, or loses it for a while.
import test_tabs { open_tab, role, wait }
import ./support/pixels { colors_around, is_ash, watch }
import ./support/shown { erupted, kept, no_gpu, year }
import ./support/steps {
  green_file, is_as_opened, open_file, reload, toggle, visit, visit_green_island,
}

with test_tabs

test "a browser with no GPU is told what's missing" { expect open_tab("/").is_visible(no_gpu) }

test "the island outlasts the loss of the GPU" {
  set_time_limit(10m)
  tab = visit()
  toggle(tab, "Erupt by itself")
  watch(tab, 300ms)
  before = erupted(tab)
  tab.lose_gpu(missing_for: 1s)
  watch(tab, 3s)
  expect erupted(tab) == before and colors_around(tab, 300, 200, 9).count(is_ash) > 5
}

test "the island outlasts a GPU that's lost and found while the tab is hidden" {
  set_time_limit(10m)
  tab = visit()
  toggle(tab, "Erupt by itself")
  watch(tab, 300ms)
  before = erupted(tab)
  tab.hide()
  tab.lose_gpu(missing_for: 1s)
  wait(6s)
  tab.show()
  watch(tab, 500ms)
  expect erupted(tab) == before and colors_around(tab, 300, 200, 9).count(is_ash) > 5
}

test "the world carries on wherever in a GPU's absence the frames stop and start" {
  set_time_limit(20m)
  tab = visit()
  toggle(tab, "Erupt by itself")
  watch(tab, 300ms)
  total = erupted(tab)

  // The GPU is lost in the first second, is refused at the third, and is back at the fifth.
  for hidden_from in [0, 2, 4] {
    for shown_from in [2, 4, 6] {
      if shown_from < hidden_from { continue }
      before = year(tab)
      for second in 0..=6 {
        if second == hidden_from { tab.hide() }
        if second == shown_from { tab.show() }
        if second == 0 { tab.lose_gpu(missing_for: 3s) }
        wait(1100ms)
      }

      expect year(tab) > before and erupted(tab) == total
    }
  }
}

test "a running island is kept as the GPU goes, and then the page has no buttons" {
  set_time_limit(20m)
  tab = visit_green_island(window: (900, 600))
  toggle(tab, "Pause")
  wait(3s)
  last_shown = year(tab)
  expect tab.count(role(:button)) == 7
  tab.lose_gpu(missing_for: 1m)
  wait(3s)
  expect tab.is_visible(no_gpu) and tab.count(role(:button)) == 0

  other = visit(browser: "other")
  open_file(other, kept(tab) else panic("nothing was kept"))
  expect (last_shown - 271).abs() <= 1 and (year(other) - last_shown).abs() <= 2
}

test "a visit with no GPU leaves the kept island alone, for the next visit that has one" {
  set_time_limit(20m)
  green = green_file()
  tab = visit(window: (900, 600))
  tab.lose_gpu(missing_for: 15s)
  wait(100ms)
  tab.store_file("island", green)
  tab.reload()
  wait(10s)
  is_untouched = kept(tab) == green
  expect tab.is_visible(no_gpu) and is_untouched

  wait(5s)
  reload(tab)
  expect is_as_opened(tab)
}
