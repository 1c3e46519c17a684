// When the world can't be kept, and the notices that say so.
import test_tabs { BrowserTab, becomes_true, css, role, wait }
import ../island_file { built, file_of, later_version_of, spoiled_files }
import ../known { green_island_erupted }
import ../vent { Input }
import ./support/hands { press }
import ./support/shown {
  button, erupted, is_on, kept, not_kept, paused_hint, shown, unreadable, year,
}
import ./support/steps {
  choose, come_back_to, empty, green_file, open_file, outrun_the_storage, picture, reload, save,
  take_back, toggle, visit,
}

with test_tabs

// ## A kept copy that can't be read

test "a kept copy that would be refused as a file gives a first visit, and goes on saying so" {
  set_time_limit(20m)
  tab = visit()
  first_visit = shown(tab)
  for spoiled in spoiled_files(built(20, 250)) {
    come_back_to(tab, spoiled)
    expect tab.texts(css(".hint")) == [unreadable] and shown(tab) == first_visit
    expect is_on(tab, "Erupt by itself") and not is_on(tab, "Pause")
  }

  toggle(tab, "Pause")
  wait(15s)
  expect tab.texts(css(".hint")) == [unreadable]
}

fn is_left_alone(tab: BrowserTab, contents: List<u8>) -> Bool {
  kept(tab) == contents and tab.texts(css(".hint")) == [unreadable]
}

test "a kept copy that can't be read stays as it is, while the page plays and saves a file" {
  set_time_limit(20m)
  green = green_file()
  tab = visit()
  for spoiled in [later_version_of(green), green[..green.size / 2].list()] {
    come_back_to(tab, spoiled)
    for _ in 0..2 {
      expect is_on(tab, "Erupt by itself") and erupted(tab) > 0
      tab.set_frame_rate(1)
      wait(1m)
      tab.set_frame_rate(10)
      wait(1s)
      is_untouched = kept(tab) == spoiled
      expect is_untouched

      press(tab, held: 2s)
      take_back(tab)
      tab.hide()
      wait(100ms)
      tab.show()
      expect save(tab).name == "island-year-{year(tab)}.island"
      tab.click(button("Empty the sea"))
      tab.click("Cancel")
      wait(1s)
      expect is_left_alone(tab, spoiled)
      reload(tab)
    }
  }
}

test "a yes to emptying the sea or opening a file replaces a copy that can't be read, at once" {
  set_time_limit(20m)
  green = green_file()
  tab = visit()
  for is_opening in [false, true] {
    come_back_to(tab, later_version_of(green))
    wait(4s)
    expect tab.texts(role(:alert)) == [unreadable]
    if is_opening { open_file(tab, green) } else { empty(tab) }
    expect tab.texts(role(:alert)) == []
    wait(1s)
    reload(tab)
    expect tab.texts(css(".hint")) == [paused_hint]
    expect erupted(tab) == (if is_opening { green_island_erupted } else { 0 })
    if is_opening { expect year(tab) == 250 }
  }
}

test "a copy that can't be read outlasts a no to a file, a lost GPU, and a yes in an older tab" {
  set_time_limit(20m)
  first = visit()
  come_back_to(first, picture)
  first.click("Open the chart")
  choose(first, "good.island", file_of(built(1, 0), Input {}))
  first.click("Cancel")
  choose(first, "picture.png", picture)
  first.click("Close")
  first.lose_gpu(missing_for: 1s)
  wait(3s)
  expect is_left_alone(first, picture)

  second = visit()
  expect becomes_true(5s, () => first.texts(role(:alert)) == [not_kept])
  empty(first)
  wait(5s)
  expect is_left_alone(second, picture) and first.texts(role(:alert)) == [not_kept]
}

// ## Full storage

test "with its storage full, the world plays on and can be saved, and the last good copy stays" {
  set_time_limit(20m)
  tab = visit()
  paused = outrun_the_storage(tab)
  file = save(tab)
  reload(tab)
  expect shown(tab) == paused
  open_file(tab, file.body)
  expect year(tab) > 300
}

test "once storage is freed the notice goes, and the later world is kept, even if it's paused" {
  set_time_limit(20m)
  tab = visit()
  _ = outrun_the_storage(tab)
  toggle(tab, "Pause")
  wait(3s)
  later = shown(tab)
  tab.set_storage_full(false)
  expect becomes_true(10s, () => not tab.is_visible(not_kept))
  reload(tab)
  expect shown(tab) == later
}

// ## Several tabs

test "only the tab that was opened last does the keeping, until an older one is reloaded" {
  set_time_limit(20m)
  first = visit()
  toggle(first, "Pause")
  paused = shown(first)
  first.hide()
  second = visit()
  expect shown(second) == paused and is_on(second, "Pause")

  first.show()
  expect becomes_true(5s, () => first.is_visible(not_kept))
  expect not second.is_visible(not_kept)
  before = kept(second)
  empty(first)
  wait(5s)
  open_file(first, file_of(built(1, 0), Input {}))
  reload(second)
  expect shown(second) == paused

  // It doesn't take over when the newer tab goes, or storage is cleared.
  second.close()
  first.store(:local, "newest-tab", none)
  toggle(first, "Pause")
  wait(5s)
  is_untouched = kept(first) == before
  expect is_untouched and first.is_visible(not_kept)

  reload(first)
  empty(first)
  wait(1s)
  reload(first)
  expect erupted(first) == 0 and not first.is_visible(not_kept)
}

test "of tabs that all run at once, the newest is kept, even if it opened with no room to say so" {
  set_time_limit(20m)
  first = visit()
  second = visit()
  empty(second)
  wait(300ms)
  second.set_storage_full(true)
  third = visit()
  third.set_storage_full(true)
  before = kept(third)

  // Whatever the others do from now on, it mustn't be kept.
  second.press_in(css("#sea"), "space")
  wait(300ms)
  for tab in [first, second, third] { tab.set_storage_full(false) }
  toggle(second, "Pause")
  wait(5s)
  is_untouched = kept(third) == before
  expect is_untouched and first.is_visible(not_kept) and second.is_visible(not_kept)

  press(third, held: 1s)
  toggle(third, "Pause")
  wait(100ms)
  newest = shown(third)
  reload(first)
  expect shown(first) == newest
}
