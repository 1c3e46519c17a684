// Saving a world to a file, and opening one.
import test_tabs { css, wait }
import ../island_file { built, file_of, spoiled_files }
import ../known { green_island_erupted }
import ../vent { Input }
import ./support/shown { erupted, is_on, kept, shown, switches_on, year }
import ./support/steps {
  build, charted, choose, is_erupting, open_file, picture, reload, run_to, save, toggle, visit,
}

with test_tabs

const refusal = "That file isn't an island that this page can open."

test "a file carries an island to another browser, and replaces the one there only after a yes" {
  set_time_limit(20m)
  home = visit()
  build(home, 20s)
  toggle(home, "Hurry the years")
  run_to(home, 235)
  toggle(home, "Hurry the years")
  run_to(home, 250)
  toggle(home, "Pause")
  file = save(home)
  saved = shown(home)
  expect file.name == "island-year-{saved.year}.island" and 250 <= saved.year <= 253
  home.close()

  // This island has as many centuries, so its chart could be mistaken for the file's.
  away = visit(browser: "away")
  open_file(away, file_of(built(8, 210), Input {}))
  toggle(away, "Hurry the years")
  other = shown(away)
  away.click("Open the chart")
  choose(away, file.name, file.body)
  expect away.is_visible("Open this island?")
  expect away.has_text(
    css("dialog.confirm"),
    "year {saved.year}. The present island and its chart will be lost.",
  )
  away.click("Cancel")
  wait(300ms)
  expect shown(away) == other and away.is_visible("Save to a file")

  away.type(css("input[type=file]"), file.name)
  wait(100ms)
  away.click("Open it")
  wait(300ms)
  expect not away.is_visible("Save to a file")
  expect is_on(away, "Pause") and not is_on(away, "Hurry the years")
  expect shown(away) == saved and erupted(away) == green_island_erupted
  expect charted(away) == ["12.4 hectares", "9.9 hectares"]
  is_same = save(away).body == file.body
  expect is_same

  reload(away)
  expect shown(away) == saved
  toggle(away, "Pause")
  toggle(away, "Hurry the years")
  run_to(away, 400)
  expect charted(away)[2..] == ["8.0 hectares", "6.5 hectares"]
}

test "a bad file is refused with no question asked, and changes nothing" {
  set_time_limit(20m)
  tab = visit()
  toggle(tab, "Pause")
  wait(300ms)
  (before, copy_before) = (shown(tab), kept(tab))
  for k, bad in [List<u8>(), picture] + spoiled_files(built(20, 250)) {
    tab.click("Open the chart")
    expect not tab.is_visible(refusal)
    choose(tab, "bad-{k}.island", bad)
    expect tab.is_visible(refusal) and not tab.is_visible("Open this island?")
    tab.click("Close")
    is_untouched = kept(tab) == copy_before
    expect shown(tab) == before and is_untouched and copy_before is not none
  }
}

test "saving doesn't pause a first visit, and its file opens paused and erupting by itself" {
  set_time_limit(10m)
  tab = visit(window: (900, 600))
  run_to(tab, 5)
  file = save(tab)
  expect file.name == "island-year-5.island"
  expect is_erupting(tab) and switches_on(tab) == ["Erupt by itself"]

  open_file(tab, file.body)
  expect year(tab) == 5 and switches_on(tab) == ["Erupt by itself", "Pause"]
}
