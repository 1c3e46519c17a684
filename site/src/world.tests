import ./rules/island { ticks_per_second }

const feeding = Input { pointer: map_size / 2, is_pressed: true }

// A sixtieth of a second, as the page plays it.
fn play(edit world: World, input: Input, is_hurried: Bool) {
  world.tick(Input { ..input, is_hurried })
}

// Feeds the middle, and lets go. Returns the year in which the last lava set, and the areas of the
// first four coasts. `is_hurried` is asked about each tick since letting go.
fn history(seconds: Int, is_hurried: fn(Int) -> Bool) -> (Int, List<Int>) {
  var world = World(), ticks = 0, set_in = 0
  for _ in 0..seconds * ticks_per_second { play(edit world, feeding, false) }
  while world.island.year < 400 {
    play(edit world, Input {}, is_hurried(ticks))
    ticks += 1
    if set_in == 0 and world.island.terrain.tally().lava == 0 { set_in = world.island.year }
  }

  (set_in, world.island.coasts.map(charted => charted.land))
}

test "an island has the same history whether or not the years are hurried" {
  set_time_limit(2m)
  is_hurried = each(false, true)
  expect history(8, _ => is_hurried) == (81, [322, 93, 19, 1])
}

test "turning hurrying on and off every second doesn't change an island's history" {
  set_time_limit(2m)
  expect history(20, ticks => ticks / ticks_per_second % 2 == 0) == (117, [1243, 991, 801, 645])
}

test "a volcano that's left to itself has the same ten coasts, hurried or not" {
  set_time_limit(5m)
  var hurried = World(), unhurried = World()
  while hurried.island.year < 1000 { play(edit hurried, Input { is_restless: true }, true) }
  while unhurried.island.year < 1000 { play(edit unhurried, Input { is_restless: true }, false) }
  expect hurried.island.coasts.map(charted => charted.land)
    == [1413, 1162, 962, 1508, 2167, 1856, 1646, 1457, 1304, 1170]
  expect hurried.island.coasts == unhurried.island.coasts
}
