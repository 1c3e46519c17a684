import shading { vec2 }
import tasks
import ./island_file { areas, built }
import ./known { green_island_coasts, restless_coasts }
import ./rules/island
import ./vent { Tap }

const tap = Input { gesture: :tapping(Tap { at: vec2(80, 60) }) }

// A press that's let go at once, and ticks of the world after it.
fn tap_and_wait(edit undo: Undo, edit world: World, before: Input, ticks: Int) {
  undo.note_press(before, Clock.monotonic())
  undo.note_nothing_held(Clock.monotonic())
  for k in 0..ticks {
    undo.note_world(world)
    world.tick(if k == 0 { tap } else { Input {} })
  }
}

fn going_back(edit undo: Undo) -> World {
  snapshot = undo.take_back() else panic("there's nothing to take back")
  World.of(snapshot.island, snapshot.vent)
}

test "an island that a tap buried gets its plants back, and goes on to the coasts it would have had" {
  set_time_limit(2m)
  green = built(20, 250)
  var world = copy green, undo = Undo()
  tap_and_wait(edit undo, edit world, Input {}, 600)
  has_lost_plants =
    world.island.ages.count(age => age > 100) < green.island.ages.count(age => age > 100)
  expect has_lost_plants and world.island.year > 300 and undo.year() == 250

  world = going_back(edit undo)
  is_same = world.island == green.island and world.vent == green.vent
  expect is_same and undo.year() is none and undo.take_back() is none
  while world.island.year < 400 { world.tick(Input {}) }
  expect areas(world) == green_island_coasts
}

test "a volcano whose own eruption was cut short by a tap goes on with it" {
  set_time_limit(2m)
  restless = Input { is_restless: true }
  var world = World(), undo = Undo()
  while world.island.year < 12 { world.tick(restless) }
  tap_and_wait(edit undo, edit world, restless, 120)
  snapshot = undo.take_back() else panic("there's nothing to take back")
  expect snapshot.input == restless

  world = World.of(snapshot.island, snapshot.vent)
  while world.island.year < 300 { world.tick(restless) }
  expect areas(world) == restless_coasts[..3]
}

test "a second with nothing held ends an eruption, and no less does" {
  var world = World(), undo = Undo()
  gap = each(0ms, 999ms, 1s, 1001ms, 24h)
  tap_and_wait(edit undo, edit world, Input {}, 20)
  _ = tasks.sleep(gap)
  undo.note_nothing_held(Clock.monotonic())
  tap_and_wait(edit undo, edit world, Input {}, 20)
  expect going_back(edit undo).island.terrain.erupted
    == (if gap < 1s { 0 } else { 15 * island.lava_per_tick })
}

test "a press just after an eruption was taken back begins another" {
  var world = World(), undo = Undo()
  tap_and_wait(edit undo, edit world, Input {}, 1)
  world = going_back(edit undo)
  tap_and_wait(edit undo, edit world, Input {}, 1)
  expect undo.year() == 0
}

test "a second press is part of the eruption, however long the first has been held" {
  var world = World(), undo = Undo()
  undo.note_press(Input {}, Clock.monotonic())
  undo.note_world(world)
  world.tick(tap)
  _ = tasks.sleep(1m)
  tap_and_wait(edit undo, edit world, Input { gesture: :holding(none) }, 1)
  expect going_back(edit undo).island.terrain.erupted == 0
}
