import shading { vec2 }
import ./known { green_island_coasts, restless_coasts, small_island_coasts }
import ./rules/column
import ./rules/island { ticks_per_second }
import ./vent { Tap }

const feeding = Input { gesture: :holding(map_size / 2) }

// A sixtieth of a second, as the page plays it.
fn play(edit world: World, input: Input, is_hurried: Bool) {
  world.tick(input)
  if is_hurried { world.hurry(input, () => true) }
}

// Feeds the middle, and lets go. Returns the last year in which lava was seen, and the areas of the
// first four coasts. `is_hurried` is asked about each tick since letting go.
fn history(seconds: Int, is_hurried: fn(Int) -> Bool) -> (Int, List<Int>) {
  var world = World(), ticks = 0, molten_until = 0
  for _ in 0..seconds * ticks_per_second { play(edit world, feeding, false) }
  while world.island.year < 400 {
    play(edit world, Input {}, is_hurried(ticks))
    ticks += 1
    if world.island.terrain.tally().lava > 0 { molten_until = world.island.year }
  }

  (molten_until, world.island.coasts.map(charted => charted.land))
}

test "an island has the same history whether or not the years are hurried" {
  set_time_limit(2m)
  is_hurried = each(false, true)
  expect history(8, _ => is_hurried) == (81, small_island_coasts)
}

test "turning hurrying on and off every second doesn't change an island's history" {
  set_time_limit(2m)
  expect history(20, ticks => ticks / ticks_per_second % 2 == 0) == (117, green_island_coasts)
}

test "a volcano that's left to itself has the same ten coasts, hurried or not" {
  set_time_limit(5m)
  var hurried = World(), unhurried = World()
  while hurried.island.year < 1000 { play(edit hurried, Input { is_restless: true }, true) }
  while unhurried.island.year < 1000 { play(edit unhurried, Input { is_restless: true }, false) }
  expect hurried.island.coasts.map(charted => charted.land) == restless_coasts
  expect hurried.island.coasts == unhurried.island.coasts
}

type Offset = Int where -12 <= it <= 12
type Ticks = Int where 1 <= it <= 20
type Doing = nothing | pressing(east: Offset, south: Offset) | letting_it_erupt

data Spell { doing: Doing, ticks: Ticks, is_hurried: Bool }

type Spells = List<Spell> where it.size <= 6

fn input_for(doing: Doing, is_first_tick: Bool) -> Input {
  match doing {
    :nothing => Input {}
    :letting_it_erupt => Input { is_restless: true }
    :pressing(east, south) => {
      at = map_size / 2 + vec2(F32(east), F32(south))
      Input { gesture: if is_first_tick { :tapping(Tap { at }) } else { :holding(at) } }
    }
  }
}

// Its vent is just dry, so there's lava that has yet to set.
fn young_world() -> World {
  var world = World()
  while world.island.terrain.tally().lava < 100 * column.meter { play(edit world, feeding, false) }
  world
}

test "whatever the viewer does, a hurried quiet tick is four plain ones, and any other is one" (
  spells: Spells,
) {
  set_time_limit(5m)
  var world = young_world(), plain = copy world
  for spell in spells {
    for ticks in 0..spell.ticks {
      (input, time_before) = (input_for(spell.doing, ticks == 0), world.time)
      play(edit world, input, spell.is_hurried)
      is_quiet = world.vent.erupting_cell() is none
      for _ in 0..(if spell.is_hurried and is_quiet { 4 } else { 1 }) { plain.tick(input) }
      is_same = world.island == plain.island and world.vent == plain.vent
      expect is_same

      // The water moves by this clock.
      expect world.time == time_before + tick_seconds
    }
  }
}

test "a slow machine hurries only while it has time, and skips nothing" {
  var world = young_world(), plain = copy world
  spare_ticks = each(0..=3)
  for _ in 0..30 {
    var asked = 0
    world.tick(Input {})
    world.hurry(Input {}, () => {
      asked += 1
      asked <= spare_ticks
    })
  }

  for _ in 0..30 * (1 + spare_ticks) { plain.tick(Input {}) }
  is_same = world.island == plain.island and world.vent == plain.vent
  expect is_same
}

// The ticks that the viewer waits for the vent to start or stop.
fn ticks_until(edit world: World, is_erupting: Bool, is_hurried: Bool) -> Int {
  var ticks = 0
  while (world.vent.erupting_cell() is not none) != is_erupting {
    play(edit world, Input { is_restless: true }, is_hurried)
    ticks += 1
  }

  ticks
}

test "hurrying quarters the rest between eruptions, and shows the whole of each" {
  set_time_limit(5m)
  var hurried = World(), plain = World()
  for _ in 0..2 {
    rest = ticks_until(edit plain, true, false)
    expect (ticks_until(edit hurried, true, true) - rest / 4).abs() <= 1
    expect ticks_until(edit hurried, false, true) == ticks_until(edit plain, false, false)
  }
}

test "pauses during an eruption and after it don't change an island's history" {
  var world = young_world(), plain = copy world
  for ticks in 0..120 {
    input = if ticks < 30 { feeding } else { Input {} }
    for _ in 0..ticks % 3 { world.idle(map_size / 2) }
    world.tick(input)
    plain.tick(input)
  }

  is_same = world.island == plain.island and world.vent == plain.vent
  expect is_same and world.time > plain.time
}
