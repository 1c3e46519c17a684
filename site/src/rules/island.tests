pub fn run(edit island: Island, seconds: Int, vent: Cell?) {
  for _ in 0..seconds * ticks_per_second { island.tick(vent) }
}

test "the sea starts empty, and stays so until a vent is fed" {
  var island = Island()
  run(edit island, 3, none)
  expect island.terrain == Island().terrain and island.terrain.tally().land == 0
}

test "a short eruption leaves an island of ash, which is gone within a century" {
  var island = Island()
  run(edit island, 2, grid.middle)
  built = island.terrain.tally()
  expect built.land > 100 and built.ash > island.terrain.erupted * 9 / 10
  while island.year < 100 { island.tick(none) }
  expect island.terrain.tally().land == 0
}

test "a long eruption leaves an island of rock, which dwindles for centuries and then vanishes" {
  set_time_limit(120s)
  var island = Island()
  run(edit island, 20, grid.middle)
  var areas: List<Int> = [island.terrain.tally().land]
  for century in 1..=16 {
    while island.year < century * 100 { island.tick(none) }
    areas.push(island.terrain.tally().land)
  }

  expect island.coasts.map(charted => charted.land) == areas[1..]
  expect areas[0] > areas[1] > areas[2] > areas[3] > areas[0] / 10
  expect areas[16] == 0 and island.terrain.erupted == 20 * 60 * 4 * 9 * vent_flow
}

// An island of rock in its 150th year, by when it's green, and the waves have cut into it.
fn green_island() -> Island {
  var island = Island()
  run(edit island, 14, grid.middle)
  while island.year < 150 { island.tick(none) }
  island
}

test "new lava clears the plants that it reaches, however thin it is, and spares the rest" {
  set_time_limit(120s)
  green = green_island()
  expect green.ages[grid.middle] > 100

  var island = copy green
  for _ in 0..3 * ticks_per_second {
    island.tick(grid.middle)
    expect island.flows.molten.all(cell => island.ages[cell] == 0)
  }

  years = island.year - green.year
  var cleared = 0, spared = 0
  for cell, was in green.terrain.columns {
    now = island.terrain.columns[cell]
    if green.ages[cell] < 100 { continue }
    if now.lava > 0 or now.all_rock() > was.all_rock() {
      expect island.ages[cell] <= years
      cleared += 1
    } else if now == was {
      expect island.ages[cell] == green.ages[cell] + years
      spared += 1
    }
  }

  expect years == 3 and cleared > 50 and spared > 50
}

test "a year takes about a second in an eruption, and a quiet century about 14" {
  var island = Island()
  run(edit island, 5, grid.middle)
  expect island.year == 4

  // It gathers pace over five seconds, and then a second is 7.4 years.
  run(edit island, 2, none)
  expect island.year == 9
  run(edit island, 4, none)
  start = island.year
  run(edit island, 14, none)
  expect 103 <= island.year - start <= 104
}

test "a drowned vent throws ash to every side, and steams only while it's fed" {
  var island = Island()
  run(edit island, 1, grid.middle)
  for (east, south) in [(8, 0), (-8, 0), (0, 8), (0, -8)] {
    expect island.terrain.columns[grid.shifted(grid.middle, east, south)].loose_ash > 0
  }

  expect island.splashes.sum(splash => splash.ash) == lava_per_tick
  island.tick(none)
  expect island.splashes.is_empty()
}

test "every heap of ash slumps as time passes" {
  var terrain = Terrain(_ => -100 * column.meter)
  heaps = List.filled_by(ash.slump_turns, k => grid.shifted(grid.middle, k * 10, 0))
  for cell in heaps {
    terrain.erupt(cell, 10 * column.meter)
    terrain.quench(cell)
  }

  var island = Island { ..Island(), terrain }
  run(edit island, 1, none)
  expect heaps.all(cell => island.terrain.columns[cell].loose_ash < 2 * column.meter)
}

test "a vent can be fed in any corner of the map" {
  var island = Island()
  run(edit island, 1, each(0, grid.width - 1, grid.cell_count - grid.width, grid.cell_count - 1))
  run(edit island, 2, none)
  expect island.terrain.tally().ash == island.terrain.erupted > 0
}

// ## Whole histories, checked after each tick by plain code that shares none of the rules' helpers

fn height(here: Column) -> Int {
  here.seabed + here.buried_ash + here.rock + here.lava + here.roof + here.loose_ash
}

fn beside(cell: Int) -> List<Int> {
  (x, y) = (cell % width, cell / width)
  [(x - 1, y), (x + 1, y), (x, y - 1), (x, y + 1)]
    .filter(((east, south)) => 0 <= east < width and 0 <= south < grid.height)
    .map(((east, south)) => south * width + east)
}

// Floods the map from its corner, and marks each cell that the water fills or touches.
fn reached_by_the_sea(columns: [Column]) -> List<Bool> {
  var reached = List.filled(columns.size, false), flooding: List<Int> = [0]
  while flooding.pop() is some(cell) {
    if reached[cell] { continue }
    reached[cell] = true
    if height(columns[cell]) < 0 { flooding += beside(cell) }
  }

  reached
}

fn expect_fair_waves(before: [Column], after: [Column]) {
  reached = reached_by_the_sea(before)
  for cell, was in before {
    now = after[cell]
    if now.rock < was.rock or now.loose_ash < was.loose_ash or now.buried_ash < was.buried_ash {
      expect reached[cell] and height(was) > -7 * column.meter
    }
  }
}

fn expect_true_coast(columns: [Column], charted: Coast) {
  var land = 0, sides = 0
  for cell, here in columns {
    if height(here) < 0 { continue }
    land += 1
    sides += beside(cell).count(other => height(columns[other]) < 0)
  }

  expect charted.land == land and charted.shores.sum(shore => shore.size) == sides
  expect charted.is_plausible()
}

fn checked_tick(edit island: Island, vent: Cell?) {
  before = copy island
  island.tick(vent)

  years = island.year - before.year
  var added = 0, heat_added = 0, molten = 0
  for cell, now in island.terrain.columns {
    was = before.terrain.columns[cell]
    added += height(now) - height(was)
    heat_added += now.heat - was.heat
    if now.lava > 0 { molten += 1 }
    if years == 0 { expect now.rock >= was.rock }
    if now.lava > 0 { expect island.ages[cell] == 0 }
    if now.rock + now.roof > was.rock + was.roof { expect island.ages[cell] <= years }
  }

  expect added == (if vent is none { 0 } else { 1_188_000 })
  expect molten == island.flows.molten.size
  if molten > 0 { expect heat_added < added * 100 }
  if years > 0 {
    expect_fair_waves(as_settled(before, vent).terrain.columns, island.terrain.columns)
  }

  if island.year / 100 > before.year / 100 {
    expect_true_coast(island.terrain.columns, island.coasts[island.year / 100 - 1])
  }
}

test "a worn island can be rebuilt by a vent that's dragged over its cliffs, and wears away again" {
  set_time_limit(5m)
  var island = green_island()
  worn = island.terrain.tally()
  for ticks in 0..8 * ticks_per_second {
    checked_tick(edit island, grid.shifted(grid.middle, ticks / 15, 0))
  }

  rebuilt = island.terrain.tally()
  expect rebuilt.land > worn.land and rebuilt.rock > worn.rock and rebuilt.ash > worn.ash

  while island.year < 300 { checked_tick(edit island, none) }
  expect island.terrain.tally().lava == 0 and island.coasts[2].land < island.coasts[1].land
}

// A low green ring around a lake, late in its first century. It's small enough that a few ticks'
// lava meets the land, the lake and the sea.
fn old_atoll() -> Island {
  terrain = Terrain(cell => {
    out = max((grid.x_of(cell) - width / 2).abs(), (grid.y_of(cell) - grid.height / 2).abs())
    if 3 <= out <= 7 { 20 * centimeter } else { -(30 + out * 10) * centimeter }
  })

  ages = terrain.columns.map(here => if here.is_underwater() { Size(0) } else { 90 })
  Island { swell: swell.over(terrain), terrain, ages, year: 97 }
}

type Offset = Int where -10 <= it <= 10
type Heading = Int where -1 <= it <= 1
type Ticks = Int where 1 <= it <= 30

type Event =
  | feed(east: Offset, south: Offset, ticks: Ticks)
  | drag(east: Heading, south: Heading, ticks: Ticks)
  | feed_far_off(cell: Cell, ticks: Ticks)
  | rest(ticks: Ticks, is_hurried: Bool)

type History = List<Event> where it.size <= 10

test "the rules hold through any series of vents" (history: History) {
  set_time_limit(5m)
  var island = old_atoll(), vent: Cell = grid.middle
  for event in history {
    match event {
      :feed(east, south, ticks) => {
        vent = grid.shifted(grid.middle, east, south)
        for _ in 0..ticks { checked_tick(edit island, vent) }
      }
      :drag(east, south, ticks) => for _ in 0..ticks {
        vent = grid.shifted(vent, east, south)
        checked_tick(edit island, vent)
      }
      :feed_far_off(cell, ticks) => {
        vent = cell
        for _ in 0..ticks { checked_tick(edit island, vent) }
      }
      :rest(ticks, is_hurried) => for _ in 0..ticks * (if is_hurried { hurried_speed } else { 1 }) {
        checked_tick(edit island, none)
      }
    }
  }

  // Whatever came before, the century is charted, and the lava all hardens within 20 seconds.
  while island.year < 100 { checked_tick(edit island, none) }
  for _ in 0..20 * ticks_per_second {
    if island.flows.molten.is_empty() { break }
    island.tick(none)
  }

  expect island.terrain.tally().lava == 0
}

// ## Saving

// Lava is running over its plants and into the sea, and it has one coast.
fn busy_island() -> Island {
  var island = green_island()
  run(edit island, 3, grid.shifted(grid.middle, 8, 0))
  island
}

test "a restored island goes on just as the one that was saved" {
  set_time_limit(2m)
  var island = busy_island(), restored = copy island
  for ticks in 0..900 {
    if ticks % 97 == 0 {
      restored = Island.restore(restored.saved(), restored.coasts) else panic("it was refused")
    }

    vent: Cell? = if ticks < 120 { grid.middle } else { none }
    island.tick(vent)
    restored.tick(vent)
  }

  is_same = restored == island
  expect is_same and island.coasts.size == 2
}

type Forgery =
  | extra_rock
  | missing_ash
  | part_of_a_tick
  | too_hot
  | too_cold
  | warm_rock
  | roof_over_nothing
  | overflowing_layers
  | nearly_the_most_material
  | missing_column
  | unlisted_lava
  | lava_listed_twice
  | rock_listed_as_lava
  | lava_on_the_rim
  | plants_on_lava
  | plants_before_time
  | missing_age
  | long_year
  | missing_century
  | extra_century
  | misdated_century
  | negative_area
  | shore_without_land
  | empty_shore
  | broken_shore
  | shore_off_the_map

// Each breaks one rule, and keeps the others.
fn forge(edit saved: SavedIsland, edit coasts: List<Coast>, forgery: Forgery) {
  hot = saved.molten[0]
  cold = saved.layers.find_where(here => here.lava == 0 and here.loose_ash > centimeter)
    else panic("there's no ash")
  match forgery {
    :extra_rock => saved.layers[cold].rock += centimeter
    :missing_ash => saved.layers[cold].loose_ash -= 1
    :part_of_a_tick => {
      saved.layers[cold].rock += centimeter
      saved.erupted += centimeter
    }
    :too_hot => saved.layers[hot].heat = saved.layers[hot].lava * 100 + 1
    :too_cold => saved.layers[hot].heat = saved.layers[hot].lava * 20 - 1
    :warm_rock => saved.layers[cold].heat = 1
    :roof_over_nothing => saved.layers[cold].roof = replace(edit saved.layers[cold].loose_ash, 0)
    :overflowing_layers => saved.layers[hot].lava = Int.max_value()
    :nearly_the_most_material => {
      added = (most_material - saved.erupted) / lava_per_tick * lava_per_tick - lava_per_tick
      saved.layers[cold].rock += added
      saved.erupted += added
    }
    :missing_column => saved.layers.truncate(grid.cell_count - 1)
    :unlisted_lava => saved.molten.remove(0)
    :lava_listed_twice => saved.molten.push(hot)
    :rock_listed_as_lava => saved.molten.push(cold)
    :lava_on_the_rim => {
      saved.layers.swap(0, hot)
      saved.molten[0] = 0
    }
    :plants_on_lava => saved.ages[hot] = 1
    :plants_before_time => saved.ages[cold] = saved.year + 1
    :missing_age => saved.ages.truncate(grid.cell_count - 1)
    :long_year => saved.days = 365
    :missing_century => coasts.clear()
    :extra_century => coasts.push(Coast { year: 200, land: 0, shores: [] })
    :misdated_century => coasts[0].year = 200
    :negative_area => coasts[0] = Coast { year: 100, land: -1, shores: [] }
    :shore_without_land => coasts[0].land = 0
    :empty_shore => coasts[0].shores.push([])
    :broken_shore => coasts[0].shores[0][1].x += 30
    :shore_off_the_map => for edit point in coasts[0].shores[0] { point.y += 1200 }
  }
}

test "a saved island that breaks any one rule is refused" {
  set_time_limit(2m)
  island = busy_island()
  expect Island.restore(island.saved(), island.coasts) is not none
  accepted = Forgery.all.filter(forgery => {
    var saved = island.saved(), coasts = copy island.coasts
    forge(edit saved, edit coasts, forgery)
    Island.restore(saved, coasts) is not none
  })

  expect accepted == []
}
