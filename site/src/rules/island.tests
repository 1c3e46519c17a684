pub fn run(edit island: Island, seconds: Int, vent: Cell?) {
  for _ in 0..seconds * ticks_per_second { island.tick(vent) }
}

test "the sea starts empty, and stays so until a vent is fed" {
  var island = Island()
  run(edit island, 3, none)
  expect island.terrain == Island().terrain and island.terrain.tally().land == 0
}

test "a short eruption leaves an island of ash, which is gone within a century" {
  var island = Island()
  run(edit island, 2, grid.middle)
  built = island.terrain.tally()
  expect built.land > 100 and built.ash > island.terrain.erupted * 9 / 10
  while island.year < 100 { island.tick(none) }
  expect island.terrain.tally().land == 0
}

test "a long eruption leaves an island of rock, which dwindles for centuries and then vanishes" {
  set_time_limit(120s)
  var island = Island()
  run(edit island, 20, grid.middle)
  var areas: List<Int> = [island.terrain.tally().land]
  for century in 1..=16 {
    while island.year < century * 100 { island.tick(none) }
    areas.push(island.terrain.tally().land)
  }

  expect island.coasts.map(charted => charted.land) == areas[1..]
  expect areas[0] > areas[1] > areas[2] > areas[3] > areas[0] / 10
  expect areas[16] == 0 and island.terrain.erupted == 20 * 60 * 4 * 9 * vent_flow
}

// An island of rock in its 150th year, by when it's green, and the waves have cut into it.
fn green_island() -> Island {
  var island = Island()
  run(edit island, 14, grid.middle)
  while island.year < 150 { island.tick(none) }
  island
}

test "new lava clears the plants that it reaches, however thin it is, and spares the rest" {
  set_time_limit(120s)
  green = green_island()
  expect green.ages[grid.middle] > 100

  var island = copy green
  for _ in 0..3 * ticks_per_second {
    island.tick(grid.middle)
    expect island.flows.molten.all(cell => island.ages[cell] == 0)
  }

  years = island.year - green.year
  var cleared = 0, spared = 0
  for cell, was in green.terrain.columns {
    now = island.terrain.columns[cell]
    if green.ages[cell] < 100 { continue }
    if now.lava > 0 or now.all_rock() > was.all_rock() {
      expect island.ages[cell] <= years
      cleared += 1
    } else if now == was {
      expect island.ages[cell] == green.ages[cell] + years
      spared += 1
    }
  }

  expect years == 3 and cleared > 50 and spared > 50
}

test "a vent can be fed in any corner of the map" {
  var island = Island()
  run(edit island, 1, each(0, grid.width - 1, grid.cell_count - grid.width, grid.cell_count - 1))
  run(edit island, 2, none)
  expect island.terrain.tally().ash == island.terrain.erupted > 0
}
