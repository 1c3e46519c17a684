import ./column { meter }

fn shattered(ash: Amount) -> Terrain {
  var terrain = Terrain(_ => -2 * meter)
  terrain.erupt(grid.middle, ash)
  terrain.quench(grid.middle)
  terrain
}

test "blasts build a ring that's higher downwind" {
  var terrain = shattered(500 * meter)
  for seed in 0..500 {
    throw(edit terrain, Splash { cell: grid.middle, ash: meter }, :at_vent, u32(seed))
  }

  north = terrain.columns[..grid.middle - grid.width / 2].sum(here => here.loose_ash)
  south = terrain.columns[grid.middle + grid.width / 2..].sum(here => here.loose_ash)
  expect terrain.columns[grid.middle].loose_ash == 2 * meter

  // The wind sends about three throws north for every two that go south.
  expect north > south * 4 / 3 and south > 50 * meter
}

test "a tower of ash slumps into a cone, and stops" {
  var terrain = shattered(300 * meter)
  for turn in 0..1000 { slump(edit terrain, turn) }

  expect meter < terrain.columns[grid.middle].top() < 4 * meter
  expect terrain.columns[grid.middle + 4].loose_ash > 0
  expect terrain.columns[grid.middle + 15].loose_ash == 0
}
