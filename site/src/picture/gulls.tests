import ../rules/island { ticks_per_second }

fn gulls_near_after(edit flock: Flock, edit land: Island, seconds: Int, vent: Cell?) -> Int {
  for _ in 0..seconds * ticks_per_second {
    land.tick(vent)
    flock.tick(land, vent is not none, 1.0 / ticks_per_second)
  }

  flock.gulls.count(gull => (gull.at - map_size / 2).length() < 50)
}

test "gulls come to a quiet island, and leave when it erupts again" {
  var flock = Flock(), land = Island()
  expect gulls_near_after(edit flock, edit land, 15, grid.middle) == 0
  expect gulls_near_after(edit flock, edit land, 25, none) == flock_size
  expect gulls_near_after(edit flock, edit land, 12, grid.middle) == 0
}
