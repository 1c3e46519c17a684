// A hillside that runs down to a shore 20 cells east of the middle.
fn hillside() -> Terrain {
  Terrain(cell => (grid.width / 2 + 20 - grid.x_of(cell)) * 25 * centimeter)
}

// Feeds the middle cell, and returns all the splashes.
fn pour(edit flows: Flows, edit terrain: Terrain, steps: Int) -> List<Splash> {
  var splashes = List<Splash>()
  for _ in 0..steps {
    flows.feed(edit terrain, grid.middle, meter)
    splashes += flows.step(edit terrain)
  }

  splashes
}

// Whether a walk across the hill, halfway to the shore, passes over a bank, a tube and a bank.
fn has_tube(terrain: Terrain) -> Bool {
  across = List.filled_by(41, k => terrain.columns[grid.shifted(grid.middle, 10, k - 20)])
  tube =
    across.find_where(here => here.warmth() > 700 and here.roof > 15 * centimeter) else return false
  floor = across[tube].head() - across[tube].lava
  banks = across.map(here => here.lava == 0 and here.rock > 0 and here.top() > floor)
  banks[..tube].has(true) and banks[tube..].has(true)
}

// Tubes choke and new ones open elsewhere, so this looks more than once.
test "a flow reaches the sea through a hot tube between banks of its own rock" {
  var terrain = hillside(), flows = Flows(), sightings = 0
  for _ in 0..30 {
    splashes = pour(edit flows, edit terrain, 100)
    expect splashes.all(splash => terrain.columns[splash.cell].seabed < 0)
    if has_tube(terrain) and not splashes.is_empty() { sightings += 1 }
  }

  expect sightings >= 3
}

test "lava that's no longer fed all hardens, and the list of molten cells follows it" {
  var terrain = hillside(), flows = Flows()
  _ = pour(edit flows, edit terrain, 300)
  molten = List.filled_by(grid.cell_count, k => k).filter(cell => terrain.columns[cell].lava > 0)
  expect molten.size > 50
    and flows.molten.sorted().map(cell => Int(cell)) == molten.map(cell => Int(cell))

  for _ in 0..5000 { _ = flows.step(edit terrain) }
  expect flows.molten.is_empty() and terrain.tally().lava == 0
}

test "a step chills a sheet of lava most at its corners, and least in its middle" {
  var terrain = Terrain(_ => 0), flows = Flows()
  for k in 0..9 {
    flows.feed(edit terrain, grid.shifted(grid.middle, k % 3, k / 3), film)
  }

  _ = flows.step(edit terrain)

  // Each cell loses 35,000 to the sky, 400 to the ground, and 5,000 through each open side.
  sheet = List.filled_by(9, k => terrain.columns[grid.shifted(grid.middle, k % 3, k / 3)])
  expect sheet.map(here => film * column.fresh_heat - here.heat)
    == [60_400, 50_400, 60_400, 50_400, 35_400, 50_400, 60_400, 50_400, 60_400]
  expect sheet.map(here => Int(here.roof)) == [60, 50, 60, 50, 35, 50, 60, 50, 60]
}

fn pool(depth: Int, heat_lost: Int) -> Column {
  var here = Column(0)
  here.add_lava(column.Melt.fresh(depth))
  here.cool(heat_lost)
  here
}

fn outflow(from: Column) -> Amount { flow(from, Column(0), grid.steps[0], 100, false) }

test "a crusted edge holds lava back until it swells enough to break out" {
  expect outflow(pool(meter, 0)) > 0
  expect outflow(pool(meter, 30 * meter)) == 0
  expect outflow(pool(2 * meter, 30 * meter)) > 0
}

test "lava runs faster under a roof than the same lava does in the open" {
  (tube, downstream) = (pool(10 * meter, 200 * meter), pool(meter, 0))
  var bare = copy tube
  bare.break_roof()
  east = grid.steps[0]
  expect flow(tube, downstream, east, 100, false) > 3 * flow(bare, downstream, east, 100, false) > 0
}

test "lava at the corner of the map stays off the rim" {
  var terrain = Terrain(_ => 0), flows = Flows()
  for _ in 0..100 {
    flows.feed(edit terrain, grid.nearest(0, 0), meter)
    _ = flows.step(edit terrain)
  }

  expect flows.molten.size > 1 and not flows.molten.any(grid.is_on_rim)
}
