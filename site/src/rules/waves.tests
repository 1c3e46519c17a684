// Adds a layer of lava to each cell within `radius` of the middle, as ash or as rock.
fn pile(edit terrain: Terrain, radius: Int, thickness: Amount, is_rock: Bool) {
  for south in -radius..=radius {
    for east in -radius..=radius {
      cell = grid.shifted(grid.middle, east, south)
      terrain.erupt(cell, thickness)
      if is_rock { terrain.cool(cell, thickness * column.fresh_heat) } else { terrain.quench(cell) }
    }
  }
}

fn after_years(take terrain: Terrain, years: Size) -> Terrain {
  for year in 0..years { _ = erode(edit terrain, year) }
  terrain
}

test "the sea soon takes an island of ash, but not one of the same size that's capped with rock" {
  var loose = Terrain(_ => -3 * meter), capped = Terrain(_ => -3 * meter)
  pile(edit loose, 4, 6 * meter, false)
  pile(edit capped, 4, 3 * meter, false)
  pile(edit capped, 4, 3 * meter, true)
  expect loose.tally().land == 81 and capped.tally().land == 81
  expect after_years(loose, 50).tally().land == 0

  // In that time, the rock loses no more than its outermost ring of cells.
  expect after_years(capped, 50).tally().land >= 7 * 7
  expect after_years(capped, 300).tally().land == 0
}

test "ash below the reach of the waves stays where it fell" {
  var terrain = Terrain(_ => -10 * meter)
  pile(edit terrain, 2, 3 * meter, false)
  expect after_years(terrain, 5) == terrain
  pile(edit terrain, 2, meter, false)
  expect after_years(terrain, 5) != terrain
}

fn lagoon(has_gap: Bool) -> Terrain {
  var terrain = Terrain(cell => {
    out = max((grid.x_of(cell) - width / 2).abs(), (grid.y_of(cell) - grid.height / 2).abs())
    if out == 6 and not (has_gap and cell == grid.middle - 6) { meter } else { -2 * meter }
  })

  pile(edit terrain, 2, 3 * meter, false)
  terrain
}

test "ash in a lake is safe until the sea breaks in" {
  expect after_years(lagoon(false), 20) == lagoon(false)
  expect after_years(lagoon(true), 20).columns[grid.middle].is_underwater()
}

test "the sea takes ash from all round a lagoon, whichever side it breaks in on" {
  gap = grid.middle + each(-8, 8, -8 * width, 8 * width)
  var terrain = Terrain(cell => {
    out = max((grid.x_of(cell) - width / 2).abs(), (grid.y_of(cell) - grid.height / 2).abs())
    if out == 8 and cell != gap { meter } else { -2 * meter }
  })

  for (east, south) in [(-5, -5), (5, -5), (-5, 5), (5, 5)] {
    terrain.erupt(grid.shifted(grid.middle, east, south), 3 * meter)
    terrain.quench(grid.shifted(grid.middle, east, south))
  }

  // Only the lagoon's wall is left, which is seabed.
  expect after_years(terrain, 50).tally().land == 63
}
