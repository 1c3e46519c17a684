import ./column { meter }

// A square ring of land, 10 cells out from the middle, with or without a gap in its west side.
fn atoll(has_gap: Bool) -> Terrain {
  Terrain(cell => {
    out = max((grid.x_of(cell) - width / 2).abs(), (grid.y_of(cell) - grid.height / 2).abs())
    if out == 10 and not (has_gap and cell == grid.middle - 10) { meter } else { -2 * meter }
  })
}

test "the swell enters a lagoon only through a gap" {
  expect over(atoll(false))[grid.middle] == 0
  expect over(atoll(true))[grid.middle] > 0
}

test "the swell is full on the weather side of an island, and weaker in its lee" {
  swell = over(atoll(false))
  expect swell[grid.middle - 11] == full_strength
  expect 0 < swell[grid.middle + 11] < full_strength * 7 / 10
}
