test "the tally follows lava as it sets on land and shatters in the sea" {
  (shore, sea) = (grid.middle, grid.middle + 1)
  var terrain = Terrain(cell => if cell == shore { 0 } else { -5000 })
  terrain.erupt(shore, 1000)
  terrain.move_lava(shore, sea, 300)
  terrain.quench(sea)
  terrain.cool(shore, 20_000)
  expect terrain.tally() == Tally { lava: 680, rock: 20, ash: 300, land: 1 }
}

test "asking to move more than there is moves only what's there" {
  var terrain = Terrain(_ => -5000)
  terrain.erupt(0, 10)
  terrain.move_lava(0, 1, 999)
  terrain.quench(1)
  terrain.move_ash(1, 2, 999)
  expect terrain.columns[..3].map(here => here.material()) == [0, 0, 10]
}
