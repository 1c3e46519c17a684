fn with_land(places: [(Int, Int)]) -> Terrain {
  Terrain(cell => if places.has((grid.x_of(cell), grid.y_of(cell))) { 300 } else { -700 })
}

test "an empty sea has no shore" {
  expect chart(with_land([]), 100) == Coast { year: 100, land: 0, shores: [] }
}

test "a shore runs where the ground passes sea level" {
  shores = chart(with_land([(10, 20)]), 0).shores
  expect shores.size == 1
  expect shores[0].map(point => (point.x, point.y))
    == [(105, 202), (108, 205), (105, 208), (102, 205)]
}

test "a lake and a second island each have a shore of their own" {
  terrain = with_land([(1, 1), (2, 1), (3, 1), (1, 2), (3, 2), (1, 3), (2, 3), (3, 3), (9, 9)])
  expect chart(terrain, 0).shores.map(shore => Int(shore.size)) == [12, 4, 4]
}

type Near = Int where 1 <= it <= 5

test "each side between land and water is walked once" (picks: List<(Near, Near)>) {
  places = picks.map(((x, y)) => (Int(x), Int(y)))
  var expected = List<(Int, Int)>()
  for (x, y) in Set.of(places) {
    for (east, south) in [(0, 1), (1, 0), (0, -1), (-1, 0)] {
      if not places.has((x + east, y + south)) {
        expected.push((x * 10 + 5 + east * 3, y * 10 + 5 + south * 3))
      }
    }
  }

  walked =
    chart(with_land(places), 0).shores.flat_map(shore => shore.map(point => (point.x, point.y)))
  expect walked.sorted() == expected.sorted()
}

table Ground | height: Int {
  deep       | -900_000
  shallow    | -1
  low        | 0
  high       | 900_000
}

type Corner = List<Ground> where it.size <= 25

test "every charted coast is plausible, so that no real island is refused" (corner: Corner) {
  (left, top) = each((1, 1), (width - 6, grid.height - 6))
  terrain = Terrain(cell => {
    (x, y) = (grid.x_of(cell) - left, grid.y_of(cell) - top)
    if 0 <= x < 5 and y >= 0 and corner.get(y * 5 + x) is some(ground) { ground.height } else { -9 }
  })

  expect chart(terrain, 100).is_plausible()
}
