// The outline of the land, as a surveyor would find it by walking along each shore.
import ./grid { Cell, width }
import ./terrain { Terrain }

pub const points_per_cell = 10

// A place on the map, in tenths of a cell.
pub data Point { x: Int, y: Int }

// Each island and each lake has a closed shore. `land` counts the dry cells.
pub data Coast { key year: Int, land: Int, shores: List<List<Point>> }

// North, east, south and west, as what to add to a cell's number.
const sides: [Int; _] = [-width, 1, width, -1]
const north = 0

pub fn chart(terrain: Terrain, year: Int) -> Coast {
  claim result.year == year

  // Every shore faces north somewhere, so those are the only places that a walk need start from.
  var shores = List<List<Point>>(), walked = Set<Cell>()
  for cell in 0..grid.cell_count {
    if is_land(terrain, cell) and not is_land(terrain, cell - width) and not walked.has(cell) {
      shores.push(walk(terrain, cell, edit walked))
    }
  }

  Coast { year, land: terrain.tally().land, shores }
}

// Walks with the water on the left until it's back on the north side of `start`.
fn walk(terrain: Terrain, start: Cell, edit walked: Set<Cell>) -> List<Point> {
  var shore = List<Point>(), cell = start, wet_side = north
  while shore.is_empty() or cell != start or wet_side != north {
    if wet_side == north { _ = walked.add(cell) }
    (seaward, forward) = (sides[wet_side], sides[(wet_side + 1) % 4])
    shore.push(waterline(terrain, cell, cell + seaward))
    if not is_land(terrain, cell + forward) {
      wet_side = (wet_side + 1) % 4
    } else if not is_land(terrain, cell + forward + seaward) {
      cell += forward
    } else {
      cell += forward + seaward
      wet_side = (wet_side + 3) % 4
    }
  }

  shore
}

fn is_land(terrain: Terrain, cell: Cell) -> Bool {
  not terrain.columns[cell].is_underwater() and not grid.is_on_rim(cell)
}

// Where the ground passes sea level, between the centers of two cells.
fn waterline(terrain: Terrain, dry: Cell, wet: Cell) -> Point {
  (height, depth) = (terrain.columns[dry].top(), max(-terrain.columns[wet].top(), 1))
  out = points_per_cell * height / (height + depth)
  Point {
    x: grid.x_of(dry) * (points_per_cell - out) + grid.x_of(wet) * out + points_per_cell / 2,
    y: grid.y_of(dry) * (points_per_cell - out) + grid.y_of(wet) * out + points_per_cell / 2,
  }
}
