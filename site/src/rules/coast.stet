// The outline of the land, as a surveyor would find it by walking along each shore.
import ./column { Column, top_of }
import ./grid { Cell, width }
import ./terrain { Terrain }

part coast_lemmas

pub const points_per_cell = 10

// A place on the map, in tenths of a cell.
pub data Point { x: Int, y: Int }

// Each island and each lake has a closed shore. `land` counts the dry cells.
pub data Coast { key year: Int, land: Int, shores: List<List<Point>> }

// North, east, south and west, as what to add to a cell's number.
const sides: [Int; _] = [-width, 1, width, -1]
const north = 0

// ## What a coast is

// One side of a cell. `facing` is an index into `sides`.
spec data Side { cell: Int, facing: Int } where 0 <= facing < 4

// Each shore goes once around some land or some lake, and none of the waterline is left out.
pub spec fn is_coast_of(columns: [Column], coast: Coast) -> Bool {
  opaque

  coast.land == columns.count(here => top_of(here) >= 0)
    and (every shore in coast.shores { is_outline(columns, shore) })
    and (every side: Side {
      if is_shore(columns, side) { is_drawn(columns, coast.shores, side) }
    })
}

spec fn is_dry(columns: [Column], cell: Int) -> Bool {
  0 <= cell < grid.cell_count
    and cell < columns.size
    and not grid.is_on_rim(cell)
    and top_of(columns[cell]) >= 0
}

spec fn is_shore(columns: [Column], side: Side) -> Bool {
  is_dry(columns, side.cell) and not is_dry(columns, side.cell + sides[side.facing])
}

spec fn is_drawn(columns: [Column], shores: [List<Point>], side: Side) -> Bool {
  any shore in shores {
    any point in shore { is_at_sea_level(columns, side, point) }
  }
}

spec fn is_outline(columns: [Column], shore: [Point]) -> Bool {
  any trail: Trail {
    follows(columns, shore, trail.sides) and is_closed(columns, trail.sides)
  }
}

spec data Trail { sides: List<Side> = [] }

// There's a point for each side of the trail, and each side leads on to the next.
spec fn follows(columns: [Column], shore: [Point], trail: [Side]) -> Bool {
  shore.size == trail.size
    and (every k, side in trail {
      is_shore(columns, side) and is_at_sea_level(columns, side, shore[k])
    })
    and (every k in 1..trail.size { trail[k] == next(columns, trail[k - 1]) })
}

spec fn is_closed(columns: [Column], trail: [Side]) -> Bool {
  trail.size > 0 and next(columns, trail[trail.size - 1]) == trail[0]
}

// The shore turns right at a headland, goes straight on, or turns left in a bay.
spec fn next(columns: [Column], side: Side) -> Side {
  right = (side.facing + 1) % 4
  ahead = side.cell + sides[right]
  if not is_dry(columns, ahead) { return Side { cell: side.cell, facing: right } }
  if not is_dry(columns, ahead + sides[side.facing]) { return Side { ..side, cell: ahead } }
  Side { cell: ahead + sides[side.facing], facing: (side.facing + 3) % 4 }
}

// The point is where a straight slope from the cell's center to its neighbor's meets the sea.
spec fn is_at_sea_level(columns: [Column], side: Side, point: Point) -> Bool {
  opaque

  dry = columns.get(side.cell) else return false
  wet = columns.get(side.cell + sides[side.facing]) else return false
  if top_of(dry) < 0 { return false }
  out = points_per_cell * top_of(dry) / (top_of(dry) + max(-top_of(wet), 1))
  east = if side.facing == 1 { out } else if side.facing == 3 { -out } else { 0 }
  south = if side.facing == 2 { out } else if side.facing == 0 { -out } else { 0 }
  point.x == side.cell % width * points_per_cell + points_per_cell / 2 + east
    and point.y == side.cell / width * points_per_cell + points_per_cell / 2 + south
}

// All that can be checked of a coast whose land has gone: each shore is a loop of short steps on
// the map, and there's no more shore than its cells have sides.
pub fn Coast.is_plausible(self) -> Bool {
  0 <= @land <= grid.cell_count
    and @shores.all(shore => is_loop(shore))
    and @shores.sum(shore => i128(shore.size)) <= 4 * @land
}

fn is_loop(shore: [Point]) -> Bool {
  if shore.size < 4 { return false }
  var previous = shore[shore.size - 1]
  for point in shore {
    if not (point.is_on_the_map() and previous.is_on_the_map()) { return false }
    if max((point.x - previous.x).abs(), (point.y - previous.y).abs()) > points_per_cell {
      return false
    }

    previous = point
  }

  true
}

fn Point.is_on_the_map(self) -> Bool {
  0 <= @x < width * points_per_cell and 0 <= @y < grid.height * points_per_cell
}

// ## Finding it

pub fn chart(terrain: Terrain, year: Int) -> Coast {
  claim result.year == year and is_coast_of(terrain.columns, result)
  claim never panics
  claim terminates

  // Every shore faces north somewhere, so those are the only places that a walk need start from.
  var shores = List<List<Point>>(), walked = Set<Cell>()
  spec var seen: List<Side> = []
  for cell in 0..grid.cell_count {
    // What's been seen is made of whole loops, and has every north shore so far.
    invariant leads_nowhere_else(terrain.columns, seen)
      and has_north_shores(terrain.columns, seen, cell)
    invariant every side in seen { is_drawn(terrain.columns, shores, side) }
    invariant every other: Cell {
      if walked.has(other) { seen.has(Side { cell: other, facing: north }) }
    }

    if is_land(terrain, cell) and not is_land(terrain, cell - width) and not walked.has(cell) {
      (shore, trail) = walk(terrain, cell, edit walked)
      spec seen = seen + trail.sides
      shores.push(shore)
    }
  }

  prove every side: Side {
    if is_shore(terrain.columns, side) { is_drawn(terrain.columns, shores, side) }
  } by {
    is_reached_from_the_north(terrain.columns, seen, side)
  }

  Coast { year, land: terrain.tally().land, shores }
}

// Walks with the water on the left until it's back on the north side of `start`.
fn walk(terrain: Terrain, start: Cell, edit walked: Set<Cell>) -> (List<Point>, ProofOnly<Trail>) {
  proved require is_shore(terrain.columns, Side { cell: start, facing: north })
  claim follows(terrain.columns, result.0, result.1.sides)
    and is_closed(terrain.columns, result.1.sides)
  claim result.1.sides[0] == Side { cell: start, facing: north }
  claim every other: Cell {
    if walked.has(other) {
      (old walked).has(other) or result.1.sides.has(Side { cell: other, facing: north })
    }
  }

  var shore = List<Point>(), cell = start, wet_side = north
  spec var trail: List<Side> = []
  while shore.is_empty() or cell != start or wet_side != north {
    decreases 4 * grid.cell_count - trail.size
    invariant if trail.is_empty() {
      cell == start and wet_side == north
    } else {
      trail[0] == Side { cell: start, facing: north }
        and Side { cell, facing: wet_side } == next(terrain.columns, trail[trail.size - 1])
    }

    spec side = Side { cell, facing: wet_side }
    proof side_is_new(terrain.columns, shore, trail, side)
    spec trail = trail + [side]
    if wet_side == north { _ = walked.add(cell) }
    (seaward, forward) = (sides[wet_side], sides[(wet_side + 1) % 4])
    shore.push(waterline(terrain, cell, wet_side))
    if not is_land(terrain, cell + forward) {
      wet_side = (wet_side + 1) % 4
    } else if not is_land(terrain, cell + forward + seaward) {
      cell += forward
    } else {
      cell += forward + seaward
      wet_side = (wet_side + 3) % 4
    }
  }

  (shore, proof_only(Trail { sides: trail }))
}

fn is_land(terrain: Terrain, cell: Cell) -> Bool {
  claim result == is_dry(terrain.columns, cell)

  not terrain.columns[cell].is_underwater() and not grid.is_on_rim(cell)
}

// Where the ground passes sea level, between the centers of two cells.
fn waterline(terrain: Terrain, dry: Cell, wet_side: Int) -> Point {
  proved require 0 <= wet_side < 4 and is_dry(terrain.columns, dry)
  claim is_at_sea_level(terrain.columns, Side { cell: dry, facing: wet_side }, result)

  wet: Cell = dry + sides[wet_side]
  (height, depth) = (terrain.columns[dry].top(), max(-terrain.columns[wet].top(), 1))
  out = points_per_cell * height / (height + depth)
  Point {
    x: grid.x_of(dry) * (points_per_cell - out) + grid.x_of(wet) * out + points_per_cell / 2,
    y: grid.y_of(dry) * (points_per_cell - out) + grid.y_of(wet) * out + points_per_cell / 2,
  }
}
