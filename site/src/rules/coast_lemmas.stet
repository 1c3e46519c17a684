// Why walking from each shore that faces north finds all of the waterline.
part of coast

spec fn leads_nowhere_else(columns: [Column], seen: [Side]) -> Bool {
  every side in seen { seen.has(next(columns, side)) }
}

spec fn has_north_shores(columns: [Column], seen: [Side], cells: Int) -> Bool {
  every cell in 0..cells {
    if is_shore(columns, Side { cell, facing: north }) { seen.has(Side { cell, facing: north }) }
  }
}

spec fn previous(columns: [Column], side: Side) -> Side {
  left = (side.facing + 3) % 4
  behind = side.cell + sides[left]
  if not is_dry(columns, behind) { return Side { cell: side.cell, facing: left } }
  if not is_dry(columns, behind + sides[side.facing]) { return Side { ..side, cell: behind } }
  Side { cell: behind + sides[side.facing], facing: (side.facing + 1) % 4 }
}

// A shore never ends or forks, in either direction.
proof fn shore_goes_on(columns: [Column], side: Side) {
  require is_shore(columns, side)
  claim is_shore(columns, next(columns, side)) and previous(columns, next(columns, side)) == side
  claim is_shore(columns, previous(columns, side))
    and next(columns, previous(columns, side)) == side
}

// Walking backward, a shore that doesn't face north takes you east, or along one line to the north
// or the south. That can't go on forever.
spec fn room_to_the_east(side: Side) -> Int {
  width - side.cell % width - (if side.facing == 3 { 0 } else { 1 })
}

spec fn room_along(side: Side) -> Int {
  if side.facing == 1 {
    side.cell
  } else if side.facing == 3 {
    grid.cell_count - side.cell
  } else {
    grid.cell_count + 1
  }
}

proof fn is_reached_from_the_north(columns: [Column], seen: [Side], side: Side) {
  require leads_nowhere_else(columns, seen) and has_north_shores(columns, seen, grid.cell_count)
  require is_shore(columns, side)
  claim seen.has(side)
  decreases (room_to_the_east(side), room_along(side))

  shore_goes_on(columns, side)
  before = previous(columns, side)
  if side.facing != north and before.facing != north {
    is_reached_from_the_north(columns, seen, before)
  }
}

spec fn number_of(side: Side) -> Int { side.cell * 4 + side.facing }

// Since a shore never forks, the first side that a walk meets again is the one that it started on.
// There are only so many sides, so every walk ends.
proof fn side_is_new(columns: [Column], shore: [Point], trail: [Side], side: Side) {
  require follows(columns, shore, trail) and trail.all_distinct(one => number_of(one))
  require is_shore(columns, side)
  require trail.is_empty() or (side == next(columns, trail[trail.size - 1]) and side != trail[0])
  claim (trail + [side]).all_distinct(one => number_of(one))
  claim trail.size < 4 * grid.cell_count

  prove every k in 1..trail.size { trail[k] != side } by {
    shore_goes_on(columns, trail[k - 1])
    shore_goes_on(columns, trail[trail.size - 1])
  }

  pigeonhole_in_range(trail + [side], one => number_of(one), 0, 4 * grid.cell_count)
}
