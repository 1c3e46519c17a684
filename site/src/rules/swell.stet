// How the swell finds its way in from the ocean. Land casts a shadow, shoals wear the swell down,
// and none reaches a lake.
import ./column { Column, centimeter }
import ./grid { Cell, width }
import ./terrain { Terrain }

pub const full_strength = 1000
pub type Strength = Int where 0 <= it <= full_strength

// The swell breaks, and loses strength, in water that's shallower than this.
const breaking_depth = 150 * centimeter

spec data Voyage { moves: Int }

// Whether a boat could sail here from the rim of the map, without cutting a corner.
pub spec fn is_open_sea(columns: [Column], cell: Int) -> Bool {
  any voyage: Voyage { can_sail_to(columns, cell, voyage) }
}

spec fn can_sail_to(columns: [Column], cell: Int, voyage: Voyage) -> Bool {
  decreases max(voyage.moves, 0)

  if not (0 <= cell < grid.cell_count and cell < columns.size) { return false }
  if column.top_of(columns[cell]) >= 0 { return false }
  if grid.is_on_rim(cell) { return true }
  if voyage.moves <= 0 { return false }
  before = Voyage { moves: voyage.moves - 1 }
  can_sail_to(columns, cell - 1, before)
    or can_sail_to(columns, cell + 1, before)
    or can_sail_to(columns, cell - width, before)
    or can_sail_to(columns, cell + width, before)
}

// Water that's next to the open sea is open sea too.
proof fn sail_on(columns: [Column], from: Int, to: Cell) {
  require to < columns.size and column.top_of(columns[to]) < 0
  require from == to - 1 or from == to + 1 or from == to - width or from == to + width
  claim if is_open_sea(columns, from) { is_open_sea(columns, to) }

  prove every voyage: Voyage {
    if can_sail_to(columns, from, voyage) { is_open_sea(columns, to) }
  } by {
    prove can_sail_to(columns, to, Voyage { moves: max(voyage.moves, 0) + 1 })
  }
}

pub spec fn keeps_to_open_sea(swell: [Strength], columns: [Column]) -> Bool {
  swell.size == grid.cell_count and every cell in 0..grid.cell_count {
    if swell[cell] > 0 { is_open_sea(columns, cell) }
  }
}

// The ocean has a full swell, and it can only die away little by little. Any other water has half
// of that, or else at least 96% of what each neighbor has.
pub spec fn reaches_every_bay(swell: [Strength], columns: [Column]) -> Bool {
  swell.size == grid.cell_count
    and columns.size == grid.cell_count
    and every cell: Cell { has_its_share(swell, columns, cell) }
}

spec fn has_its_share(swell: [Strength], columns: [Column], cell: Cell) -> Bool {
  require swell.size == grid.cell_count and columns.size == grid.cell_count

  if column.top_of(columns[cell]) >= 0 { return true }
  if grid.is_on_rim(cell) { return swell[cell] == full_strength }
  swell[cell] >= full_strength / 2
    or (swell[cell] >= swell[cell - 1] * 96 / 100
      and swell[cell] >= swell[cell + 1] * 96 / 100
      and swell[cell] >= swell[cell - width] * 96 / 100
      and swell[cell] >= swell[cell + width] * 96 / 100)
}

// The swell's strength in each cell.
pub fn over(terrain: Terrain) -> List<Strength> {
  claim keeps_to_open_sea(result, terrain.columns)
  claim reaches_every_bay(result, terrain.columns)

  var swell = List<Strength>.filled(grid.cell_count, 0)

  // It runs in from the southwest.
  for y in reverse 0..grid.height {
    invariant keeps_to_open_sea(swell, terrain.columns)

    for x in 0..width {
      invariant has_full_rim(swell, terrain.columns, (y + 1) * width)
      invariant every cell in y * width..y * width + x {
        if grid.is_on_rim(cell) and column.top_of(terrain.columns[cell]) < 0 {
          swell[cell] == full_strength
        }
      }

      raise(edit swell, terrain, y * width + x)
    }
  }

  // Then it bends around into the lee.
  for y in 0..grid.height {
    for x in reverse 0..width {
      if swell[y * width + x] < full_strength / 2 { raise(edit swell, terrain, y * width + x) }
    }
  }

  // Two sweeps can't follow a bay that turns back on itself, so it goes on until nothing rises.
  loop {
    decreases grid.cell_count * full_strength - swell.sum()

    if not fill_bays(edit swell, terrain) { return swell }
  }
}

// Sweeps the map once in each direction, and returns whether any swell rose.
fn fill_bays(edit swell: List<Strength>, terrain: Terrain) -> Bool {
  proved require keeps_to_open_sea(swell, terrain.columns)
    and has_full_rim(swell, terrain.columns, 0)
  claim keeps_to_open_sea(swell, terrain.columns) and has_full_rim(swell, terrain.columns, 0)
  claim if result {
    swell.sum() > old swell.sum()
  } else {
    reaches_every_bay(swell, terrain.columns)
  }

  var has_risen = false
  for k in 0..2 * grid.cell_count {
    invariant if has_risen {
      swell.sum() > old swell.sum()
    } else {
      identical(swell, old swell)
        and every cell: Cell { cell >= k or has_its_share(swell, terrain.columns, cell) }
    }

    cell: Cell = min(k, 2 * grid.cell_count - 1 - k)
    if swell[cell] < full_strength / 2
        and not grid.is_on_rim(cell)
        and terrain.columns[cell].is_underwater() {
      strength = bent_into(swell, terrain, cell)
      if strength > swell[cell] { (swell[cell], has_risen) = (strength, true) }
    }
  }

  has_risen
}

// The wet cells on the rim have a full swell, from this cell to the last.
spec fn has_full_rim(swell: [Strength], columns: [Column], first: Int) -> Bool {
  swell.size == grid.cell_count and columns.size == grid.cell_count and every cell: Cell {
    if cell >= first and grid.is_on_rim(cell) and column.top_of(columns[cell]) < 0 {
      swell[cell] == full_strength
    }
  }
}

// Gives a cell the swell that its neighbors pass on to it.
fn raise(edit swell: List<Strength>, terrain: Terrain, cell: Cell) {
  proved require keeps_to_open_sea(swell, terrain.columns)
  claim keeps_to_open_sea(swell, terrain.columns)

  depth = -terrain.columns[cell].top()
  if depth <= 0 { return }
  if grid.is_on_rim(cell) {
    swell[cell] = full_strength
    return
  }

  // It runs straight in from these two neighbors.
  proof sail_on(terrain.columns, cell - 1, cell)
  proof sail_on(terrain.columns, cell + width, cell)
  kept = 1000 - 25 * max(breaking_depth - depth, 0) / breaking_depth
  straight = (swell[cell - 1] * 4 + swell[cell + width] * 3) * kept / 7000
  swell[cell] = max(straight, bent_into(swell, terrain, cell))
}

// The swell that bends into some water from whichever side has the most.
fn bent_into(swell: [Strength], terrain: Terrain, cell: Cell) -> Strength {
  proved require keeps_to_open_sea(swell, terrain.columns)
  proved require not grid.is_on_rim(cell) and column.top_of(terrain.columns[cell]) < 0
  claim if result > 0 { is_open_sea(terrain.columns, cell) }

  // Swell can come only from these four neighbors, and any that has some is open sea.
  proof sail_on(terrain.columns, cell - 1, cell)
  proof sail_on(terrain.columns, cell + 1, cell)
  proof sail_on(terrain.columns, cell - width, cell)
  proof sail_on(terrain.columns, cell + width, cell)
  (west, east) = (swell[cell - 1], swell[cell + 1])
  (north, south) = (swell[cell - width], swell[cell + width])
  max(max(west, east), max(north, south)) * 96 / 100
}
