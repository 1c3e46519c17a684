// The squares of the map. x runs east and y runs south.
pub const width = 176
pub const height = 120
pub const cell_count = width * height
pub const cell_meters = 10

// Cells are numbered in rows, from the northwest corner.
pub type Cell = Int where 0 <= it < cell_count

pub fn x_of(cell: Cell) -> Int { cell % width }
pub fn y_of(cell: Cell) -> Int { cell / width }

// The outermost cells are the open ocean. Every other cell has eight neighbors.
pub fn is_on_rim(cell: Cell) -> Bool {
  claim result == not (0 < x_of(cell) < width - 1 and 0 < y_of(cell) < height - 1)

  cell < width or cell >= cell_count - width or x_of(cell) == 0 or x_of(cell) == width - 1
}

// The cell at x and y, or the nearest one that's inside the rim.
pub fn nearest(x: Int, y: Int) -> Cell {
  claim not is_on_rim(result)
  claim if 0 < x < width - 1 and 0 < y < height - 1 { x_of(result) == x and y_of(result) == y }

  y.clamp(1, height - 2) * width + x.clamp(1, width - 2)
}

pub fn shifted(cell: Cell, east: Int, south: Int) -> Cell {
  nearest(x_of(cell) + east, y_of(cell) + south)
}

pub const middle: Cell = nearest(width / 2, height / 2)

// `offset` is added to a cell's number, and `length` is in hundredths of a cell.
pub data Step { offset: Int, length: Int }

// Each step points well away from the one before, so taking them in turn favors no side.
pub const steps: [Step; _] = [
  Step { offset: 1, length: 100 },
  Step { offset: width - 1, length: 141 },
  Step { offset: -width, length: 100 },
  Step { offset: width + 1, length: 141 },
  Step { offset: -1, length: 100 },
  Step { offset: 1 - width, length: 141 },
  Step { offset: width, length: 100 },
  Step { offset: -1 - width, length: 141 },
]
