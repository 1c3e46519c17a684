// A place is any point on the map. It's measured in cells, from the northwest corner.
import shading { Vec2, vec2 }
import ./rules/grid { Cell }

pub const map_size: Vec2 = vec2(grid.width, grid.height)

pub fn center_of(cell: Cell) -> Vec2 { vec2(F32(grid.x_of(cell)), F32(grid.y_of(cell))) + 0.5 }
pub fn cell_at(at: Vec2) -> Cell { grid.nearest(at.x.to_int_clamped(), at.y.to_int_clamped()) }

pub fn is_on_the_map(at: Vec2) -> Bool { 0 <= at.x <= map_size.x and 0 <= at.y <= map_size.y }
pub fn nearest_on_the_map(at: Vec2) -> Vec2 { at.max(Vec2.zero()).min(map_size) }
