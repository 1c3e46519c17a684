// The floor that everything is built on: the sandy top of a drowned mountain.
import shading { noise, smoothstep, vec2 }
import ./column { Seabed, deepest_sea, meter }
import ./grid { Cell }

// The ocean around the shoal is deep, so that it has room for the ash of many islands.
const ocean_meters = 4000

pub fn height_at(cell: Cell) -> Seabed {
  at = vec2(F32(grid.x_of(cell)), F32(grid.y_of(cell)))
  half_size = vec2(grid.width - 1, grid.height - 1) / 2
  outward = ((at - half_size) / half_size).length()
  ragged = outward * (1 + noise(at / 19 + 40) * 0.3)
  sandbars = noise(at / 22 + vec2(noise(at / 13), 7)) * 1.7
  depth = 1.3
    + sandbars
    + ragged * ragged * 2
    + smoothstep(0.6, 1.15, ragged) * 20
    + smoothstep(0.96, 1, outward) * ocean_meters
  -(depth * meter).to_int_clamped(0, deepest_sea)
}
