// A slice through the island from west to east, which shows its layers and its tubes.
import browser
import gpu
import graphics { Frame, Grid, RenderPass }
import shading {
  Camera2d, Quad, Rgb, Vec2, abs, black, exp, fract, gray, mix, noise, rgb, sin, smoothstep, vec2,
}
import ../places { cell_at, map_size }
import ../rules/grid
import ../rules/terrain { Terrain }
import ./fire { ember }
import ./light { develop }
import ./survey { Sample, meters }

// The slice reaches this many cells to each side of its center.
const half_length = 36

// `ceiling` is the height in meters at the top of the picture.
pub type Section { center: Vec2, goal: Vec2, ceiling: F32 = 8 }

pub fn Section.new(center: Vec2) -> Section { Section { center, goal: center } }

// It slides toward the last place of `interest`, and makes room for the highest ground on its line.
pub fn Section.tick(edit self, terrain: Terrain, interest: Vec2?, seconds: F32) {
  @goal = interest else @goal
  @center = @center.mix(@goal, seconds * 6)
  var peak = 0
  for east in -half_length..=half_length {
    peak = max(peak, terrain.columns[grid.shifted(cell_at(@center), east, 0)].top())
  }

  @ceiling = mix(@ceiling, max(meters(peak) * 1.25, 8), seconds * 2)
}

// Marks the slice on the map with a dotted line.
pub fn Section.draw_line(self, edit pass: RenderPass) {
  pass.draw_quads(
    gpu.Buffer.of([@center]),
    :alpha,
    center => Quad.rectangle(center, vec2(half_length * 2, 1), 0),
    (pixel, _) => {
      from_dot = (vec2(fract(pixel.uv.x * half_length * 2), pixel.uv.y) - 0.5).length()
      gray(0.9).with_alpha(smoothstep(0.18, 0.06, from_dot) * 0.3)
    },
  )
}

// Here x is in cells, and y is in meters below sea level.
pub fn Section.draw(self, canvas: HTMLCanvasElement, samples: Grid<Sample>, time: F32) {
  frame = Frame(canvas)
  size = vec2(half_length * 2, @ceiling * 1.15 + 4)
  (row, blur) = (@center.y, size.y / F32(frame.height))
  frame.render_to_screen(black, (edit pass) => {
    pass.camera = Camera2d { top_left: vec2(@center.x - half_length, -@ceiling), size }
    pass.fill(pixel => {
      at = pixel.position_2d()
      here = samples.sample(vec2(at.x, row) / map_size, (a, b, t) => a + (b - a) * t)
      develop(layers(here, at, blur, time), vec2(0.5, 0.5))
    })
  })
}

// Paints each layer from its base upward, over the ones below.
fn layers(here: Sample, at: Vec2, blur: F32, time: F32) -> Rgb {
  grit = 0.75 + noise(at * vec2(3, 4)) * 0.5
  on_seabed = -at.y - here.seabed
  on_buried_ash = on_seabed - here.buried_ash
  on_rock = on_buried_ash - here.rock
  on_lava = on_rock - here.lava
  on_roof = on_lava - here.roof
  on_ground = on_roof - here.loose_ash
  bands = 0.6 + noise(vec2(at.x * 0.2, (on_rock + on_buried_ash * 0.5) * 1.4)) * 0.8
  turf = smoothstep(30, 120, here.age) * smoothstep(0.6, 1.5, here.top()) * grit * 0.45
  swirl = noise(at * vec2(0.6, 2) + time * 0.8)
  core = 0.45 + smoothstep(0, 1.2, min(on_rock, -on_lava)) * 0.4 + swirl * 0.15
  waves = sin(at.x * 0.8 - time * 2.5) * here.swell * 0.18
  water = rgb(0.004, 0.05, 0.12).mix(rgb(0.05, 0.36, 0.4), exp(-abs(at.y) / 3))

  (rgb(0.075, 0.1, 0.095) * mix(0.45, 1.3, exp(-abs(on_seabed))))
    .mix(rgb(0.22, 0.15, 0.09) * grit, share(on_seabed, here.buried_ash, blur))
    .mix(rgb(0.085, 0.085, 0.105) * bands, share(on_buried_ash, here.rock, blur))
    .mix(ember(0.14 + here.warmth.powi(2) * core * 0.7), share(on_rock, here.lava, blur))
    .mix(rgb(0.16, 0.15, 0.16), share(on_lava, here.roof, blur))
    .mix(rgb(0.5, 0.39, 0.25) * grit, share(on_roof, here.loose_ash, blur))
    .mix(rgb(0.13, 0.27, 0.05), share(on_ground, turf, blur))
    .mix(water.mix(air(at.y), share(waves - at.y, 1, blur)), share(on_ground - turf, 1, blur))
}

// How much of a pixel is above a layer's base. A layer with no thickness mustn't leave a fringe.
fn share(above_base: F32, thickness: F32, blur: F32) -> F32 {
  smoothstep(-blur, blur, above_base * 1.5) * smoothstep(0, 0.06, thickness)
}

fn air(y: F32) -> Rgb {
  rgb(0.006, 0.015, 0.035).mix(rgb(0.025, 0.05, 0.09), exp(-abs(y) / 6))
}
