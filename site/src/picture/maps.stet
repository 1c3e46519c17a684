// Small textures with a pixel for each cell. They hold what would be slow to work out for every
// pixel of the screen, and a shader can read them smoothly between the cells.
import graphics { Frame, Grid, Texture }
import shading { Rgba, Vec2, exp, floor, ln, noise, rgba, saturate, smoothstep, transparent, vec2 }
import ../places { map_size }
import ../rules/grid
import ./survey { Sample }

pub type Maps { relief: Texture, cover: Texture, fire: Texture, nearby: Texture }

// All that a shader knows of one place. Heights are in meters, and other lengths are in cells.
// The rest run from 0 to 1. `maturity` passes a half when the land is about a century old.
pub data Spot {
  at: Vec2,
  height: F32,
  slope: Vec2,
  sunlight: F32,
  loose_ash: F32,
  erupted: F32,
  maturity: F32,
  swell: F32,
  from_land: F32,
  warmth: F32,
  bareness: F32,
  flow: Vec2,
  firelight: F32,
}

pub fn Maps.draw(edit frame: Frame, samples: Grid<Sample>) -> Maps {
  Maps {
    relief: draw_map(edit frame, (x, y) => relief(samples, x, y)),
    cover: draw_map(edit frame, (x, y) => cover(samples.at(x, y))),
    fire: draw_map(edit frame, (x, y) => fire(samples, x, y)),
    nearby: draw_map(edit frame, (x, y) => nearby(samples, x, y)),
  }
}

inline fn draw_map(edit frame: Frame, value: pure fn(Int, Int) -> Rgba) -> Texture {
  frame.render_to_texture(grid.width, grid.height, transparent, (edit pass) => {
    pass.fill_with_alpha(:replace, pixel => value(pixel.column(), pixel.row()))
  })
}

pub fn Maps.spot(self, at: Vec2) -> Spot {
  // Reading from a little to one side hides the grid, and makes the coast ragged.
  nudged = at + (vec2(noise(at * 0.8), noise(at * 0.8 + 31)) - 0.5) * 0.9
  (shape, ground) = (read_smoothly(@relief, nudged), read_smoothly(@cover, nudged))
  (molten, around) = (read_smoothly(@fire, nudged), @nearby.sample(nudged / map_size))
  Spot {
    at,
    height: shape.r,
    slope: shape.gb(),
    sunlight: shape.a,
    loose_ash: ground.r,
    erupted: ground.g,
    maturity: ground.b,
    swell: around.g,
    from_land: around.r,
    warmth: molten.r,
    bareness: molten.g,
    flow: molten.ba(),
    firelight: around.b,
  }
}

fn relief(samples: Grid<Sample>, x: Int, y: Int) -> Rgba {
  top = samples.at(x, y).top()
  east = samples.at(x +% 1, y).top() - samples.at(x -% 1, y).top()
  south = samples.at(x, y +% 1).top() - samples.at(x, y -% 1).top()

  // The sun is low in the northwest, and high ground on that side hides it.
  var horizon: F32 = 0
  for k in 1..10 {
    horizon = max(horizon, (samples.at(x -% k, y -% k).top() - max(top, 0)) / F32(k))
  }

  rgba(top, east / 2, south / 2, smoothstep(1.5, 0.6, horizon))
}

fn cover(here: Sample) -> Rgba {
  erupted = 1 - exp(-(here.loose_ash + here.buried_ash + here.rock * 4) * 1.2)
  rgba(saturate(here.loose_ash * 2.5), erupted, 1 - exp(here.age / -150), 0)
}

// How warm and bare the lava is, and which way it's heading.
fn fire(samples: Grid<Sample>, x: Int, y: Int) -> Rgba {
  here = samples.at(x, y)
  east = fall(here, samples.at(x +% 1, y)) - fall(here, samples.at(x -% 1, y))
  south = fall(here, samples.at(x, y +% 1)) - fall(here, samples.at(x, y -% 1))
  flow = vec2(east, south) * (here.warmth / (vec2(east, south).length() + 0.3))
  rgba(here.warmth, here.bareness(), flow.x, flow.y)
}

fn fall(from: Sample, to: Sample) -> F32 {
  (from.top() - from.roof - to.top() + to.roof) * to.warmth
}

const reach = 6

// The distance to land, the mean swell on the water around, and the light from lava nearby.
fn nearby(samples: Grid<Sample>, x: Int, y: Int) -> Rgba {
  var land: F32 = exp(-2.0 * reach), swell: F32 = 0, water: F32 = 0.0001, firelight: F32 = 0
  for south in -reach..=reach {
    for east in -reach..=reach {
      there = samples.at(x +% east, y +% south)
      distance = vec2(F32(east), F32(south)).length()
      weight = exp(-2 * distance)
      dryness = smoothstep(-0.05, 0.1, there.top())
      land += dryness * weight
      water += (1 - dryness) * weight
      swell += there.swell * (1 - dryness) * weight
      firelight += there.bareness() * there.warmth * saturate(1 - distance / (reach + 1)).powi(2)
    }
  }

  rgba(max(ln(land) / -2, 0), swell / water, firelight / 26, 0)
}

// A cubic B-spline through sixteen cells, from four of the GPU's linear samples.
fn read_smoothly(map: Texture, at: Vec2) -> Rgba {
  corner = (at - 0.5).map(floor)
  t = at - 0.5 - corner
  rest = vec2(1, 1) - t
  (first, last) = (rest * rest * rest / 6, t * t * t / 6)
  second = (t * t * (t * 3 - 6) + 4) / 6
  far_weight = vec2(1, 1) - first - second
  near = (corner - 0.5 + second / (first + second)) / map_size
  far = (corner + 1.5 + last / far_weight) / map_size
  upper = map.sample(near).mix(map.sample(vec2(far.x, near.y)), far_weight.x)
  lower = map.sample(vec2(near.x, far.y)).mix(map.sample(far), far_weight.x)
  upper.mix(lower, far_weight.y)
}
