// Gulls, which come to wheel over land that has been quiet for a while, and flee an eruption.
import gpu
import graphics { RenderPass }
import math { tau }
import shading {
  Quad, Vec2, abs, clamp, direction, gray, mix, modulo, noise, random, sin, smoothstep, vec2,
}
import ../places { center_of, map_size }
import ../rules/grid { Cell }
import ../rules/island { Island }
import ./light { Sky }

const flock_size = 13
const years_before_nesting = 30
const half_span: F32 = 1.15

data Gull { at: Vec2, heading: F32, seed: F32 }

// Each gull has its own entry in `nests`.
pub type Flock { gulls: List<Gull>, nests: List<Cell?>, searches: u32 = 0 }
  claim @gulls.size == flock_size and @nests.size == flock_size

pub fn Flock.new() -> Flock {
  gulls =
    List.filled_by(flock_size, k => Gull { at: out_to_sea(random(k)), heading: 0, seed: random(k) })
  Flock { gulls, nests: List<Cell?>.filled(flock_size, none) }
}

fn out_to_sea(seed: F32) -> Vec2 { map_size / 2 + direction(seed * tau) * 125 }

pub fn Flock.tick(edit self, island: Island, is_erupting: Bool, seconds: F32) {
  for k in 0..flock_size {
    // A gull with no nest tries one cell on each tick, so a large island is found sooner.
    @searches +%= 1
    site: Cell =
      @nests[k] else (random(@searches) * grid.cell_count).to_int_clamped(0, grid.cell_count - 1)
    @nests[k] = if island.ages[site] >= years_before_nesting and not is_erupting {
      site
    } else {
      none
    }

    goal = @nests[k].map(center_of) else out_to_sea(@gulls[k].seed)
    @gulls[k].fly_toward(goal, seconds)
  }
}

// It can't turn sharply, so it overshoots and wheels around.
fn Gull.fly_toward(edit self, goal: Vec2, seconds: F32) {
  (ahead, wanted) = (direction(@heading), goal - @at)
  sharpest = 0.4 + noise(@at / 12 + @seed * 90) * 0.9
  turn = clamp(ahead.cross(wanted).atan2(ahead.dot(wanted)), -sharpest, sharpest)
  @heading = modulo(@heading + turn * seconds, tau)
  @at += ahead * (mix(7, 20, smoothstep(15, 60, wanted.length())) * seconds)
}

pub fn Flock.draw(self, edit pass: RenderPass, sky: Sky) {
  gulls = gpu.Buffer.of(@gulls)
  pass.draw_quads(
    gulls,
    :multiply,
    gull => gull.quad(vec2(2.5, 2.5)),
    (pixel, gull) => gray(1 - gull.shape(pixel.uv * 2 - 1, sky.time) * 0.4).opaque(),
  )
  pass.draw_quads(
    gulls,
    :alpha,
    gull => gull.quad(Vec2.zero()),
    (pixel, gull) => {
      feathers = mix(0.85, 0.05, smoothstep(0.36, 0.42, abs(pixel.uv.y - 0.5)))
      ((sky.sun + sky.ambient) * feathers).with_alpha(gull.shape(pixel.uv * 2 - 1, sky.time))
    },
  )
}

fn Gull.quad(self, offset: Vec2) -> Quad {
  Quad.rectangle(@at + offset, vec2(2, 2) * half_span, @heading)
}

// How much of a point the gull covers. x runs from tail to beak, and y from wingtip to wingtip.
fn Gull.shape(self, at: Vec2, time: F32) -> F32 {
  beat = sin(time * 11 + @seed * 60) * smoothstep(0, 0.5, sin(time * 0.9 + @seed * 40))
  out = abs(at.y) / (0.86 + beat * 0.14)
  wing = 0.19 * (1 - out * out) - abs(at.x - out * (0.65 - out * 0.85))
  body = 0.15 - (at * vec2(0.33, 1)).length()
  smoothstep(-0.02, 0.07, max(wing, body))
}
