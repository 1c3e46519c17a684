// Steam, smoke and sparks. They mark what the lava is doing, but carry none of it away.
import gpu
import graphics { RenderPass }
import math { tau }
import shading {
  Quad, Rgba, Vec2, direction, exp, gray, mix, random, rgb, saturate, smoothstep, vec2,
}
import ../places { center_of }
import ../rules/ash { wind }
import ../rules/grid { Cell }
import ../rules/island { Island }
import ./fire { ember }
import ./light { Sky, firelight }
import ./patterns { mottle }

// `progress` runs from 0 to 1 over its `lifetime`, in seconds. `soot` is 0 for clean steam.
data Puff {
  origin: Vec2,
  throw: Vec2,
  size: F32,
  soot: F32,
  density: F32,
  lifetime: F32,
  progress: F32 = 0,
}

data Spark { origin: Vec2, throw: Vec2, progress: F32 = 0 }

pub type Plume { puffs: List<Puff> = [], sparks: List<Spark> = [], rolls: u32 = 0 }

pub fn Plume.new() -> Plume { Plume {} }

pub fn Plume.tick(edit self, island: Island, vent: Cell?, seconds: F32) {
  for edit puff in @puffs { puff.progress += seconds / puff.lifetime }
  for edit spark in @sparks { spark.progress += seconds * 0.9 }
  @puffs.retain(puff => puff.progress < 1)
  @sparks.retain(spark => spark.progress < 1)

  @add_steam(island, vent)
  if vent is some(cell) {
    @add_eruption(center_of(cell), island.terrain.columns[cell].is_wet())
  }
}

// At most one splash steams in a tick, and its puff heads away from the vent. Any more, or any
// nearer, would hide the lava.
fn Plume.add_steam(edit self, island: Island, vent: Cell?) {
  chosen = (@roll() * F32(max(island.splashes.size, 30)) * 2).to_int_clamped()
  splash = island.splashes.get(chosen) else return
  origin = center_of(splash.cell)
  seaward = (origin - center_of(vent else splash.cell)).normalize_or_zero()
  (throw, size) = (seaward * 5 + @toss(3), 2.5 + @roll() * 3)
  @puffs.push(Puff { origin, throw, size, soot: 0, density: 0.45, lifetime: size * 0.6 })
}

// A drowned vent bursts out in black smoke, and a dry one is a fountain of sparks.
fn Plume.add_eruption(edit self, origin: Vec2, is_drowned: Bool) {
  for _ in 0..(if is_drowned { 1 } else { 2 }) {
    throw = @toss(if is_drowned { 18 } else { 8 })
    @sparks.push(Spark { origin, throw })
  }

  if @roll() < (if is_drowned { 0.25 } else { 0.1 }) {
    (throw, size) = (@toss(if is_drowned { 11 } else { 2 }), 4 + @roll() * 5)
    density: F32 = if is_drowned { 0.75 } else { 0.16 }
    @puffs.push(Puff { origin, throw, size, soot: density + 0.2, density, lifetime: size * 0.5 })
  }
}

fn Plume.roll(edit self) -> F32 {
  @rolls +%= 1
  random(@rolls)
}

fn Plume.toss(edit self, farthest: F32) -> Vec2 {
  heading = direction(@roll() * tau)
  heading * (@roll() * farthest)
}

// ## Drawing

pub fn Plume.draw(self, edit pass: RenderPass, sky: Sky) {
  puffs = gpu.Buffer.of(@puffs)
  pass.draw_quads(
    puffs,
    :multiply,
    puff => Quad.square(puff.center() + vec2(7, 7) * puff.progress, puff.radius()),
    (pixel, puff) => gray(1 - puff.opacity(pixel.uv * 2 - 1) * 0.3).opaque(),
  )
  pass.draw_quads(
    puffs,
    :alpha,
    puff => Quad.square(puff.center(), puff.radius()),
    (pixel, puff) => puff.color(pixel.uv * 2 - 1, sky),
  )
  pass.draw_quads(
    gpu.Buffer.of(@sparks),
    :add,
    spark => Quad.stroke(spark.place(spark.progress - 0.04), spark.place(spark.progress), 0.2),
    (pixel, spark) => ember(1.1 - spark.progress * 0.7)
      .with_alpha(smoothstep(0.5, 0.1, (pixel.uv - 0.5).length())),
  )
}

fn Puff.center(self) -> Vec2 {
  @origin
    + @throw * (1 - exp(@progress * -5))
    + wind * (@progress * @lifetime * (4 + @progress * 4))
}

fn Puff.radius(self) -> F32 { @size * mix(0.25, 1.3, @progress.sqrt()) }

// `at` is measured from the puff's center, in radii.
fn Puff.billow(self, at: Vec2) -> F32 {
  (1 - at.length_squared()) * (0.15 + mottle(at * 2 + @throw * 9 + @progress * 1.5))
}

fn Puff.opacity(self, at: Vec2) -> F32 {
  smoothstep(0.15, 0.6, @billow(at)) * @density * smoothstep(0, 0.06, @progress)
    * (1 - @progress).powi(2)
}

// The sun lights a puff's northwest side, and the lava lights it while it's low.
fn Puff.color(self, at: Vec2, sky: Sky) -> Rgba {
  sunward = saturate(0.6 + (@billow(at) - @billow(at - 0.15)) * 2.2)
  light = sky.sun * sunward + sky.ambient * 1.2 + firelight * (exp(@progress * -12) * 0.4)
  (gray(1).mix(rgb(0.06, 0.05, 0.04), @soot) * light).with_alpha(@opacity(at))
}

// A spark arcs toward the top of the screen, which reads as height.
fn Spark.place(self, progress: F32) -> Vec2 {
  @origin + @throw * progress - vec2(0, 16 * progress * (1 - progress))
}
