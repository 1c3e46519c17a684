// The island together with its picture. The page calls these methods.
import browser
import graphics { Frame }
import shading { Camera2d, Rgb, Vec2, black, saturate, smoothstep, sqrt, transparent, vec2 }
import ./picture/bloom
import ./picture/fire
import ./picture/gulls { Flock }
import ./picture/land
import ./picture/light { Sky }
import ./picture/maps { Maps, Spot }
import ./picture/plume { Plume }
import ./picture/sea
import ./picture/section { Section }
import ./picture/sight
import ./picture/survey { Survey }
import ./picture/thermal
import ./places { cell_at, map_size }
import ./rules/grid { Cell }
import ./rules/island { Island }
import ./vent { Gesture, Input, Vent, went_to_the_press }

pub const tick_seconds = 1.0 / island.ticks_per_second

// The window shows about this many cells, whatever its shape.
const cells_in_view = 15_000

// The part of the map that a window shows. `aspect` is its width over its height.
pub fn camera(aspect: F32) -> Camera2d {
  size = vec2(aspect, 1) * sqrt(cells_in_view / aspect)
  Camera2d { top_left: (map_size - size) / 2, size }
}

pub type World {
  pub readonly island: Island = Island(),
  pub readonly vent: Vent = Vent(),
  plume: Plume = Plume(),
  flock: Flock = Flock(),
  section: Section = Section(map_size / 2),
  time: F64 = 0.0,
  gloom: F32 = 0,
}

pub fn World.new() -> World { World {} }

// The scenery isn't saved, so it starts afresh.
pub fn World.of(take island: Island, vent: Vent) -> World {
  claim identical(result.island, island) and identical(result.vent, vent)

  World { island, vent, section: Section(vent.at) }
}

pub fn World.tick(edit self, input: Input) {
  require @island.is_within_limits()
  claim never panics
  claim terminates

  // The island takes one tick, and is fed on it just when the vent erupts.
  claim Island.tick.calls.size == 1
  claim @island.terrain.erupted
    == old @island.terrain.erupted + (if @vent.is_erupting() { island.lava_per_tick } else { 0 })
  claim if input.is_pressed() { @vent.is_erupting() }
  claim went_to_the_press(old @vent, @vent, input)
  claim every Island.tick(_, fed_at) returned _ { fed_at == @vent.erupting_cell() }
  claim @island.coasts.starts_with(old @island.coasts)

  @vent.tick(input)
  erupting = @vent.erupting_cell()
  @island.tick(erupting)
  @move_scenery(erupting, input.gesture)
}

// Takes a tick's place while the years are paused.
pub fn World.idle(edit self, pointer: Vec2?) {
  claim never panics
  claim terminates
  claim identical(@island, old @island) and identical(@vent, old @vent)

  @move_scenery(none, :pointing(pointer))
}

fn World.move_scenery(edit self, erupting: Cell?, gesture: Gesture) {
  @time += tick_seconds
  @gloom = saturate(@gloom + F32(tick_seconds) / (if erupting is none { -8 } else { 7 }))
  @plume.tick(@island, erupting, F32(tick_seconds))
  @flock.tick(@island, erupting is not none, F32(tick_seconds))
  @section.tick(@island.terrain, @place_of_interest(gesture), F32(tick_seconds))
}

// Follows a tick when the years are hurried. It stops short if the machine runs out of time, which
// just leaves those ticks for later.
pub fn World.hurry(edit self, input: Input, has_time: fn() -> Bool) {
  claim never uses Island.tick except [World.tick_early]
  claim never uses Vent.tick except [World.tick_early]
  claim before World.tick_early(_, given) { identical(given, input) }
  claim @island.terrain.erupted == old @island.terrain.erupted
  claim @island.coasts.starts_with(old @island.coasts)
  claim identical(self, World { ..old self, island: @island, vent: @vent })

  for _ in 1..island.hurried_speed {
    if not has_time() { return }
    @tick_early(input)
  }
}

// Gives the island and the vent just what the next tick would, unless there's an eruption to show.
// The gulls, the steam and the water keep their own time.
fn World.tick_early(edit self, input: Input) {
  require @island.is_within_limits()
  claim never panics
  claim terminates
  spec next = as_ticked(old self, input)
  claim if (old @vent).is_erupting() or next.vent.is_erupting() {
    identical(self, old self)
  } else {
    identical(self, World { ..old self, island: next.island, vent: next.vent })
  }

  var next_vent = copy @vent
  next_vent.tick(input)
  if @vent.erupting_cell() is not none or next_vent.erupting_cell() is not none { return }
  @vent = next_vent
  @island.tick(none)
}

// For claims: the world after its next tick.
fn as_ticked(take world: World, input: Input) -> World {
  proved require world.island.is_within_limits()

  world.tick(input)
  world
}

// They have the same island and vent, both now and after their next ticks.
pub spec fn go_on_alike(a: World, a_input: Input, b: World, b_input: Input) -> Bool {
  identical(a.island, b.island)
    and identical(a.vent, b.vent)
    and a.island.is_within_limits()
    and identical(as_ticked(a, a_input).island, as_ticked(b, b_input).island)
    and identical(as_ticked(a, a_input).vent, as_ticked(b, b_input).vent)
}

// So steam, gulls and the cross-section can start afresh without changing an island's future.
pub proof fn scenery_changes_nothing(a: World, b: World, input: Input) {
  require identical(a.island, b.island) and identical(a.vent, b.vent)
  require a.island.is_within_limits()
  claim go_on_alike(a, input, b, input)
}

// The cross-section follows a pointer that's exploring the land, or else an eruption.
fn World.place_of_interest(self, gesture: Gesture) -> Vec2? {
  if gesture is :pointing(some(at)) {
    if not @island.terrain.columns[cell_at(at)].is_underwater() { return at }
  }

  if @vent.erupting_cell() is none { none } else { @vent.at }
}

pub fn World.draw_section(self, canvas: HTMLCanvasElement, surveyed: Survey) {
  @section.draw(canvas, surveyed.samples, F32(@time))
}

pub fn World.draw(
  self,
  canvas: HTMLCanvasElement,
  surveyed: Survey,
  shows_heat: Bool,
  ring: Vec2?,
) {
  var frame = Frame(canvas)
  view = camera(F32(frame.width) / F32(frame.height))
  sky = Sky(F32(@time), @gloom)
  maps = Maps.draw(edit frame, surveyed.samples)
  scene = frame.render_to_texture(frame.width, frame.height, transparent, (edit pass) => {
    pass.camera = view
    pass.fill(pixel => {
      spot = maps.spot(pixel.position_2d())
      visible = surface(spot, sky)
      if shows_heat { thermal.color(spot, visible) } else { visible }
    })

    @section.draw_line(edit pass)
    if not shows_heat {
      @flock.draw(edit pass, sky)
      @plume.draw(edit pass, sky)
    }

    if ring is some(at) { sight.draw(edit pass, at) }
  })

  halo = bloom.halo(edit frame, scene)
  frame.render_to_screen(black, (edit pass) => pass.fill(pixel => {
    light.develop((scene.sample(pixel.uv) + halo.sample(pixel.uv) * 0.3).rgb(), pixel.uv)
  }))
}

fn surface(spot: Spot, sky: Sky) -> Rgb {
  edge = 0.02 + min(spot.slope.length(), 3) * 0.08
  dry = smoothstep(-edge, edge, spot.height)
  var color = black
  if dry < 1 { color += sea.color(spot, sky) * (1 - dry) }
  if dry > 0 {
    color += (land.color(spot, sky) + fire.glow(spot, sky.time)) * dry
  }

  color
}
