// The page's state, and the tasks that keep the world ticking and draw it on each frame.
import browser
import gpu
import graphics
import shading { Vec2, vec2 }
import ./picture/survey { Survey }
import ./rules/coast { Coast }
import ./rules/island { Island }
import ./rules/terrain { Tally }
import ./world { World, camera, tick_seconds }

// A slow machine runs the world slower, rather than falling ever further behind.
const most_ticks_per_frame = 6.25
const seconds_between_reports = 0.25

pub var has_gpu: Bool? = none
var sea_canvas: HTMLCanvasElement? = none

// Where on the map the pointer is held down.
var pressed: Vec2? = none

// The world changes too often to be a var, so the panels read these copies of its figures.
pub var tally = Tally {}
pub var erupted = 0
pub var today = Coast { year: 0, land: 0, shores: [] }
pub var coasts: List<Coast> = []

pub fn draw_sea_on(canvas: HTMLCanvasElement) { @sea_canvas = canvas }

pub fn press(event: PointerEvent) {
  if event.button == 0 { @pressed = place_of(event) }
}

pub fn move(event: PointerEvent) {
  if @pressed is not none { @pressed = place_of(event) }
}

pub fn release() { @pressed = none }

fn place_of(event: PointerEvent) -> Vec2 {
  size = vec2(F32(max(event.width, 1.0)), F32(max(event.height, 1.0)))
  shown = camera(size.x / size.y)
  shown.top_left + vec2(F32(event.x), F32(event.y)) / size * shown.size
}

// A browser may take its GPU away, as after a long sleep, and then have none for a while.
task find_gpu {
  loop {
    @has_gpu = await gpu.start()
    if @has_gpu == true {
      await gpu.lost()
      @has_gpu = none
    }

    await sleep(2s)
  }
}

// The world is kept on the CPU, so it just waits while there's no GPU.
task play {
  run while @sea_canvas is some(canvas)

  var world = World()
  loop {
    _ = await Window.next_frame()
    if @has_gpu == true { await animate(edit world, canvas) }
  }
}

fn animate(edit world: World, canvas: HTMLCanvasElement) {
  var survey = Survey(world.island)
  var unspent = tick_seconds / 4.0, unreported = seconds_between_reports
  var last_frame = await Window.next_frame()
  loop {
    now = await Window.next_frame()
    if @has_gpu != true { return }
    seconds = (now - last_frame) / 1000.0
    last_frame = now

    unspent = min(unspent + seconds, most_ticks_per_frame * tick_seconds)
    while unspent >= tick_seconds {
      world.tick(@pressed)
      unspent -= tick_seconds
    }

    unreported += seconds
    if unreported >= seconds_between_reports {
      report(world.island)
      unreported = 0.0
    }

    survey.follow(world.island, F32(seconds))
    graphics.resize_to_display(canvas, most_pixels: 2_500_000)
    world.draw(canvas, survey)
  }
}

fn report(island: Island) {
  @tally = island.terrain.tally()
  @erupted = island.terrain.erupted
  @today = coast.chart(island.terrain, island.year)
  if @coasts.size != island.coasts.size { @coasts = island.coasts }
}
