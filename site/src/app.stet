// The page: it passes the pointer to the world, keeps it ticking, and draws it on each frame.
import browser
import gpu
import graphics
import shading { Vec2, vec2 }
import ./picture/survey { Survey }
import ./world { World, camera, tick_seconds }

// A slow machine runs the world slower, rather than falling ever further behind.
const most_ticks_per_frame = 6.25

var screen: HTMLCanvasElement? = none
var has_gpu: Bool? = none

// Where on the map the pointer is held down.
var pressed: Vec2? = none

fn place_of(event: PointerEvent) -> Vec2 {
  size = vec2(F32(max(event.width, 1.0)), F32(max(event.height, 1.0)))
  shown = camera(size.x / size.y)
  shown.top_left + vec2(F32(event.x), F32(event.y)) / size * shown.size
}

// A browser may take its GPU away, as after a long sleep, and then have none for a while.
task find_gpu {
  loop {
    @has_gpu = await gpu.start()
    if @has_gpu == true {
      await gpu.lost()
      @has_gpu = none
    }

    await sleep(2s)
  }
}

task play {
  run while @has_gpu == true and @screen is some(canvas)

  var world = World()
  var survey = Survey(world.island)
  var last_frame = await Window.next_frame(), unspent = tick_seconds / 4.0
  loop {
    now = await Window.next_frame()
    seconds = (now - last_frame) / 1000.0
    last_frame = now
    unspent = min(unspent + seconds, most_ticks_per_frame * tick_seconds)
    while unspent >= tick_seconds {
      world.tick(@pressed)
      unspent -= tick_seconds
    }

    survey.follow(world.island, F32(seconds))
    graphics.resize_to_display(canvas, most_pixels: 2_500_000)
    world.draw(canvas, survey)
  }
}

view Page() {
  <main>
    <canvas
      id="sea"
      role="img"
      aria-label="A shallow sea, seen from above. Hold the pointer down to feed a volcanic vent."
      on.mount={@screen = element}
      on.pointerdown={@pressed = place_of(event)}
      on.pointermove={if @pressed is not none { @pressed = place_of(event) }}
      on.pointerup={@pressed = none}
      on.pointercancel={@pressed = none}
    ></canvas>
    if @has_gpu == false { <p>"This page needs WebGPU."</p> }
  </main>
}
