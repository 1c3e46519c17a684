// The GPU, and the two canvases that it draws on.
import browser
import gpu
import graphics
import shading { Vec2 }
import ./picture/survey { Survey }
import ./world { World }

// The sea is blank unless a GPU is ready, but the page only says why once a search has failed.
pub type GpuState = searching | ready | missing

pub var gpu_state = GpuState.searching
pub var gpus_lost = 0
pub var sea_canvas: HTMLCanvasElement? = none
var section_canvas: HTMLCanvasElement? = none

pub fn draw_sea_on(canvas: HTMLCanvasElement) { @sea_canvas = canvas }
pub fn draw_section_on(canvas: HTMLCanvasElement) { @section_canvas = canvas }

// A browser may take its GPU away, as after a long sleep, and then have none for a while.
task find_gpu {
  loop {
    if await gpu.start() {
      @gpu_state = :ready
      await gpu.lost()
      @gpu_state = :searching
      @gpus_lost += 1
    } else {
      @gpu_state = :missing
    }

    await sleep(2s)
  }
}

pub fn draw(world: World, survey: Survey, shows_heat: Bool, ring: Vec2?) {
  if @sea_canvas is some(canvas) {
    graphics.resize_to_display(canvas, most_pixels: 2_500_000)
    world.draw(canvas, survey, shows_heat, ring)
  }

  if @section_canvas is some(inset) {
    graphics.resize_to_display(inset)
    world.draw_section(inset, survey)
  }
}
