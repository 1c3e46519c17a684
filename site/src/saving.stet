// When the world is written out, as a download or as a copy for the keeper. Only the frame loop has
// the world, so the rest of the page asks here, and the loop answers between two ticks.
import browser
import ./display
import ./island_file { Writer }
import ./keeper
import ./snapshot { Snapshot }
import ./switches
import ./vent { Input }
import ./world { World }

// With the time that it takes to store one, the kept copy is never five seconds behind.
const time_between_copies = 4s

var is_download_wanted = false
pub var is_copy_wanted = false
pub live is_file_wanted = @is_download_wanted or @is_copy_wanted

pub fn ask_for_a_download() { @is_download_wanted = true }
pub fn ask_for_a_copy() { @is_copy_wanted = true }

pub fn write_what_is_wanted(edit writer: Writer, world: World, input: Input) {
  if @is_download_wanted {
    Files.download(file_of(edit writer, world, input))
    @is_download_wanted = false
  }

  if @is_copy_wanted {
    keeper.keep(file_of(edit writer, world, input))
    @is_copy_wanted = false
  }
}

// The snapshot is made in the call and only read, so the build doesn't copy the island and its
// chart.
fn file_of(edit writer: Writer, world: World, input: Input) -> File {
  writer.write(Snapshot { island: world.island, vent: world.vent, input })
}

// A hidden tab has no frames, so its world stands still.
task copy_while_the_world_runs {
  run while display.gpu_state == :ready and not switches.is_paused

  loop {
    while not Window.is_visible() { await Window.wait_for(["visibilitychange"]) }
    await race(
      () => await sleep(time_between_copies),
      () => await Window.wait_for(["visibilitychange"]),
    )
    ask_for_a_copy()
  }
}

// So does a world with no GPU.
task copy_when_a_gpu_is_lost {
  loop {
    lost_before = display.gpus_lost
    await until display.gpus_lost != lost_before
    if not switches.is_paused { ask_for_a_copy() }
  }
}
