// Which world is being played, and what becomes of the page when it's paused or replaced.
import ./display
import ./frames
import ./keeper
import ./rules/island { Island }
import ./saving
import ./snapshot { Snapshot }
import ./switches
import ./vent { Input, Vent }
import ./viewer
import ./world { World }

// The page opens just as the first island breaks the surface.
const head_start_ticks = 130

// ## Replacing the world

// Where a world comes from. `begin` has what's the same for them all.
table Origin  | is_paused: Bool | keeps_the_pointer: Bool | is_kept_at_once: Bool {
  kept_copy   | true            | true                    | false
  taking_back | true            | true                    | true
  file        | true            | false                   | true
  emptying    | false           | false                   | true
}

// `play` has the world, so the next one waits here until that starts again.
var replacement: (Origin, Snapshot)? = none

pub fn empty_the_sea() {
  keeper.give_up_the_old_island()
  replace_world(:emptying, Snapshot { island: Island(), vent: Vent(), input: Input {} })
}

pub fn open_island(take snapshot: Snapshot) {
  keeper.give_up_the_old_island()
  replace_world(:file, snapshot)
}

pub fn take_back_the_eruption() {
  if take viewer.take_back() is some(snapshot) { replace_world(:taking_back, snapshot) }
}

fn replace_world(origin: Origin, take snapshot: Snapshot) {
  @replacement = (origin, snapshot)
  play.restart()
}

task play {
  run while display.sea_canvas is not none

  var world = if take @replacement.take() is some((origin, snapshot)) {
    begin(origin, snapshot)
  } else if take await keeper.load() is some(snapshot) {
    begin(:kept_copy, snapshot)
  } else {
    first_world()
  }

  await frames.run(edit world)
}

// This is all that's reset, so the heat view stays as it is. Any press ends, even one that came
// while the kept copy was loading.
fn begin(origin: Origin, take snapshot: Snapshot) -> World {
  Snapshot { island: saved, vent: saved_vent, input } = take snapshot
  viewer.start_over(input.tap(), origin.keeps_the_pointer)
  switches.set_restless(input.is_restless)
  switches.set_hurried(false)
  switches.set_paused(origin.is_paused)
  if origin.is_kept_at_once { saving.ask_for_a_copy() }
  World.of(saved, saved_vent)
}

// With no kept copy there's nothing to reset, so whatever the viewer has done meanwhile stands.
fn first_world() -> World {
  var world = World()
  if switches.is_restless {
    for _ in 0..head_start_ticks { frames.tick(edit world) }
  }

  world
}

// ## Pausing

// A paused world isn't copied every few seconds, so each change to it asks for a copy.
pub fn toggle_pause() {
  switches.set_paused(not switches.is_paused)
  if switches.is_paused {
    viewer.release_all()
    saving.ask_for_a_copy()
  }
}

pub fn toggle_restless() {
  switches.set_restless(not switches.is_restless)
  if switches.is_paused { saving.ask_for_a_copy() }
}
