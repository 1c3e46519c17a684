// The page's state, and the tasks that keep the world ticking and draw it on each frame.
import browser
import ./display
import ./figures
import ./island_file { Writer }
import ./keeper
import ./picture/survey { Survey }
import ./saving
import ./snapshot { Snapshot }
import ./switches
import ./viewer
import ./world { World, tick_seconds }

// A slow machine runs the world slower, rather than falling ever further behind.
const most_ticks_per_frame = 6.25

// Nor does it hurry any further into a frame than this, so a press isn't kept waiting.
const time_to_hurry = 20ms

const seconds_between_reports = 0.25

// The page opens just as the first island breaks the surface.
const head_start_ticks = 130

// `play` has the world, and these are how it's asked for another.
var worlds_replaced = 0
var opened: Snapshot? = none

pub fn toggle_restless() {
  switches.set_restless(not switches.is_restless)
  if switches.is_paused { saving.ask_for_a_copy() }
}

pub fn toggle_pause() {
  switches.set_paused(not switches.is_paused)
  if switches.is_paused {
    viewer.release_all()
    saving.ask_for_a_copy()
  }
}

pub fn empty_the_sea() {
  viewer.start_over(none, false)
  switches.set_restless(false)
  switches.set_hurried(false)
  switches.set_paused(false)
  keeper.give_up_the_old_island()
  replace_world(none)
}

pub fn open_island(take snapshot: Snapshot) {
  viewer.start_over(none, false)
  keeper.give_up_the_old_island()
  replace_world(snapshot)
}

pub fn take_back_the_eruption() {
  if take viewer.take_back() is some(snapshot) { replace_world(snapshot) }
}

fn replace_world(take snapshot: Snapshot?) {
  @opened = snapshot
  @worlds_replaced += 1
}

// The world lives on the CPU, so it just waits while there's no GPU.
task play {
  run while display.sea_canvas is not none
  restart on @worlds_replaced

  saved = if @worlds_replaced == 0 { await keeper.load() } else { @opened.take() }
  var world = if take saved is some(snapshot) { resume(snapshot) } else { new_world() }
  var writer = Writer(world.island)
  if @worlds_replaced > 0 { saving.ask_for_a_copy() }

  figures.start_over(world.island)
  loop {
    _ = await next_frame(world, edit writer)
    if display.gpu_state == :ready { await animate(edit world, edit writer) }
  }
}

fn new_world() -> World {
  var world = World()
  if viewer.input.is_restless {
    for _ in 0..head_start_ticks { tick(edit world) }
  }

  world
}

fn resume(take snapshot: Snapshot) -> World {
  Snapshot { island: saved, vent, input: next } = take snapshot

  // This drops any press that came while the kept world was loading.
  viewer.start_over(next.tap(), true)
  switches.set_restless(next.is_restless)
  switches.set_hurried(false)
  switches.set_paused(true)
  World.of(saved, vent)
}

// Writes any file that's asked for while it waits. That's between ticks, so it's one whole moment.
fn next_frame(world: World, edit writer: Writer) -> F64 {
  loop {
    viewer.mark_any_new_eruption(world)
    if saving.is_copy_wanted and switches.is_paused { figures.report(world.island) }
    saving.write_what_is_wanted(edit writer, world, viewer.input)

    frame = await race(
      () => some(await Window.next_frame()),
      () => {
        await until saving.is_file_wanted or viewer.is_eruption_unmarked
        none
      },
    )

    if frame is some(now) { return now }
  }
}

// Returns once the survey's GPU has gone. A hidden tab has no frames, so by the next one there may
// be another GPU in its place.
fn animate(edit world: World, edit writer: Writer) {
  lost_before = display.gpus_lost
  var survey = Survey(world.island)
  var unspent = tick_seconds / 4.0, unreported = seconds_between_reports
  var last_frame = await next_frame(world, edit writer)
  loop {
    now = await next_frame(world, edit writer)
    if display.gpus_lost != lost_before { return }
    seconds = (now - last_frame) / 1000.0
    last_frame = now

    unspent = min(unspent + seconds, most_ticks_per_frame * tick_seconds)
    deadline = Clock.monotonic() + time_to_hurry
    while unspent >= tick_seconds {
      if switches.is_paused { world.idle(viewer.pointer) } else { advance(edit world, deadline) }
      unspent -= tick_seconds
    }

    unreported += seconds
    if unreported >= seconds_between_reports {
      figures.report(world.island)
      unreported = 0.0
    }

    survey.follow(world.island, F32(seconds))
    display.draw(world, survey, switches.shows_heat, viewer.ring)
  }
}

fn advance(edit world: World, deadline: MonotonicTime) {
  tick(edit world)
  viewer.mark_seen()
  if switches.is_hurried {
    world.hurry(viewer.input, () => Clock.monotonic() < deadline)
  }
}

fn tick(edit world: World) {
  viewer.mark_any_new_eruption(world)
  world.tick(viewer.input)
}
