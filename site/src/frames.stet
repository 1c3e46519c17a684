// The loop that ticks a world and draws it. The world lives on the CPU, so it just waits while
// there's no GPU.
import browser
import ./display
import ./figures
import ./island_file { Writer }
import ./picture/survey { Survey }
import ./rules/island { Island }
import ./saving
import ./switches
import ./viewer
import ./world { World, tick_seconds }

// A slow machine runs the world slower, rather than falling ever further behind.
const most_ticks_per_frame = 6.25

// Nor does it hurry any further into a frame than this, so a press isn't kept waiting.
const time_to_hurry = 20ms

const seconds_between_reports = 0.25

// It never returns, but is stopped when the world is replaced.
pub fn run(edit world: World) {
  var writer = Writer(world.island), animation: Animation? = none
  figures.start_over(world.island)
  loop {
    answer_requests(world, edit writer)
    now = await next_frame_unless_asked() else continue
    if edit animation is some(running) {
      if running.has_its_gpu() { running.show_frame(edit world, now) } else { animation = none }
    } else if display.gpu_state == :ready {
      animation = Animation(world.island)
    }
  }
}

// These need the world, and can't wait for a frame, since a hidden tab has none. They come between
// two ticks, so each has one whole moment.
fn answer_requests(world: World, edit writer: Writer) {
  viewer.mark_any_new_eruption(world)
  if saving.is_copy_wanted and switches.is_paused { figures.report(world.island) }
  saving.write_what_is_wanted(edit writer, world, viewer.input)
}

// The frame's time in milliseconds, or none if a request comes first.
fn next_frame_unless_asked() -> F64? {
  await race(
    () => some(await Window.next_frame()),
    () => {
      await until saving.is_file_wanted or viewer.is_eruption_unmarked
      none
    },
  )
}

// What lasts from frame to frame on one GPU. `unspent` and `unreported` are in seconds.
type Animation {
  survey: Survey,
  gpus_lost_before: Int,
  last_frame: F64? = none,
  unspent: F64 = tick_seconds / 4.0,
  unreported: F64 = seconds_between_reports,
}

fn Animation.new(island: Island) -> Animation {
  Animation { survey: Survey(island), gpus_lost_before: display.gpus_lost }
}

// By a hidden tab's next frame, there may be another GPU in its place.
fn Animation.has_its_gpu(self) -> Bool { display.gpus_lost == @gpus_lost_before }

// The first frame only starts the clock.
fn Animation.show_frame(edit self, edit world: World, now: F64) {
  before = replace(edit @last_frame, now) else return
  seconds = (now - before) / 1000.0

  @unspent = min(@unspent + seconds, most_ticks_per_frame * tick_seconds)
  deadline = Clock.monotonic() + time_to_hurry
  while @unspent >= tick_seconds {
    if switches.is_paused { world.idle(viewer.pointer) } else { advance(edit world, deadline) }
    @unspent -= tick_seconds
  }

  @unreported += seconds
  if @unreported >= seconds_between_reports {
    figures.report(world.island)
    @unreported = 0.0
  }

  @survey.follow(world.island, F32(seconds))
  display.draw(world, @survey, switches.shows_heat, viewer.ring)
}

fn advance(edit world: World, deadline: MonotonicTime) {
  tick(edit world)
  viewer.mark_seen()
  if switches.is_hurried {
    world.hurry(viewer.input, () => Clock.monotonic() < deadline)
  }
}

pub fn tick(edit world: World) {
  viewer.mark_any_new_eruption(world)
  world.tick(viewer.input)
}
