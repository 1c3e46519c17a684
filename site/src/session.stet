// The page's state, and the tasks that keep the world ticking and draw it on each frame.
import browser
import shading { Vec2, vec2 }
import ./display
import ./double_clicks
import ./figures
import ./hand { Hand, Holder }
import ./island_file { Writer }
import ./keeper
import ./picture/survey { Survey }
import ./places { center_of, nearest_on_the_map }
import ./rules/grid
import ./saving
import ./snapshot { Snapshot }
import ./switches
import ./undo { Undo }
import ./vent { Input }
import ./world { World, camera, tick_seconds }

// A slow machine runs the world slower, rather than falling ever further behind.
const most_ticks_per_frame = 6.25

// Nor does it hurry any further into a frame than this, so a press isn't kept waiting.
const time_to_hurry = 20ms

const seconds_between_reports = 0.25
const cells_per_key = 2

// The page opens just as the first island breaks the surface.
const head_start_ticks = 130

var hand = Hand()
pub live input = Input { ..@hand.input(), is_restless: switches.is_restless }

var last_eruption = Undo()
pub live year_to_go_back_to = @last_eruption.year()

// Where the arrow keys are pointing, unless a real pointer has moved since.
var aim: Vec2? = none

// `play` has the world, and these are how it's asked for another.
var worlds_replaced = 0
var opened: Snapshot? = none

pub fn holder_of(event: PointerEvent) -> Holder {
  if event.touch { :finger(event.id) } else { :mouse_or_pen(event.id) }
}

pub fn point(event: PointerEvent) {
  @aim = none
  @hand.point(holder_of(event), place_of(event))
}

pub fn point_by_key(heading: Vec2) {
  size = window_size()
  shown = camera(size.x / size.y)
  wanted = (@hand.pointer else center_of(grid.middle)) + heading * cells_per_key
  place = nearest_on_the_map(wanted.max(shown.top_left).min(shown.top_left + shown.size))
  @aim = place
  @hand.point(:keyboard, place)
}

pub fn stop_pointing() {
  if @aim is none { @hand.stop_pointing() }
}

pub fn release(holder: Holder) { let_go((edit held) => held.release(holder)) }
pub fn release_mice_and_pens() { let_go((edit held) => held.release_mice_and_pens()) }
pub fn release_all() { let_go((edit held) => held.release_all()) }

fn let_go(end_presses: fn(edit Hand)) {
  end_presses(edit @hand)
  if @hand.is_empty() { @last_eruption.note_nothing_held(Clock.monotonic()) }
}

pub fn toggle_restless() {
  switches.set_restless(not switches.is_restless)
  if switches.is_paused { saving.ask_for_a_copy() }
}

pub fn toggle_pause() {
  switches.set_paused(not switches.is_paused)
  if switches.is_paused {
    release_all()
    saving.ask_for_a_copy()
  }
}

// The sea is blank while a GPU is being looked for too, though the page doesn't yet say why.
fn is_sea_shown() -> Bool { display.gpu_state == :ready }

pub fn press(holder: Holder) {
  claim before Hand.press(_, _) { last is_sea_shown returned true }
  claim before Undo.note_press(_, _, _) { last is_sea_shown returned true }

  if not is_sea_shown() { return }
  @last_eruption.note_press(@input, Clock.monotonic())
  @hand.press(holder)
  switches.set_restless(false)
  switches.set_paused(false)
}

// Space presses where the pointer or the ring is, and is held back where a click would be.
pub fn press_by_key(event: KeyEvent) {
  if @hand.pointer is some(place) {
    (x, y) = in_the_window(place)
    is_ring_hidden =
      @aim is not none and document.element_from_point(x, y) is some(front) and front.id != "sea"
    if is_ring_hidden or double_clicks.is_stray_at(x, y, event.time_stamp) { return }
  }

  press(:keyboard)
}

pub fn empty_the_sea() {
  (@hand, @aim) = (Hand(), none)
  switches.set_restless(false)
  switches.set_hurried(false)
  switches.set_paused(false)
  keeper.give_up_the_old_island()
  replace_world(none)
}

pub fn open_island(take snapshot: Snapshot) {
  (@hand, @aim) = (Hand(), none)
  keeper.give_up_the_old_island()
  replace_world(snapshot)
}

pub fn take_back_the_eruption() {
  if take @last_eruption.take_back() is some(snapshot) { replace_world(snapshot) }
}

fn replace_world(take snapshot: Snapshot?) {
  (@opened, @last_eruption) = (snapshot, Undo())
  @worlds_replaced += 1
}

// A long, narrow window shows ocean beyond the edge of the map.
fn place_of(event: PointerEvent) -> Vec2 {
  size = vec2(F32(max(event.width, 1.0)), F32(max(event.height, 1.0)))
  shown = camera(size.x / size.y)
  nearest_on_the_map(shown.top_left + vec2(F32(event.x), F32(event.y)) / size * shown.size)
}

fn in_the_window(place: Vec2) -> (F64, F64) {
  size = window_size()
  shown = camera(size.x / size.y)
  pixels = (place - shown.top_left) / shown.size * size
  (F64(pixels.x), F64(pixels.y))
}

fn window_size() -> Vec2 {
  (width, height) = Window.size()
  vec2(F32(max(width, 1)), F32(max(height, 1)))
}

// The world lives on the CPU, so it just waits while there's no GPU.
task play {
  run while display.sea_canvas is not none
  restart on @worlds_replaced

  saved = if @worlds_replaced == 0 { await keeper.load() } else { @opened.take() }
  var world = if take saved is some(snapshot) { resume(snapshot) } else { new_world() }
  var writer = Writer(world.island)
  if @worlds_replaced > 0 { saving.ask_for_a_copy() }

  figures.start_over(world.island)
  loop {
    _ = await next_frame(world, edit writer)
    if display.gpu_state == :ready { await animate(edit world, edit writer) }
  }
}

fn new_world() -> World {
  var world = World()
  if @input.is_restless {
    for _ in 0..head_start_ticks { tick(edit world) }
  }

  world
}

fn resume(take snapshot: Snapshot) -> World {
  Snapshot { island: saved, vent, input: next } = take snapshot

  // This drops any press that came while the kept world was loading.
  (@hand, @last_eruption) = (Hand.after(next.tap(), @hand.pointer), Undo())
  switches.set_restless(next.is_restless)
  switches.set_hurried(false)
  switches.set_paused(true)
  World.of(saved, vent)
}

// Writes any file that's asked for while it waits. That's between ticks, so it's one whole moment.
fn next_frame(world: World, edit writer: Writer) -> F64 {
  loop {
    mark_any_new_eruption(world)
    if saving.is_copy_wanted and switches.is_paused { figures.report(world.island) }
    saving.write_what_is_wanted(edit writer, world, @input)

    frame = await race(
      () => some(await Window.next_frame()),
      () => {
        await until saving.is_file_wanted or @last_eruption.is_waiting()
        none
      },
    )

    if frame is some(now) { return now }
  }
}

// Returns once the survey's GPU has gone. A hidden tab has no frames, so by the next one there may
// be another GPU in its place.
fn animate(edit world: World, edit writer: Writer) {
  lost_before = display.gpus_lost
  var survey = Survey(world.island)
  var unspent = tick_seconds / 4.0, unreported = seconds_between_reports
  var last_frame = await next_frame(world, edit writer)
  loop {
    now = await next_frame(world, edit writer)
    if display.gpus_lost != lost_before { return }
    seconds = (now - last_frame) / 1000.0
    last_frame = now

    unspent = min(unspent + seconds, most_ticks_per_frame * tick_seconds)
    deadline = Clock.monotonic() + time_to_hurry
    while unspent >= tick_seconds {
      if switches.is_paused { world.idle(@hand.pointer) } else { advance(edit world, deadline) }
      unspent -= tick_seconds
    }

    unreported += seconds
    if unreported >= seconds_between_reports {
      figures.report(world.island)
      unreported = 0.0
    }

    survey.follow(world.island, F32(seconds))
    display.draw(world, survey, switches.shows_heat, @aim)
  }
}

fn advance(edit world: World, deadline: MonotonicTime) {
  tick(edit world)
  @hand.mark_seen()
  if switches.is_hurried { world.hurry(@input, () => Clock.monotonic() < deadline) }
}

fn tick(edit world: World) {
  mark_any_new_eruption(world)
  world.tick(@input)
}

// It's called as soon as a press begins one, so that it can be taken back at once, and also before
// each tick, in case that comes first.
fn mark_any_new_eruption(world: World) {
  if @last_eruption.is_waiting() { @last_eruption.note_world(world) }
}
