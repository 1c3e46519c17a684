// The page's state, and the tasks that keep the world ticking and draw it on each frame.
import browser
import gpu
import graphics
import shading { Vec2, vec2 }
import ./double_clicks
import ./hand { Hand, Holder }
import ./island_file { Writer }
import ./keeper
import ./picture/survey { Survey }
import ./places { center_of, nearest_on_the_map }
import ./rules/coast { Coast }
import ./rules/grid
import ./rules/island { Island }
import ./rules/terrain { Tally }
import ./snapshot { Snapshot }
import ./undo { Undo }
import ./vent { Input }
import ./world { World, camera, tick_seconds }

// A slow machine runs the world slower, rather than falling ever further behind.
const most_ticks_per_frame = 6.25

// Nor does it hurry any further into a frame than this, so a press isn't kept waiting.
const time_to_hurry = 20ms

// With the time that it takes to store one, the kept copy is never five seconds behind.
const time_between_copies = 4s

const seconds_between_reports = 0.25
const cells_per_key = 2

// The page opens just as the first island breaks the surface.
const head_start_ticks = 130

pub var has_gpu: Bool? = none
var gpus_lost = 0
var sea_canvas: HTMLCanvasElement? = none
var section_canvas: HTMLCanvasElement? = none
pub var shows_heat = false

// The volcano erupts by itself until the viewer takes over.
var is_restless = true
pub var is_hurried = false
pub var is_paused = false
var hand = Hand()
pub live input = Input { ..@hand.input(), is_restless: @is_restless }

var last_eruption = Undo()
pub live year_to_go_back_to = @last_eruption.year()

// Where the arrow keys are pointing, unless a real pointer has moved since.
var aim: Vec2? = none

// `play` has the world, and these are how it's asked for another, or for a file of this one.
var worlds_replaced = 0
var opened: Snapshot? = none
var is_download_wanted = false
var is_copy_wanted = false

// The world changes too often to be a var, so the panels read these copies of its figures.
pub var tally = Tally {}
pub var erupted = 0
pub var today = Coast { year: 0, land: 0, shores: [] }
pub var coasts: List<Coast> = []

pub fn draw_sea_on(canvas: HTMLCanvasElement) { @sea_canvas = canvas }
pub fn draw_section_on(canvas: HTMLCanvasElement) { @section_canvas = canvas }

pub fn holder_of(event: PointerEvent) -> Holder {
  if event.touch { :finger(event.id) } else { :mouse_or_pen(event.id) }
}

pub fn point(event: PointerEvent) {
  @aim = none
  @hand.point(holder_of(event), place_of(event))
}

pub fn point_by_key(heading: Vec2) {
  size = window_size()
  shown = camera(size.x / size.y)
  wanted = (@hand.pointer else center_of(grid.middle)) + heading * cells_per_key
  place = nearest_on_the_map(wanted.max(shown.top_left).min(shown.top_left + shown.size))
  @aim = place
  @hand.point(:keyboard, place)
}

pub fn stop_pointing() {
  if @aim is none { @hand.stop_pointing() }
}

pub fn release(holder: Holder) { let_go((edit held) => held.release(holder)) }
pub fn release_mice_and_pens() { let_go((edit held) => held.release_mice_and_pens()) }
pub fn release_all() { let_go((edit held) => held.release_all()) }

fn let_go(end_presses: fn(edit Hand)) {
  end_presses(edit @hand)
  if @hand.is_empty() { @last_eruption.note_nothing_held(Clock.monotonic()) }
}

pub fn toggle_heat() { @shows_heat = not @shows_heat }
pub fn toggle_hurry() { @is_hurried = not @is_hurried }

pub fn toggle_restless() {
  @is_restless = not @is_restless
  if @is_paused { @is_copy_wanted = true }
}

pub fn toggle_pause() {
  @is_paused = not @is_paused
  if @is_paused {
    release_all()
    @is_copy_wanted = true
  }
}

// The sea is blank while a GPU is being looked for too, though the page doesn't yet say why.
fn is_sea_shown() -> Bool { @has_gpu == true }

pub fn press(holder: Holder) {
  claim before Hand.press(_, _) { last is_sea_shown returned true }
  claim before Undo.note_press(_, _, _) { last is_sea_shown returned true }

  if not is_sea_shown() { return }
  @last_eruption.note_press(@input, Clock.monotonic())
  @hand.press(holder)
  (@is_restless, @is_paused) = (false, false)
}

// Space presses where the pointer or the ring is, and is held back where a click would be.
pub fn press_by_key(event: KeyEvent) {
  if @hand.pointer is some(place) {
    (x, y) = in_the_window(place)
    is_ring_hidden =
      @aim is not none and document.element_from_point(x, y) is some(front) and front.id != "sea"
    if is_ring_hidden or double_clicks.is_stray_at(x, y, event.time_stamp) { return }
  }

  press(:keyboard)
}

pub fn empty_the_sea() {
  (@hand, @aim, @is_restless, @is_hurried, @is_paused) = (Hand(), none, false, false, false)
  keeper.give_up_the_old_island()
  replace_world(none)
}

pub fn open_island(take snapshot: Snapshot) {
  (@hand, @aim) = (Hand(), none)
  keeper.give_up_the_old_island()
  replace_world(snapshot)
}

pub fn take_back_the_eruption() {
  if take @last_eruption.take_back() is some(snapshot) { replace_world(snapshot) }
}

fn replace_world(take snapshot: Snapshot?) {
  (@opened, @last_eruption) = (snapshot, Undo())
  @worlds_replaced += 1
}

pub fn save_to_a_file() { @is_download_wanted = true }

// A long, narrow window shows ocean beyond the edge of the map.
fn place_of(event: PointerEvent) -> Vec2 {
  size = vec2(F32(max(event.width, 1.0)), F32(max(event.height, 1.0)))
  shown = camera(size.x / size.y)
  nearest_on_the_map(shown.top_left + vec2(F32(event.x), F32(event.y)) / size * shown.size)
}

fn in_the_window(place: Vec2) -> (F64, F64) {
  size = window_size()
  shown = camera(size.x / size.y)
  pixels = (place - shown.top_left) / shown.size * size
  (F64(pixels.x), F64(pixels.y))
}

fn window_size() -> Vec2 {
  (width, height) = Window.size()
  vec2(F32(max(width, 1)), F32(max(height, 1)))
}

// A browser may take its GPU away, as after a long sleep, and then have none for a while.
task find_gpu {
  loop {
    @has_gpu = await gpu.start()
    if @has_gpu == true {
      await gpu.lost()
      @has_gpu = none
      @gpus_lost += 1
      if not @is_paused { @is_copy_wanted = true }
    }

    await sleep(2s)
  }
}

// A hidden tab has no frames, so its world stands still.
task ask_for_copies {
  run while @has_gpu == true and not @is_paused

  loop {
    while not Window.is_visible() { await Window.wait_for(["visibilitychange"]) }
    await race(
      () => await sleep(time_between_copies),
      () => await Window.wait_for(["visibilitychange"]),
    )
    @is_copy_wanted = true
  }
}

// The world lives on the CPU, so it just waits while there's no GPU.
task play {
  run while @sea_canvas is some(canvas)
  restart on @worlds_replaced

  saved = if @worlds_replaced == 0 { await keeper.load() } else { @opened.take() }
  var world = if take saved is some(snapshot) { resume(snapshot) } else { new_world() }
  var writer = Writer(world.island)
  if @worlds_replaced > 0 { @is_copy_wanted = true }

  // The last world's chart may have been just as long.
  @coasts = world.island.coasts
  report(world.island)
  loop {
    _ = await next_frame(world, edit writer)
    if @has_gpu == true { await animate(edit world, edit writer, canvas) }
  }
}

fn new_world() -> World {
  var world = World()
  if @input.is_restless {
    for _ in 0..head_start_ticks { tick(edit world) }
  }

  world
}

fn resume(take snapshot: Snapshot) -> World {
  Snapshot { island: saved, vent, input: next } = take snapshot

  // This drops any press that came while the kept world was loading.
  (@hand, @last_eruption) = (Hand.after(next.tap(), @hand.pointer), Undo())
  (@is_restless, @is_hurried, @is_paused) = (next.is_restless, false, true)
  World.of(saved, vent)
}

// Writes any file that's asked for while it waits. That's between ticks, so it's one whole moment.
fn next_frame(world: World, edit writer: Writer) -> F64 {
  loop {
    mark_any_new_eruption(world)
    if @is_download_wanted {
      Files.download(file_of(world, edit writer))
      @is_download_wanted = false
    }

    if @is_copy_wanted {
      keeper.keep(file_of(world, edit writer))
      @is_copy_wanted = false
      if @is_paused { report(world.island) }
    }

    frame = await race(
      () => some(await Window.next_frame()),
      () => {
        await until @is_download_wanted or @is_copy_wanted or @last_eruption.is_waiting()
        none
      },
    )

    if frame is some(now) { return now }
  }
}

// A snapshot that's made in the call and only read doesn't copy the island.
fn file_of(world: World, edit writer: Writer) -> File {
  writer.write(Snapshot { island: world.island, vent: world.vent, input: @input })
}

// Returns once the survey's GPU has gone. A hidden tab has no frames, so by the next one there may
// be another GPU in its place.
fn animate(edit world: World, edit writer: Writer, canvas: HTMLCanvasElement) {
  lost_before = @gpus_lost
  var survey = Survey(world.island)
  var unspent = tick_seconds / 4.0, unreported = seconds_between_reports
  var last_frame = await next_frame(world, edit writer)
  loop {
    now = await next_frame(world, edit writer)
    if @gpus_lost != lost_before { return }
    seconds = (now - last_frame) / 1000.0
    last_frame = now

    unspent = min(unspent + seconds, most_ticks_per_frame * tick_seconds)
    deadline = Clock.monotonic() + time_to_hurry
    while unspent >= tick_seconds {
      if @is_paused { world.idle(@hand.pointer) } else { advance(edit world, deadline) }
      unspent -= tick_seconds
    }

    unreported += seconds
    if unreported >= seconds_between_reports {
      report(world.island)
      unreported = 0.0
    }

    survey.follow(world.island, F32(seconds))
    draw(world, survey, canvas)
  }
}

fn advance(edit world: World, deadline: MonotonicTime) {
  tick(edit world)
  @hand.mark_seen()
  if @is_hurried { world.hurry(@input, () => Clock.monotonic() < deadline) }
}

fn tick(edit world: World) {
  mark_any_new_eruption(world)
  world.tick(@input)
}

// It's called as soon as a press begins one, so that it can be taken back at once, and also before
// each tick, in case that comes first.
fn mark_any_new_eruption(world: World) {
  if @last_eruption.is_waiting() { @last_eruption.note_world(world) }
}

fn draw(world: World, survey: Survey, canvas: HTMLCanvasElement) {
  graphics.resize_to_display(canvas, most_pixels: 2_500_000)
  world.draw(canvas, survey, @shows_heat, @aim)
  if @section_canvas is some(inset) {
    graphics.resize_to_display(inset)
    world.draw_section(inset, survey)
  }
}

fn report(island: Island) {
  @tally = island.terrain.tally()
  @erupted = island.terrain.erupted
  @today = coast.chart(island.terrain, island.year)
  if @coasts.size != island.coasts.size { @coasts = island.coasts }
}
