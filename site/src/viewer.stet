// Where the viewer is pointing, what they're holding, and the last eruption that they began.
// presses.stet decides which presses get this far.
import browser
import shading { Vec2 }
import ./hand { Hand, Holder }
import ./places { center_of }
import ./rules/grid
import ./snapshot { Snapshot }
import ./switches
import ./undo { Undo }
import ./vent { Input, Tap }
import ./viewport
import ./world { World }

const cells_per_key = 2

var hand = Hand()
pub live pointer = @hand.pointer
pub live input = Input { ..@hand.input(), is_restless: switches.is_restless }

// Where the arrow keys are pointing, unless a real pointer has moved since.
pub var ring: Vec2? = none

var last_eruption = Undo()
pub live year_to_go_back_to = @last_eruption.year()
pub live is_eruption_unmarked = @last_eruption.is_waiting()

// A new world begins with nothing held, and nothing to take back.
pub fn start_over(tap: Tap?, keeps_the_pointer: Bool) {
  if not keeps_the_pointer { (@hand, @ring) = (Hand(), none) }
  (@hand, @last_eruption) = (Hand.after(tap, @hand.pointer), Undo())
}

// ## Pointing

pub fn holder_of(event: PointerEvent) -> Holder {
  if event.touch { :finger(event.id) } else { :mouse_or_pen(event.id) }
}

pub fn point(event: PointerEvent) {
  @ring = none
  @hand.point(holder_of(event), viewport.place_of(event))
}

pub fn point_by_key(heading: Vec2) {
  wanted = (@hand.pointer else center_of(grid.middle)) + heading * cells_per_key
  place = viewport.nearest_in_view(wanted)
  @ring = place
  @hand.point(:keyboard, place)
}

pub fn stop_pointing() {
  if @ring is none { @hand.stop_pointing() }
}

// ## Pressing

// The viewer takes over from the volcano, and ends any pause.
pub fn press(holder: Holder) {
  @last_eruption.note_press(@input, Clock.monotonic())
  @hand.press(holder)
  switches.set_restless(false)
  switches.set_paused(false)
}

pub fn mark_seen() { @hand.mark_seen() }

pub fn release(holder: Holder) { let_go((edit held) => held.release(holder)) }
pub fn release_mice_and_pens() { let_go((edit held) => held.release_mice_and_pens()) }
pub fn release_all() { let_go((edit held) => held.release_all()) }

fn let_go(end_presses: fn(edit Hand)) {
  end_presses(edit @hand)
  if @hand.is_empty() { @last_eruption.note_nothing_held(Clock.monotonic()) }
}

// ## The last eruption

// It's called as soon as a press begins one, so that it can be taken back at once, and also before
// each tick, in case that comes first.
pub fn mark_any_new_eruption(world: World) {
  if @last_eruption.is_waiting() { @last_eruption.note_world(world) }
}

// Gives the moment before it, but only once.
pub fn take_back() -> Snapshot? { @last_eruption.take_back() }
