// Where and when lava comes up. The viewer decides, unless the volcano has been left to itself.
import bytes { Bytes }
import shading { Vec2, random, vec2 }
import ./places { cell_at, map_size }
import ./rules/grid { Cell }
import ./rules/island { ticks_per_second }

// A press within this many cells of the vent feeds it, and one farther off opens a new one.
const mouth_radius = 4

// A vent that kept up with a dragged pointer would spread its ash too thinly to make any land.
const creep_per_tick: F32 = 4.0 / ticks_per_second

// Even a tap gives a burst that can be seen.
const shortest_burst = 15

// No phase is timed for longer than this.
const longest_phase = 3600 * ticks_per_second

// A press that no tick has seen yet. It still counts once it's let go, since a quick one can begin
// and end between two ticks.
pub data Tap { at: Vec2? }

// What the viewer is doing as a tick begins. A press is a tap for its first tick, and a hold after
// that. Each is at a place on the map, and a press with no place feeds the vent where it is.
pub type Gesture = pointing(at: Vec2?) | tapping(Tap) | holding(at: Vec2?)

pub data Input { gesture: Gesture = :pointing(none), is_restless: Bool = false }

pub fn Input.is_pressed(self) -> Bool { @gesture is :tapping(_) | :holding(_) }

pub fn Input.tap(self) -> Tap? {
  if @gesture is :tapping(tap) { tap } else { none }
}

type Phase = resting | fed | erupting_alone

// `ticks` is how long the phase has lasted, and `eruptions` counts those that it had by itself.
pub type Vent {
  pub readonly at: Vec2 = map_size / 2,
  phase: Phase = :resting,
  ticks: Size = 0,
  eruptions: u32 = 0,
  was_restless: Bool = false,
}

pub Vent is Bytes

pub fn Vent.new() -> Vent { Vent {} }

pub spec fn Vent.is_erupting(self) -> Bool { @phase != :resting }

pub fn Vent.erupting_cell(self) -> Cell? {
  claim (result is not none) == @is_erupting()
  claim if result is some(cell) { cell == cell_at(@at) }

  if @phase == :resting { none } else { cell_at(@at) }
}

// A new press opens a vent at the pointer, unless there's one within four cells of it.
pub spec fn went_to_the_press(before: Vent, after: Vent, input: Input) -> Bool {
  if input.gesture is :tapping(Tap { at: some(place) }) {
    identical(after.at, if (place - before.at).length() > 4 { place } else { before.at })
  }
}

pub fn Vent.tick(edit self, input: Input) {
  claim if input.is_pressed() { @is_erupting() }
  claim went_to_the_press(old self, self, input)

  // Left alone, a vent does no more than finish a tap's burst.
  claim if not input.is_pressed() and not input.is_restless and @is_erupting() {
    old @phase == :fed and @phase == :fed and old @ticks < @ticks < shortest_burst
  }

  @ticks = min(@ticks + 1, longest_phase)
  match input.gesture {
    :tapping(tap) => @feed(tap.at else @at, false)
    :holding(at) => @feed(at else @at, @phase == :fed)
    :pointing(_) if @has_run_out(input.is_restless) => @begin(:resting)
    :pointing(_) => if input.is_restless and @is_due() { @wake() }
  }

  @was_restless = input.is_restless
}

fn Vent.feed(edit self, pointer: Vec2, is_drag: Bool) {
  away = pointer - @at
  if away.length() > mouth_radius {
    @at = if is_drag { @at + away.normalize_or_zero() * creep_per_tick } else { pointer }
  }

  if not is_drag { @begin(:fed) }
}

fn Vent.has_run_out(self, is_restless: Bool) -> Bool {
  match @phase {
    :resting => false
    :fed => @ticks >= shortest_burst
    :erupting_alone => not is_restless or @has_lasted(18, 34)
  }
}

// A volcano that has just been made restless doesn't keep the viewer waiting.
fn Vent.is_due(self) -> Bool {
  @phase == :resting and (not @was_restless or @has_lasted(35, 90))
}

// Whether this phase has lasted its own number of seconds, which is somewhere between these two.
fn Vent.has_lasted(self, shortest: F32, longest: F32) -> Bool {
  F32(@ticks) / ticks_per_second >= shortest + (longest - shortest) * @roll(0)
}

fn Vent.wake(edit self) {
  offset = vec2(@roll(1), @roll(2)) - 0.5
  if @eruptions > 0 { @at = map_size * (offset * 0.28 + 0.5) }
  @eruptions +%= 1
  @begin(:erupting_alone)
}

// Each eruption has three dice.
fn Vent.roll(self, die: u8) -> F32 { random(Int(@eruptions) * 3 + die) }

fn Vent.begin(edit self, phase: Phase) { (@phase, @ticks) = (phase, 0) }
