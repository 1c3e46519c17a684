// The moment just before the viewer's last eruption, which they can go back to once.
import shading { Vec2 }
import ./hand { Hand }
import ./snapshot { Snapshot }
import ./vent { Input }
import ./world { World, go_on_alike }

// Presses count as one eruption until this goes by with nothing held.
const time_between_eruptions = 1s

// The handler of a press doesn't have the world. So it leaves just the input that the next tick
// would have had, and the world is added before that tick.
type Start = nothing | waiting(Input) | marked(Snapshot)

// `let_go_at` is none from a press until nothing is held.
pub type Undo { start: Start = :nothing, let_go_at: MonotonicTime? = none }
  // Whatever the world does afterward, the moment stays as it was until a press or a taking back.
  claim every method except [note_press, take_back] {
    if old @start is not :waiting(_) { identical(@start, old @start) }
  }

pub fn Undo.new() -> Undo { Undo {} }

// The year that the island would go back to, if there's an eruption to take back.
pub fn Undo.year(self) -> Int? {
  if @start is :marked(snapshot) { snapshot.island.year } else { none }
}

pub fn Undo.is_waiting(self) -> Bool { @start is :waiting(_) }

// `before` is the input that the next tick would have had without this press.
pub fn Undo.note_press(edit self, before: Input, now: MonotonicTime) {
  spec is_new = old @start is :nothing or (old @let_go_at is some(then) and now - then >= 1s)
  claim if is_new { identical(@start, :waiting(before)) } else { identical(@start, old @start) }
  claim @let_go_at is none

  has_ended = @let_go_at is some(then) and now - then >= time_between_eruptions
  if @start is :nothing or has_ended { @start = :waiting(before) }
  @let_go_at = none
}

// A release may come with nothing held, as when the sea loses the focus. That doesn't restart the
// wait.
pub fn Undo.note_nothing_held(edit self, now: MonotonicTime) {
  claim @let_go_at == (old @let_go_at else now)

  if @let_go_at is none { @let_go_at = now }
}

pub fn Undo.note_world(edit self, world: World) {
  if @start is :waiting(input) {
    @start = :marked(Snapshot { island: world.island, vent: world.vent, input })
  }
}

pub fn Undo.take_back(edit self) -> Snapshot? {
  claim if old @start is :marked(snapshot) {
    identical(result, some(snapshot))
  } else {
    result is none
  }

  claim if result is some(snapshot) {
    (old self).year() == snapshot.island.year
  } else {
    (old self).year() is none
  }

  claim @start is :nothing

  if take replace(edit @start, :nothing) is :marked(snapshot) { snapshot } else { none }
}

// For claims: what's given back after a press on `world`, once that has become `later`.
fn as_taken_back(
  take undo: Undo,
  before: Input,
  now: MonotonicTime,
  world: World,
  later: World,
) -> Snapshot? {
  undo.note_press(before, now)
  undo.note_world(world)
  undo.note_nothing_held(now)
  undo.note_world(later)
  undo.take_back()
}

// Whatever an eruption did, the world that comes back has the island and the vent that were there,
// and its next tick is the one that they would have had, with any tap that was still to be seen.
pub proof fn leaves_no_trace(
  undo: Undo,
  hand: Hand,
  is_restless: Bool,
  now: MonotonicTime,
  world: World,
  later: World,
  pointer: Vec2?,
) {
  require hand.is_empty() and world.island.is_within_limits()
  require undo.start is :nothing or (undo.let_go_at is some(then) and now - then >= 1s)

  spec before = Input { ..hand.input(), is_restless }
  claim as_taken_back(undo, before, now, world, later) is some(back)
    and go_on_alike(world, before, World.of(back.island, back.vent), Input {
      ..Hand.after(back.input.tap(), pointer).input(),
      is_restless: back.input.is_restless,
    })
}
