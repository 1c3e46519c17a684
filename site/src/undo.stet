// The moment just before the viewer's last eruption, which they can go back to once.
import ./island_file { Snapshot }
import ./rules/island { Island }
import ./vent { Input, Vent }

// Presses count as one eruption until this goes by with nothing held.
const time_between_eruptions = 1s

// The handler of a press doesn't have the world. So it leaves just the input that the next tick
// would have had, and the world is added before that tick.
type Start = nothing | waiting(Input) | marked(Snapshot)

// `let_go_at` is none from a press until nothing is held.
pub type Undo { start: Start = :nothing, let_go_at: MonotonicTime? = none }

pub fn Undo.new() -> Undo { Undo {} }

// The year that the island would go back to, if there's an eruption to take back.
pub fn Undo.year(self) -> Int? {
  if @start is :marked(snapshot) { snapshot.island.year } else { none }
}

pub fn Undo.is_waiting(self) -> Bool { @start is :waiting(_) }

// `before` is the input that the next tick would have had without this press.
pub fn Undo.note_press(edit self, before: Input, now: MonotonicTime) {
  has_ended = @let_go_at is some(then) and now - then >= time_between_eruptions
  if @start is :nothing or has_ended { @start = :waiting(before) }
  @let_go_at = none
}

// A release may come with nothing held, as when the sea loses the focus. That doesn't restart the
// wait.
pub fn Undo.note_nothing_held(edit self, now: MonotonicTime) {
  if @let_go_at is none { @let_go_at = now }
}

pub fn Undo.note_world(edit self, island: Island, vent: Vent) {
  if @start is :waiting(input) { @start = :marked(Snapshot { island, vent, input }) }
}

pub fn Undo.take_back(edit self) -> Snapshot? {
  if take replace(edit @start, :nothing) is :marked(snapshot) { snapshot } else { none }
}
