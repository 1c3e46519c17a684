// What the viewer is doing to the sea. Events come at any time, so this keeps what the next tick
// needs to know of them.
import shading { Vec2 }
import ./vent { Input, Tap }

pub type Holder = keyboard | mouse_or_pen(id: Int) | finger(id: Int)

// With no place of its own, a press is wherever the vent is.
data Press { holder: Holder, at: Vec2? }

// `held` is oldest first, and the oldest steers the vent. `unseen` waits for the next tick, whether
// or not its press is still held.
pub type Hand { pub readonly pointer: Vec2? = none, held: List<Press> = [], unseen: Tap? = none }
  // Until a tick has seen a press, nothing can lose it, and only another press can move it.
  claim every method except [mark_seen] {
    if old @unseen is not none { @unseen is not none }
  }
  claim every method except [press, release, release_mice_and_pens, mark_seen] {
    if old @unseen is not none { identical(@input(), (old self).input()) }
  }
  claim every method except [press, release, release_mice_and_pens, release_all] {
    every holder: Holder { @is_held_by(holder) == (old self).is_held_by(holder) }
  }

pub fn Hand.new() -> Hand { Hand {} }

// Nothing is held, but a snapshot's tap is still to be seen.
pub fn Hand.after(tap: Tap?, pointer: Vec2?) -> Hand {
  claim result.held.is_empty() and result.input().is_pressed() == (tap is not none)
  claim identical(result.input().tap(), tap)

  Hand { pointer, unseen: tap }
}

spec fn Hand.is_held_by(self, holder: Holder) -> Bool {
  any press in @held { press.holder == holder }
}

pub fn Hand.is_empty(self) -> Bool {
  claim result == not any holder: Holder { @is_held_by(holder) }

  @held.is_empty()
}

pub fn Hand.input(self) -> Input {
  claim result.is_pressed() == (@unseen is not none or any holder: Holder { @is_held_by(holder) })

  if @unseen is some(tap) { return Input { gesture: :tapping(tap) } }
  oldest = @held.first() else return Input { gesture: :pointing(@pointer) }
  Input { gesture: :holding(oldest.at) }
}

// Space goes along with whatever is pointing.
pub fn Hand.point(edit self, holder: Holder, at: Vec2) {
  @pointer = at
  for edit press in @held {
    if press.holder == holder or press.holder == :keyboard { press.at = at }
  }
}

pub fn Hand.stop_pointing(edit self) { @pointer = none }

pub fn Hand.press(edit self, holder: Holder) {
  claim every other: Holder {
    @is_held_by(other) == (other == holder or (old self).is_held_by(other))
  }

  claim if old @held.is_empty() {
    identical(@input().gesture, :tapping(Tap { at: old @pointer }))
  }

  // The browser may never have reported the end of its last press.
  @release(holder)
  if @held.is_empty() { @unseen = Tap { at: @pointer } }
  @held.push(Press { holder, at: @pointer })
}

pub fn Hand.release(edit self, holder: Holder) {
  claim every other: Holder {
    @is_held_by(other) == (other != holder and (old self).is_held_by(other))
  }

  claim if @held.is_empty() { identical(@unseen, old @unseen) }

  end_presses(edit @held, edit @unseen, other => other == holder)
}

pub fn Hand.release_mice_and_pens(edit self) {
  claim every holder: Holder {
    @is_held_by(holder) == (holder is not :mouse_or_pen(_) and (old self).is_held_by(holder))
  }

  claim if @held.is_empty() { identical(@unseen, old @unseen) }

  end_presses(edit @held, edit @unseen, holder => holder is :mouse_or_pen(_))
}

// If one of them was steering, the next takes over as if it had just been pressed.
fn end_presses(edit held: List<Press>, edit unseen: Tap?, is_ended: fn(Holder) -> Bool) {
  was_steering = held.first() is some(oldest) and is_ended(oldest.holder)
  held.retain(press => not is_ended(press.holder))
  if was_steering and held.first() is some(next) { unseen = Tap { at: next.at } }
}

pub fn Hand.release_all(edit self) {
  claim @held.is_empty()

  @held.clear()
}

pub fn Hand.mark_seen(edit self) {
  claim @unseen is none

  @unseen = none
}
