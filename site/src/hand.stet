// What the viewer is doing to the sea. Events come at any time, so this keeps what the next tick
// needs to know of them.
import shading { Vec2 }
import ./vent { Input }

// A quick tap can begin and end between two ticks.
pub type Hand { pointer: Vec2? = none, is_pressed: Bool = false, has_unseen_press: Bool = false }
  // Until a tick has seen a press, nothing that the pointer does can lose it or move it.
  claim every method except [press, mark_seen] {
    if old @has_unseen_press { identical(@input(), (old self).input()) }
  }

pub fn Hand.new() -> Hand { Hand {} }

pub fn Hand.input(self) -> Input {
  Input { pointer: @pointer, is_pressed: @is_pressed or @has_unseen_press }
}

pub fn Hand.point(edit self, at: Vec2) { @pointer = at }
pub fn Hand.stop_pointing(edit self) { @pointer = none }

pub fn Hand.press(edit self) {
  claim @has_unseen_press and @input().is_pressed and identical(@input().pointer, old @pointer)

  (@is_pressed, @has_unseen_press) = (true, true)
}

pub fn Hand.release(edit self) { @is_pressed = false }
pub fn Hand.mark_seen(edit self) { @has_unseen_press = false }
