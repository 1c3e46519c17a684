// What the viewer is doing to the sea. Events come at any time, so this keeps what the next tick
// needs to know of them.
import shading { Vec2 }
import ./vent { Input }

// A pointer is a mouse, a pen or one finger.
pub type Holder = keyboard | pointer(id: Int)

// With no place of its own, it's wherever the vent is.
data Press { at: Vec2? }

// `unseen` is a press that no tick has seen yet. A quick tap can begin and end between two.
pub type Hand { pointer: Vec2? = none, is_pressed: Bool = false, unseen: Press? = none }
  // Until a tick has seen a press, nothing that the pointer does can lose it or move it.
  claim every method except [press, mark_seen] {
    if old @unseen is not none { identical(@input(), (old self).input()) }
  }

pub fn Hand.new() -> Hand { Hand {} }

pub fn Hand.input(self) -> Input {
  if @unseen is some(press) {
    return Input { pointer: press.at, is_pressed: true, is_new_press: true }
  }

  Input { pointer: @pointer, is_pressed: @is_pressed }
}

pub fn Hand.point(edit self, _holder: Holder, at: Vec2) { @pointer = at }
pub fn Hand.stop_pointing(edit self) { @pointer = none }

pub fn Hand.press(edit self, _holder: Holder) {
  claim @input().is_pressed and @input().is_new_press and identical(@input().pointer, old @pointer)

  (@is_pressed, @unseen) = (true, Press { at: @pointer })
}

pub fn Hand.release(edit self, _holder: Holder) { @is_pressed = false }
pub fn Hand.release_all(edit self) { @is_pressed = false }
pub fn Hand.mark_seen(edit self) { @unseen = none }
