// How a page test points and presses.
import test_tabs { BrowserTab, css, wait }

// In pixels, from the window's top left corner.
pub data Spot { x: F64, y: F64 }

// These are in the usual window, of 600 by 400.
pub const middle = Spot { x: 300.0, y: 200.0 }
pub const northwest = Spot { x: 200.0, y: 160.0 }
pub const southeast = Spot { x: 400.0, y: 240.0 }

pub fn middle_of(tab: BrowserTab, target: Str) -> Spot {
  box = tab.bounding_box(target)
  Spot { x: box.x + box.width / 2.0, y: box.y + box.height / 2.0 }
}

pub type Device = mouse | finger

// Begins a press on whatever is at that spot.
pub fn put_down(tab: BrowserTab, at: Spot = middle, device: Device = :mouse) {
  front =
    css(["dialog.confirm", "dialog"].first_where(name => tab.is_visible(css(name))) else "body")
  box = tab.bounding_box(front)
  if device == :finger {
    tab.finger_down(front, at.x - box.x, at.y - box.y)
  } else {
    tab.point_at(front, at.x - box.x, at.y - box.y)
    tab.pointer_down()
  }
}

pub fn press(tab: BrowserTab, at: Spot = middle, device: Device = :mouse, held: Duration = 0s) {
  put_down(tab, at: at, device: device)
  wait(held)
  if device == :finger { tab.finger_up() } else { tab.pointer_up() }
}

// Where the first arrow key moves the ring from, if nothing is pointing.
pub const middle_cell = Spot { x: 302.0, y: 202.0 }

// In the usual window, each press of an arrow key is 8 pixels.
pub fn move_the_ring(tab: BrowserTab, from: Spot, to: Spot) {
  for (pixels, back, forth) in [(to.x - from.x, "left", "right"), (to.y - from.y, "up", "down")] {
    steps = (pixels / 8.0).round().to_int() else panic("that isn't a spot")
    for _ in 0..steps.abs() {
      tab.press(if steps < 0 { back } else { forth })
    }
  }
}
