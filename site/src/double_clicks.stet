// When the first click of a double click closes a dialog, the second lands on whatever was behind
// it. This tells such a press from one that was meant.
import browser

const longest_gap_ms = 500.0
const reach_pixels = 30.0

data Click { x: F64, y: F64, ms: F64, dialog: HTMLDialogElement }

// The latest clicks and taps that closed a dialog. The last may yet turn out not to have.
var closings: List<Click> = []

// A dialog's events don't bubble out of it, so this hears them on their way in.
task listen {
  document.on_click(event => note(event), capture: true)
  document.on_keydown(_ => forget_if_still_open(), capture: true)
  await until false
}

fn note(event: browser.PointerEvent) {
  forget_if_still_open()
  is_by_key = event.detail == 0
  if is_by_key { return }
  dialog = event.target?.as<browser.Element>()?.closest("dialog") else return
  ms = window.performance.now()
  @closings.retain(click => ms - click.ms <= longest_gap_ms)
  @closings.push(Click { x: event.client_x, y: event.client_y, ms, dialog })
}

// If a click's dialog is still there at the next click or key, then it didn't close it.
fn forget_if_still_open() { @closings.retain(click => not click.dialog.is_connected) }

// It goes by when the press was made, since a busy page may hear of it much later.
pub fn is_stray(press: PointerEvent) -> Bool {
  is_stray_at(press.client_x, press.client_y, press.time_stamp)
}

pub fn is_stray_at(x: F64, y: F64, ms: F64) -> Bool {
  @closings.any(
    click => ms - click.ms <= longest_gap_ms and (x - click.x).hypot(y - click.y) <= reach_pixels
  )
}
