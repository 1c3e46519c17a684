// Whether a press counts. One that's made with a mouse, a pen, a finger or Space doesn't
// - while there's no GPU to show the sea,
// - just after a click has closed a dialog, and near it, or
// - where a panel that stops presses is in front of the sea.
import browser
import ./display
import ./hand { Hand, Holder }
import ./undo { Undo }
import ./viewer
import ./viewport

// ## On the sea

pub fn press_by_pointer(event: PointerEvent) {
  if follows_a_closing_click(event.client_x, event.client_y, event.time_stamp) { return }
  viewer.point(event)
  is_main_button = event.button == 0
  if is_main_button { press(viewer.holder_of(event)) }
}

// Space presses where the pointer or the ring is, and is held back where a click would be.
pub fn press_by_space(event: KeyEvent) {
  if event.repeat { return }
  if viewer.pointer is some(place) {
    (x, y) = viewport.pixels_of(place)
    is_ring_hidden = viewer.ring is not none and is_sea_covered_at(x, y)
    if is_ring_hidden or follows_a_closing_click(x, y, event.time_stamp) { return }
  }

  press(:keyboard)
}

// app.stet claims that every press comes through here.
fn press(holder: Holder) {
  claim before Hand.press(_, _) { last is_sea_shown returned true }
  claim before Undo.note_press(_, _, _) { last is_sea_shown returned true }

  if is_sea_shown() { viewer.press(holder) }
}

fn is_sea_shown() -> Bool { display.gpu_state == :ready }

// ## On a button that stays on or off

pub view Switch(on.switch, children: view(), ...button) {
  // A press's click comes when it's let go, which may be much later.
  var did_press_count = true

  <button
    ...
    on.pointerdown={
      @did_press_count =
        not follows_a_closing_click(event.client_x, event.client_y, event.time_stamp)
    }
    on.click={
      is_by_key = event.click_count == 0
      if is_by_key or @did_press_count { on.switch() }
    }
    on.keydown.space={
      // A Space that's still down from feeding the vent repeats here, and mustn't count as a click.
      if event.repeat { event.prevent_default() }
    }
  >
    children()
  </button>
}

// ## On a panel

// A pointer's press goes to whatever is in front, so only the ring has to ask. A panel with the
// class `lets-presses-through` is never in front.
fn is_sea_covered_at(x: F64, y: F64) -> Bool {
  document.element_from_point(x, y) is some(front) and front.id != "sea"
}

// A press on a panel with the class `stops-presses` mustn't take the focus from the sea, since that
// would end any press that's on it.
task keep_the_focus {
  document.on_mousedown(event => {
    panel = event.target?.as<browser.Element>()?.closest(".stops-presses")
    if panel is not none { event.prevent_default() }
  })

  await until false
}

// ## After a dialog

// When the first click of a double click closes a dialog, the second lands on whatever was behind
// it.
const longest_gap_ms = 500.0
const reach_pixels = 30.0

data DialogClick { x: F64, y: F64, ms: F64, dialog: HTMLDialogElement }

// The latest clicks and taps in a dialog. One that leaves its dialog open is dropped at the next
// click or key, so any that's still here once the dialog has gone is the one that closed it.
var dialog_clicks: List<DialogClick> = []

// A dialog's events don't bubble out of it, so this hears them on their way in.
task watch_dialogs {
  document.on_click(event => note_click(event), capture: true)
  document.on_keydown(_ => drop_clicks_that_closed_nothing(), capture: true)
  await until false
}

fn note_click(event: browser.PointerEvent) {
  drop_clicks_that_closed_nothing()
  is_by_key = event.detail == 0
  if is_by_key { return }
  dialog = event.target?.as<browser.Element>()?.closest("dialog") else return
  ms = window.performance.now()
  @dialog_clicks.retain(click => ms - click.ms <= longest_gap_ms)
  @dialog_clicks.push(DialogClick { x: event.client_x, y: event.client_y, ms, dialog })
}

fn drop_clicks_that_closed_nothing() {
  @dialog_clicks.retain(click => not click.dialog.is_connected)
}

// `ms` is when the press was made, since a busy page may hear of it much later.
fn follows_a_closing_click(x: F64, y: F64, ms: F64) -> Bool {
  @dialog_clicks.any(
    click => ms - click.ms <= longest_gap_ms and (x - click.x).hypot(y - click.y) <= reach_pixels
  )
}
