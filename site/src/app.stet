// The page: the sea fills the window, and the panels float over its corners.
import browser
import shading { vec2 }
import widgets/dialog
import ./display
import ./double_clicks
import ./hand { Hand }
import ./island_file
import ./keeper
import ./panels/chart { Chart }
import ./panels/controls { Controls }
import ./panels/ledger { Ledger }
import ./panels/slice { Slice }
import ./session
import ./undo { Undo }

// None of these can be undone, so each needs a yes.
claim before session.empty_the_sea() { dialog.confirm returned true }
claim before session.open_island(_) { dialog.confirm returned true }
claim before session.take_back_the_eruption() { dialog.confirm returned true }
claim never uses Undo.take_back except [session.take_back_the_eruption]

// A kept island may be replaced only once it's been read, or the viewer has agreed to lose it.
claim before keeper.allow_replacing() {
  Storage.get_file returned :missing
    or island_file.read_file returned some(_)
    or dialog.confirm returned true
}

claim never uses keeper.allow_replacing except [
  keeper.load,
  keeper.store,
  keeper.give_up_the_old_island,
]

// A yes to taking back isn't a yes to losing an island that the page hasn't read.
claim never uses keeper.give_up_the_old_island except [session.empty_the_sea, session.open_island]

// Nothing goes around the keeper's checks.
claim never uses Storage.set_file except [keeper.store]

// Nor does any press go around the check that there's a sea to be seen.
claim never uses Hand.press except [session.press]
claim never uses Undo.note_press except [session.press]

view Page() {
  // The browser's menu may swallow a release. It can open over a panel, and its event's id needn't
  // be that of the pointer that's down.
  <main
    class="dark"
    on.contextmenu={
      if event.touch { event.prevent_default() } else { session.release_mice_and_pens() }
    }
  >
    <canvas
      id="sea"
      role="img"
      aria-label="A shallow sea, seen from above. Hold the pointer or Space down to feed a vent. The arrow keys choose where."
      on.mount={display.draw_sea_on(element)}
      tabindex="0"
      on.keydown.space={if not event.repeat { session.press_by_key(event) }}
      on.keydown.left={session.point_by_key(vec2(-1, 0))}
      on.keydown.right={session.point_by_key(vec2(1, 0))}
      on.keydown.up={session.point_by_key(vec2(0, -1))}
      on.keydown.down={session.point_by_key(vec2(0, 1))}
      on.keyup={if event.key == " " { session.release(:keyboard) }}
      on.blur={session.release_all()}
      on.pointerdown={
        if double_clicks.is_stray(event) { return }
        session.point(event)
        if event.button == 0 { session.press(session.holder_of(event)) }
      }
      on.pointermove={session.point(event)}
      on.pointerleave={session.stop_pointing()}
      on.pointerup={session.release(session.holder_of(event))}
      on.pointercancel={session.release(session.holder_of(event))}
    ></canvas>
    if display.gpu_state == :missing {
      <p class="notice" role="alert">"This page needs WebGPU."</p>
    } else {
      <Ledger/>
      <Controls/>
      <Slice/>
      <Chart/>
    }
  </main>
}
