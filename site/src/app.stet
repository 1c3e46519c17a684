// The page: the sea fills the window, and the panels float over its corners.
import browser
import shading { vec2 }
import widgets/dialog
import ./display
import ./hand { Hand }
import ./island_file
import ./keeper
import ./panels/chart { Chart }
import ./panels/controls { Controls }
import ./panels/ledger { Ledger }
import ./panels/slice { Slice }
import ./presses
import ./session
import ./undo { Undo }
import ./viewer

// None of these can be undone, so each needs a yes.
claim before session.empty_the_sea() { dialog.confirm returned true }
claim before session.open_island(_) { dialog.confirm returned true }
claim before session.take_back_the_eruption() { dialog.confirm returned true }
claim never uses Undo.take_back except [session.take_back_the_eruption]

// A kept island may be replaced only once it's been read, or the viewer has agreed to lose it.
claim before keeper.allow_replacing() {
  Storage.get_file returned :missing
    or island_file.read_file returned some(_)
    or dialog.confirm returned true
}

claim never uses keeper.allow_replacing except [
  keeper.load,
  keeper.store,
  keeper.give_up_the_old_island,
]

// A yes to taking back isn't a yes to losing an island that the page hasn't read.
claim never uses keeper.give_up_the_old_island except [session.empty_the_sea, session.open_island]

// Nothing goes around the keeper's checks.
claim never uses Storage.set_file except [keeper.store]

// Nor does any press go around the check that there's a sea to be seen.
claim never uses Hand.press except [presses.press]
claim never uses Undo.note_press except [presses.press]

view Page() {
  // The browser's menu may swallow a release. It can open over a panel, and its event's id needn't
  // be that of the pointer that's down.
  <main
    class="dark"
    on.contextmenu={
      if event.touch { event.prevent_default() } else { viewer.release_mice_and_pens() }
    }
  >
    <canvas
      id="sea"
      role="img"
      aria-label="A shallow sea, seen from above. Hold the pointer or Space down to feed a vent. The arrow keys choose where."
      on.mount={display.draw_sea_on(element)}
      tabindex="0"
      on.keydown.space={presses.press_by_space(event)}
      on.keydown.left={viewer.point_by_key(vec2(-1, 0))}
      on.keydown.right={viewer.point_by_key(vec2(1, 0))}
      on.keydown.up={viewer.point_by_key(vec2(0, -1))}
      on.keydown.down={viewer.point_by_key(vec2(0, 1))}
      on.keyup={if event.key == " " { viewer.release(:keyboard) }}
      on.blur={viewer.release_all()}
      on.pointerdown={presses.press_by_pointer(event)}
      on.pointermove={viewer.point(event)}
      on.pointerleave={viewer.stop_pointing()}
      on.pointerup={viewer.release(viewer.holder_of(event))}
      on.pointercancel={viewer.release(viewer.holder_of(event))}
    ></canvas>
    if display.gpu_state == :missing {
      <p class="no-gpu" role="alert">"This page needs WebGPU."</p>
    } else {
      <Ledger/>
      <Controls/>
      <Slice/>
      <Chart/>
    }
  </main>
}
