// The page: the sea fills the window, and the panels float over its corners.
import browser
import ./panels/chart { Chart }
import ./panels/ledger { Ledger }
import ./session

view Page() {
  <main class="dark">
    <canvas
      id="sea"
      role="img"
      aria-label="A shallow sea, seen from above. Hold the pointer down to feed a volcanic vent."
      on.mount={session.draw_sea_on(element)}
      on.pointerdown={session.press(event)}
      on.pointermove={session.move(event)}
      on.pointerup={session.release()}
      on.pointercancel={session.release()}
      on.contextmenu={if event.touch { event.prevent_default() }}
    ></canvas>
    <Ledger/>
    <Chart/>
    if session.has_gpu == false { <p class="notice" role="alert">"This page needs WebGPU."</p> }
  </main>
}
