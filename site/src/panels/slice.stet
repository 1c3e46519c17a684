// The frame around the cross-section, and the key to its colors.
import browser
import ../display

pub view Slice() {
  <figure class="stops-presses">
    <canvas
      id="section"
      role="img"
      aria-label="A slice through the island's layers"
      on.mount={display.draw_section_on(element)}
    ></canvas>
    <figcaption>
      <i>"Under the dotted line"</i>
      <span class="swatch lava">"lava"</span>
      <span class="swatch rock">"rock"</span>
      <span class="swatch loose">"loose ash"</span>
      <span class="swatch buried">"buried ash"</span>
    </figcaption>
  </figure>
}
