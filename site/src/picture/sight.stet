// The ring that shows where the arrow keys are pointing.
import gpu
import graphics { RenderPass }
import shading { Quad, Vec2, abs, gray, smoothstep }

// It's white with a dark edge, so that it shows on foam and on rock alike.
pub fn draw(edit pass: RenderPass, at: Vec2) {
  pass.draw_quads(
    gpu.Buffer.of([at]),
    :alpha,
    center => Quad.square(center, 3),
    (pixel, center) => {
      from_ring = abs((pixel.position_2d() - center).length() - 2)
      gray(smoothstep(0.3, 0.15, from_ring)).with_alpha(smoothstep(0.55, 0.35, from_ring))
    },
  )
}
