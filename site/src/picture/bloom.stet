// The halo that a lens puts around anything very bright.
import graphics { Frame, Texture }
import shading { Rgb, Vec2, black, exp, transparent, vec2 }

const halo_height = 200

pub fn halo(edit frame: Frame, scene: Texture) -> Texture {
  width = (halo_height * frame.width / frame.height).clamp(1, 1000)
  across = frame.render_to_texture(width, halo_height, transparent, (edit pass) => {
    pass.fill(pixel => blur(scene, pixel.uv, vec2(1 / F32(width), 0), 1.1))
  })

  frame.render_to_texture(width, halo_height, transparent, (edit pass) => {
    pass.fill(pixel => blur(across, pixel.uv, vec2(0, 1.0 / halo_height), 0))
  })
}

// The mean, along a line, of the light that's brighter than `threshold`.
fn blur(picture: Texture, uv: Vec2, step: Vec2, threshold: F32) -> Rgb {
  var sum = black, weights: F32 = 0
  for k in -10..=10 {
    weight = exp(F32(k).abs() / -3)
    sum += (picture.sample(uv + step * F32(k)).rgb() - threshold).max(black) * weight
    weights += weight
  }

  sum / weights
}
