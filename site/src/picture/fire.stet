// The glow of lava: bright where it's bare, and through cracks where it has a roof.
import shading { Rgb, Vec2, abs, black, exp, fract, mix, noise, rgb, saturate, smoothstep, vec2 }
import ./maps { Spot }
import ./patterns { mottle, plates }

// The light of something hot, which runs from dull red near 0 to yellow at 1.
pub fn ember(heat: F32) -> Rgb {
  rgb(heat.powi(2) * 5, heat.powi(4) * 1.15, heat.powi(7) * 0.1)
}

pub fn glow(spot: Spot, time: F32) -> Rgb {
  if spot.warmth + spot.bareness < 0.01 { return black }
  ember(max(bare_heat(spot, time), roofed_heat(spot, time)))
}

// A skin forms in plates that ride on the flow, and the seams between them are the last to dim.
fn bare_heat(spot: Spot, time: F32) -> F32 {
  // Two copies of the pattern take turns to slide and fade, so that neither is stretched for long.
  (first, second) = (fract(time * 0.6), fract(time * 0.6 + 0.5))
  skin = mix(
    skin_at(spot.at - spot.flow * (first * 4)),
    skin_at(spot.at - spot.flow * (second * 4) + 9),
    abs(first * 2 - 1),
  )
  open = saturate(spot.bareness * 1.6 + 0.1 - skin * 0.85) * smoothstep(0.2, 0.26, spot.bareness)
  open.pow(0.65) * (0.55 + spot.warmth * 0.5)
}

fn skin_at(at: Vec2) -> F32 {
  wrinkles = mottle(at * 0.9)
  smoothstep(0, 0.3, plates(at * 0.75 + wrinkles * 1.2)) * 0.5 + wrinkles * 0.8
}

// A tube shows as a trail of red cracks, with a skylight here and there over its hottest part.
fn roofed_heat(spot: Spot, time: F32) -> F32 {
  bend = vec2(noise(spot.at * 1.3), noise(spot.at * 1.3 + 20)) * 0.5
  crack = exp(plates(spot.at * 0.62 + bend) * -10)
  throb = 0.8 + noise(spot.at / 4 + time * 0.8) * 0.35
  tube = smoothstep(0.45, 1, spot.warmth)
  skylight = smoothstep(0.71, 0.76, mottle(spot.at * 0.45) * tube)
  max(crack * (spot.warmth * 0.17 + tube * 0.33) + tube * 0.07, skylight * 0.85) * throb
}
