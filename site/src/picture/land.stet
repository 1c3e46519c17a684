// Dry land: dark rock and pale ash.
import shading { Rgb, Vec2, mix, noise, rgb, smoothstep, vec2 }
import ./light { Sky, facing_sun, firelight }
import ./maps { Spot }
import ./patterns { mottle }

const basalt: Rgb = rgb(0.055, 0.055, 0.062)
const rust: Rgb = rgb(0.095, 0.065, 0.052)
const ash: Rgb = rgb(0.34, 0.27, 0.19)

pub fn color(spot: Spot, sky: Sky) -> Rgb {
  grain = mottle(spot.at * 1.1)
  ashy = smoothstep(0.3, 0.7, spot.loose_ash + (grain - 0.5) * 0.6)
  rock = basalt.mix(rust, smoothstep(0.45, 0.8, mottle(spot.at / 7)))
  ground = rock.mix(ash, ashy) * (0.75 + grain * 0.5)

  // The spray keeps the lowest ground wet and dark.
  dryness = mix(0.55, 1, smoothstep(0, 0.3, spot.height))
  slope = spot.slope * 0.8 + bumps(spot.at * 1.1, grain) * mix(0.7, 0.2, ashy)
  ground * dryness
    * (sky.sun_on(spot) * facing_sun(slope) + sky.ambient + firelight * spot.firelight)
}

// The slope of the mottling at a place where its value is `here`.
fn bumps(at: Vec2, here: F32) -> Vec2 {
  (vec2(mottle(at + vec2(0.1, 0)), mottle(at + vec2(0, 0.1))) - here) / 0.1
}
