// The water: the bottom seen through it, the waves on it, and the surf.
import shading { Rgb, Vec2, cos, exp, fract, mix, noise, rgb, saturate, smoothstep, vec2 }
import ../rules/ash { wind }
import ./light { Sky, firelight }
import ./maps { Spot }
import ./patterns { mottle, plates }

const sand: Rgb = rgb(0.5, 0.52, 0.38)
const weed: Rgb = rgb(0.07, 0.17, 0.13)
const sunken_ash: Rgb = rgb(0.13, 0.17, 0.15)
const ocean: Rgb = rgb(0.004, 0.042, 0.11)

// How much of each color a meter of water absorbs.
const absorption: Rgb = rgb(0.85, 0.23, 0.14)

pub fn color(spot: Spot, sky: Sky) -> Rgb {
  depth = max(-spot.height, 0)
  slope = wave_slope(spot, sky.time)
  sun = sky.sun_on(spot)
  light = sun * 0.6 + sky.ambient + firelight * spot.firelight
  clarity = (absorption * -depth).map(exp) * smoothstep(22, 12, depth)
  water = ocean + (bottom(spot, spot.at + slope * 1.2, sky.time) - ocean) * clarity

  // Waves are brighter on the side that faces the sun, and the steepest ones glint.
  tilt = slope.x + slope.y
  sheen = sky.ambient * rgb(0.3, 0.8, 1) * (smoothstep(-0.2, 0.9, slope.dot(wind)) * 0.11)
  glint =
    smoothstep(0.4, 0.9, tilt) * smoothstep(0.72, 0.95, noise(spot.at.rotate(wind) * 4 + sky.time))
  lit = water * light * (1 + tilt * 0.25) + sheen + sun * (glint * 0.35)
  mirrored = firelight * (spot.firelight * (0.1 + smoothstep(-0.2, 0.5, tilt) * 0.25))
  (lit + mirrored).mix(light * 0.85, foam(spot, sky.time))
}

fn bottom(spot: Spot, at: Vec2, time: F32) -> Rgb {
  meadow = smoothstep(0.53, 0.6, mottle(at / 13) * 0.7 + mottle(at / 1.7) * 0.3)
  ground = sand.mix(weed, meadow * 0.7).mix(sunken_ash, spot.erupted)

  // Waves focus the sun into a moving net of bright lines.
  sway = vec2(noise(at * 0.4 + time * 0.5), noise(at * 0.4 - time * 0.45 + 17))
  ground * (0.9 + exp(plates(at * 0.5 + sway) * -9) * 0.3)
}

// This counts the crests of the swell, which run ahead in deep water and lag over the shoal.
fn swell_phase(spot: Spot, time: F32) -> F32 {
  spot.at.dot(wind) * 0.13
    + noise(spot.at / 17) * 1.1
    + exp(min(spot.height, 0) / 6) * 0.8
    - time * 0.3
}

fn wave_slope(spot: Spot, time: F32) -> Vec2 {
  // Ripples are longer across the wind than along it.
  at = vec2(spot.at.dot(wind), spot.at.cross(wind) * 0.45) * 1.2
  ripples =
    vec2(mottle(at - vec2(time * 0.9, 0)), mottle(at + vec2(50 - time * 0.6, time * 0.3))) - 0.5
  ripples * (0.6 + spot.swell * 0.9)
    + wind * (cos(swell_phase(spot, time) * 6.283) * spot.swell * 0.3)
}

// How much of the water is white, from 0 to 1. It follows the swell that erodes the land, so surf
// marks the coasts that are going fastest.
fn foam(spot: Spot, time: F32) -> F32 {
  gusts = noise(spot.at / 6 + time * 0.12)
  shoreward = (1 - fract(spot.from_land * 0.3 + time * 0.3 + noise(spot.at / 9) * 1.5)).powi(3)
  surf =
    shoreward * smoothstep(5, 1.5, spot.from_land) * 0.8 + smoothstep(1.5, 0, spot.from_land) * 0.75
  breakers = fract(swell_phase(spot, time)).powi(5) * smoothstep(-1.6, -0.3, spot.height) * 0.8
  churn = max(surf, breakers) * mix(0.6, 1.2, gusts) * smoothstep(-0.1, 0.9, spot.swell)
  if churn < 0.01 { return 0 }
  lace = plates(spot.at * 1.1 + gusts * 3) * 0.6 + mottle(spot.at * 1.6 - wind * time) * 0.6
  saturate(smoothstep(-0.1, 0.25, churn - lace) * 0.85 + churn * 0.12)
}
