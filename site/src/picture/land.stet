// Dry land: dark rock, pale ash, and the plants that cover them in time.
import shading { Rgb, Vec2, clamp, exp, mix, noise, rgb, smoothstep, vec2 }
import ./light { Sky, facing_sun, firelight }
import ./maps { Spot }
import ./patterns { mottle }

const basalt: Rgb = rgb(0.055, 0.055, 0.062)
const rust: Rgb = rgb(0.095, 0.065, 0.052)
const ash: Rgb = rgb(0.34, 0.27, 0.19)
const moss: Rgb = rgb(0.165, 0.195, 0.05)
const grass: Rgb = rgb(0.085, 0.19, 0.035)
const leaves: Rgb = rgb(0.028, 0.1, 0.035)

pub fn color(spot: Spot, sky: Sky) -> Rgb {
  grain = mottle(spot.at * 1.1)
  ashy = smoothstep(0.3, 0.7, spot.loose_ash + (grain - 0.5) * 0.6)
  rock = basalt.mix(rust, smoothstep(0.45, 0.8, mottle(spot.at / 7)))
  growth = overgrowth(spot, grain)
  ground = rock.mix(ash, ashy).mix(plants(spot), growth) * (0.75 + grain * 0.5)

  // The spray keeps the lowest ground wet and dark.
  dryness = mix(0.55, 1, smoothstep(0, 0.3, spot.height))
  slope = spot.slope * 0.8 + bumps(spot.at * 1.1, grain) * mix(0.7, 0.25, max(ashy, growth))
  ground * dryness
    * (sky.sun_on(spot) * facing_sun(slope) + sky.ambient + firelight * spot.firelight)
}

// How much of the ground is covered. Plants take hold in patches, and shun cliffs and the spray.
fn overgrowth(spot: Spot, grain: F32) -> F32 {
  vigor = min(spot.maturity * 1.55, 1) - spot.loose_ash * 0.3
  hardship = mottle(spot.at / 5 + 60) * 0.6
    + grain * 0.45
    + smoothstep(0.35, 1.5, spot.slope.length()) * 0.7
    + smoothstep(1.2, 0.2, spot.height)
  smoothstep(-0.08, 0.14, vigor - hardship)
}

// Moss gives way to grass, and after some centuries to groves of trees.
fn plants(spot: Spot) -> Rgb {
  soil = mottle(spot.at / 8 + 25)
  meadow = moss.mix(grass, smoothstep(0.04, 0.28, spot.maturity * soil * soil))
  canopy = spot.at.rotate(vec2(0.6, 0.8)) * 1.3
  crown = noise(canopy)
  sunward = clamp(1 + (crown - noise(canopy - vec2(-0.06, 0.4))) * 1.6, 0.3, 2)
  wooded =
    smoothstep(0, 0.03, soil + crown * 0.14 + smoothstep(0.45, 1, spot.maturity) * 0.45 - 1.02)
  meadow.mix(leaves * sunward, wooded)
}

// The slope of the mottling at a place where its value is `here`.
fn bumps(at: Vec2, here: F32) -> Vec2 {
  (vec2(mottle(at + vec2(0.1, 0)), mottle(at + vec2(0, 0.1))) - here) / 0.1
}
