// The light that everything is seen by.
import shading { Rgb, Vec2, Vec3, exp, rgb, saturate, smoothstep, vec3 }
import ../rules/ash { wind }
import ./maps { Spot }
import ./patterns { mottle }

pub const toward_sun: Vec3 = vec3(-0.56, -0.56, 0.61)

pub data Sky { time: F32, sun: Rgb, ambient: Rgb }

// `gloom` runs from 0 on a clear day to 1 under the cloud of an eruption.
pub fn Sky.new(time: F32, gloom: F32) -> Sky {
  shade = smoothstep(0, 1, gloom)
  Sky {
    time,
    sun: rgb(1.6, 1.42, 1.15).mix(rgb(0.5, 0.33, 0.3), shade),
    ambient: rgb(0.26, 0.34, 0.46).mix(rgb(0.08, 0.15, 0.32), shade),
  }
}

pub const firelight: Rgb = rgb(5, 1.1, 0.15)

// The sunlight that gets past the clouds and the hills.
pub fn Sky.sun_on(self, spot: Spot) -> Rgb {
  cloud = smoothstep(0.55, 0.72, mottle(spot.at / 60 - wind * (@time * 0.03)))
  @sun * (spot.sunlight * (1 - cloud * 0.4))
}

// How squarely a surface with this slope faces the sun, from 0 to 1.
pub fn facing_sun(slope: Vec2) -> F32 {
  saturate(vec3(-slope.x, -slope.y, 1).normalize_or_zero().dot(toward_sun))
}

// Lets bright colors fade gently toward white, and darkens the corners.
pub fn develop(color: Rgb, uv: Vec2) -> Rgb {
  exposure = 1.8 - (uv - 0.5).length_squared() * 0.9
  color.map(amount => max(1 - exp(-amount * exposure), 0).pow(1.25))
}
