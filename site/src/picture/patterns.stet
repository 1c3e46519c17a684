// Patterns that give surfaces more detail than the cells have.
import shading { Vec2, floor, fract, noise, vec2, vec3 }

const turn: Vec2 = vec2(0.8, 0.6)

// Cloudy noise from 0 to 1. Each layer is turned, so that none lines up with the screen.
pub fn mottle(at: Vec2) -> F32 {
  coarse = at.rotate(turn)
  medium = coarse.rotate(turn) * 2.1
  fine = medium.rotate(turn) * 2.1
  noise(coarse) * 0.53 + noise(medium) * 0.3 + noise(fine) * 0.17
}

// Crazy paving. This is 0 on a crack between two plates, and nears 1 in the middle of a plate.
pub fn plates(at: Vec2) -> F32 {
  var nearest: F32 = 9, next: F32 = 9
  for k in 0..9 {
    square = at.map(floor) + vec2(F32(k % 3 - 1), F32(k / 3 - 1))
    distance = (square + scatter(square) - at).length()
    next = min(next, max(nearest, distance))
    nearest = min(nearest, distance)
  }

  next - nearest
}

// A point in the unit square that looks random.
fn scatter(square: Vec2) -> Vec2 {
  seed = (vec3(square.x, square.y, square.x) * vec3(0.1031, 0.103, 0.0973)).map(fract)
  mixed = seed + seed.dot(vec3(seed.y, seed.z, seed.x) + 33.33)
  vec2((mixed.x + mixed.y) * mixed.z, (mixed.x + mixed.z) * mixed.y).map(fract)
}
