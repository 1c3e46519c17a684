// Between the window's pixels and places on the map.
import browser
import shading { Vec2, vec2 }
import ./places { nearest_on_the_map }
import ./world { camera }

// A long, narrow window shows ocean beyond the edge of the map.
pub fn place_of(event: PointerEvent) -> Vec2 {
  size = vec2(F32(max(event.width, 1.0)), F32(max(event.height, 1.0)))
  shown = camera(size.x / size.y)
  nearest_on_the_map(shown.top_left + vec2(F32(event.x), F32(event.y)) / size * shown.size)
}

pub fn nearest_in_view(place: Vec2) -> Vec2 {
  size = window_size()
  shown = camera(size.x / size.y)
  nearest_on_the_map(place.max(shown.top_left).min(shown.top_left + shown.size))
}

pub fn pixels_of(place: Vec2) -> (F64, F64) {
  size = window_size()
  shown = camera(size.x / size.y)
  pixels = (place - shown.top_left) / shown.size * size
  (F64(pixels.x), F64(pixels.y))
}

fn window_size() -> Vec2 {
  (width, height) = Window.size()
  vec2(F32(max(width, 1)), F32(max(height, 1)))
}
