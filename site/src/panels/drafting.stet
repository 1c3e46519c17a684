// How coasts are laid out on the chart's sheet.
import shading { direction, vec2 }
import ../rules/coast { Coast, Point, points_per_cell }
import ../rules/grid

// The latest coasts, up to `year`, that have any land to draw. All of them would be a scribble.
pub fn latest(coasts: [Coast], year: Int, most_outlines: Int) -> List<Coast> {
  var drawn = List<Coast>()
  for past in reverse coasts {
    if past.year <= year and past.land > 0 and drawn.size < most_outlines { drawn.push(past) }
  }

  drawn.reverse()
  drawn
}

// The part of the map that the sheet shows. It's always four units wide to three high.
pub data Sheet { left: Int, top: Int, width: Int, height: Int }

// The sheet grows in steps of this size, so that it doesn't creep along with the coast.
const margin = 8 * points_per_cell

pub fn sheet_for(coasts: [Coast], newest: Coast) -> Sheet {
  points = (coasts.flat_map(past => past.shores) + newest.shores).flat_map(shore => shore)
  (left, right) = span(points.map(point => point.x), grid.width)
  (top, bottom) = span(points.map(point => point.y), grid.height)
  height = max(bottom - top, (right - left) * 3 / 4)
  width = height * 4 / 3
  Sheet { left: (left + right - width) / 2, top: (top + bottom - height) / 2, width, height }
}

fn span(places: [Int], cells: Int) -> (Int, Int) {
  (some(low), some(high)) = (places.min(), places.max()) else return (0, cells * points_per_cell)
  ((low - margin / 2).floor_div(margin) * margin, (high + margin / 2).ceil_div(margin) * margin)
}

pub fn svg_path(outlined: Coast) -> Text {
  outlined.shores
    .map(shore => "M" + shore.map(point => "{point.x},{point.y}").join(" ") + "Z")
    .join("")
}

// Each century is labeled on a different side, so that neighboring labels don't collide.
pub fn label_place(outlined: Coast) -> Point? {
  side = direction(F32(outlined.year / 100) * 2.4)
  outlined.shores
    .flat_map(shore => shore)
    .max_by(point => vec2(F32(point.x), F32(point.y)).dot(side).to_int_clamped())
}

// The hue of a century's ink, in degrees.
pub fn hue(outlined: Coast) -> Int { (outlined.year / 100 * 43 + 345) % 360 }
