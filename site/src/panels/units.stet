// The rules' whole numbers, in units that a person knows.
import ../rules/column { meter }
import ../rules/grid { cell_meters }

const cell_area = cell_meters * cell_meters

pub fn area(cells: Int) -> Text {
  if cells == 0 { return "no land" }
  if cells * cell_area < 10_000 { return "{(cells * cell_area).with_commas()} m²" }
  "{(F64(cells * cell_area) / 10_000.0).to_fixed(1)} hectares"
}

pub fn volume(amount: Int) -> Text { "{(amount * cell_area / meter).with_commas()} m³" }

expect [area(0), area(99), area(1234)] == ["no land", "9,900 m²", "12.3 hectares"]
expect volume(25 * meter) == "2,500 m³"
