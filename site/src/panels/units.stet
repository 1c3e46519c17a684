// The rules' whole numbers, in units that a person knows.
import ../rules/column { meter }
import ../rules/grid { cell_meters }
import ../rules/terrain { Tally }

const cell_area = cell_meters * cell_meters

pub fn area(cells: Int) -> Text {
  if cells == 0 { return "no land" }
  if cells * cell_area < 10_000 { return "{(cells * cell_area).with_commas()} m²" }
  "{(F64(cells * cell_area) / 10_000.0).to_fixed(1)} hectares"
}

pub data Volumes { lava: Int, rock: Int, ash: Int }

pub fn cubic_meters(amount: Int) -> Int { amount * cell_area / meter }

// It rounds running totals, so that the figures add up on the screen as they do in the rules.
pub fn volumes(tally: Tally) -> Volumes {
  claim result.lava + result.rock + result.ash
    == (tally.lava + tally.rock + tally.ash) * cell_area / meter

  lava = cubic_meters(tally.lava)
  rock = cubic_meters(tally.lava + tally.rock) - lava
  Volumes { lava, rock, ash: cubic_meters(tally.lava + tally.rock + tally.ash) - lava - rock }
}

expect [area(0), area(99), area(1234)] == ["no land", "9,900 m²", "12.3 hectares"]
expect volumes(Tally { lava: 1600, rock: 5600, ash: 9800 }) == Volumes { lava: 1, rock: 6, ash: 10 }
