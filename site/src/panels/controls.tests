import ../rules/column { centimeter }
import ../rules/grid
import ../rules/island { Island, run }
import ../rules/terrain { Terrain }

const ash_hint = "The waves take the loose ash first. Hold to erupt again."
const rock_hint = "Rock gives way slowly. Hold to erupt again, or hurry the years."

fn hint_in(edit island: Island, year: Int) -> Str {
  while island.year < year { island.tick(none) }
  hint(Input {}, island.terrain.tally())
}

test "the hint for a young island of ash talks of ash" {
  var island = Island()
  run(edit island, 3, grid.middle)
  expect hint_in(edit island, 10) == ash_hint
}

test "the hint for an island that's been washed bare talks of rock" {
  set_time_limit(2m)
  var island = Island()
  run(edit island, 20, grid.middle)
  expect hint_in(edit island, 200) == rock_hint
  expect hint_in(edit island, 800) == rock_hint
}

table Depth | amount: Int {
  bare      | 0
  too_thin  | 30 * centimeter - 1
  just_deep | 30 * centimeter
  deep      | 2 * meter
}

// The top of a dry patch is right at sea level.
data Patch { is_dry: Bool, ash: Depth, is_buried: Bool }

// Each patch is one cell. The rest is deep water, where their ash is made and more is left.
fn terrain_of(patches: [Patch]) -> Terrain {
  var terrain = Terrain(cell => if patches.get(cell) is some(patch) {
    -patch.ash.amount - (if patch.is_buried { 1 } else { 0 }) - (if patch.is_dry { 0 } else { 1 })
  } else {
    -1000 * meter
  })

  terrain.erupt(patches.size, 500 * meter)
  terrain.quench(patches.size)
  for cell, patch in patches {
    terrain.move_ash(patches.size, cell, patch.ash.amount)
    if patch.is_buried { terrain.erupt(cell, 1) }
  }

  terrain
}

type Patches = List<Patch> where it.size <= 12
type BareCells = Int where 0 <= it <= 30

test "the hint talks of ash just while a tenth of the land has 30 cm of it on top" (
  patches: Patches,
  bare_cells: BareCells,
) {
  all = patches + List.filled(bare_cells, Patch { is_dry: true, ash: :bare, is_buried: false })
  dry = all.filter(patch => patch.is_dry)
  ashy = dry.count(patch => patch.ash is :just_deep | :deep and not patch.is_buried)
  shown = hint(Input {}, terrain_of(all).tally())
  if dry.is_empty() {
    expect shown.starts_with("The sea has it all.")
  } else {
    expect shown == (if ashy * 10 >= dry.size { ash_hint } else { rock_hint })
  }
}

test "exactly a tenth is enough" {
  bare = Patch { is_dry: true, ash: :bare, is_buried: false }
  ashy = Patch { ..bare, ash: :just_deep }
  expect hint(Input {}, terrain_of(List.filled(9, bare) + [ashy]).tally()) == ash_hint
  expect hint(Input {}, terrain_of(List.filled(10, bare) + [ashy]).tally()) == rock_hint
}
