// A year of waves. They carry loose ash off easily, and wear bare rock slowly into more of it.
import shading { random }
import ./column { Amount, Column, centimeter, meter, top_of }
import ./grid { Cell, width }
import ./swell { Strength, full_strength, is_open_sea }
import ./terrain { Terrain }

// Waves don't stir the bottom below this depth.
pub const wave_base = 7 * meter

// What a full swell can take from a cell in a year.
const ash_per_year = 40 * centimeter
const rock_per_year = 9 * centimeter

// Waves churn through loose ash that is thinner than this, and reach the rock.
const blanket = 30 * centimeter

// Waves build beaches and spits no higher than this.
const beach_height = 30 * centimeter

// The claims spell out these limits again, so that a slip in a constant can't loosen them.

// A cell is exposed if it's in the open sea or on its shore, and isn't too deep.
spec fn is_exposed(columns: [Column], cell: Cell) -> Bool {
  require cell < columns.size

  top_of(columns[cell]) > -7 * meter
    and (is_open_sea(columns, cell)
      or is_open_sea(columns, cell - 1)
      or is_open_sea(columns, cell + 1)
      or is_open_sea(columns, cell - width)
      or is_open_sea(columns, cell + width))
}

spec fn lost_nothing(before: Column, after: Column) -> Bool {
  after.loose_ash >= before.loose_ash
    and after.rock == before.rock
    and after.buried_ash == before.buried_ash
}

// Waves touch neither lava nor its roof, nor whatever lies under lava or rock.
spec fn kept_what_is_covered(before: Column, after: Column) -> Bool {
  after.seabed == before.seabed
    and after.lava == before.lava
    and after.heat == before.heat
    and after.roof == before.roof
    and (if after.lava > 0 { after.rock == before.rock })
    and (if after.lava > 0 or after.rock > 0 { after.buried_ash == before.buried_ash })
}

// Nor do they reach what lies under a blanket of loose ash.
spec fn kept_what_is_blanketed(before: Column, after: Column) -> Bool {
  if before.loose_ash >= 30 * centimeter {
    after.rock == before.rock and after.buried_ash == before.buried_ash
  }
}

// Waves drop ash only in the open sea, and build nothing higher than a beach.
spec fn built_only_beaches(before: [Column], after: [Column]) -> Bool {
  before.size == grid.cell_count and after.size == grid.cell_count and every cell: Cell {
    top_of(after[cell]) <= top_of(before[cell])
      or (is_open_sea(before, cell) and top_of(after[cell]) <= 30 * centimeter)
  }
}

// All that a year of waves may do.
pub spec fn took_only_what_was_exposed(before: [Column], after: [Column]) -> Bool {
  built_only_beaches(before, after) and every cell: Cell {
    (is_exposed(before, cell) or lost_nothing(before[cell], after[cell]))
      and kept_what_is_covered(before[cell], after[cell])
      and kept_what_is_blanketed(before[cell], after[cell])
  }
}

// Returns the swell that did the work.
pub fn erode(edit terrain: Terrain, year: Size) -> List<Strength> {
  claim took_only_what_was_exposed(old terrain.columns, terrain.columns)
  claim identical(result, swell.over(old terrain))

  strengths = swell.over(terrain)
  hits = find_hits(terrain, strengths)
  for done, hit in hits {
    // Each cell is hit once, in order, so it still has its blanket when its turn comes.
    invariant took_only_what_was_exposed(old terrain.columns, terrain.columns)
    invariant every cell: Cell {
      (done > 0 and cell <= hits[done - 1].cell)
        or lost_nothing(old terrain.columns[cell], terrain.columns[cell])
    }

    to = drift(hit.cell, year)
    strike(edit terrain, hit, to, strengths[to])
  }

  strengths
}

data Hit { cell: Cell, strength: Strength, force: Strength }

// The exposed cells that have something to lose. `force` is what's left of the swell at the bottom.
fn find_hits(terrain: Terrain, strengths: [Strength]) -> List<Hit> {
  proved require swell.keeps_to_open_sea(strengths, terrain.columns)
  claim every hit in result { is_exposed(terrain.columns, hit.cell) }
  claim every k in 1..result.size { result[k - 1].cell < result[k].cell }

  var hits = List<Hit>()
  for cell, here in terrain.columns {
    if here.material() == 0 or here.top() <= -wave_base or grid.is_on_rim(cell) { continue }
    strength = if here.is_underwater() {
      strengths[cell]
    } else {
      strongest_beside(strengths, cell)
    }

    force = strength * (wave_base + min(here.top(), 0)) / wave_base
    if strength > 0 { hits.push(Hit { cell, strength, force }) }
  }

  hits
}

fn strongest_beside(strengths: [Strength], cell: Cell) -> Strength {
  max(
    max(strengths[cell - 1], strengths[cell + 1]),
    max(strengths[cell - width], strengths[cell + width]),
  )
}

// Where this year's waves would drop a cell's ash. It's nearby, and more often downwind.
fn drift(cell: Cell, year: Size) -> Cell {
  dice = (random(year % 10_000 * grid.cell_count + cell) * 441).to_int_clamped(0, 440)
  grid.shifted(cell, dice % 21 - 9, dice / 21 - 11)
}

fn strike(edit terrain: Terrain, hit: Hit, to: Cell, strength_there: Strength) {
  spec before = old terrain.columns
  claim every cell: Cell {
    cell == hit.cell or lost_nothing(before[cell], terrain.columns[cell])
  }

  claim every cell: Cell { kept_what_is_covered(before[cell], terrain.columns[cell]) }

  claim every cell: Cell {
    top_of(terrain.columns[cell]) <= top_of(before[cell])
      or (cell == to and strength_there > 0 and top_of(terrain.columns[cell]) <= beach_height)
  }

  claim kept_what_is_blanketed(before[hit.cell], terrain.columns[hit.cell])

  if terrain.columns[hit.cell].loose_ash < blanket {
    toughness = terrain.toughness[hit.cell]
    terrain.grind(hit.cell, rock_per_year * hit.force * 10 / (toughness * toughness))
  }

  if strength_there > 0 {
    terrain.move_ash(hit.cell, to, load(terrain, hit, to, strength_there))
  }
}

// Ash is carried toward deeper water, toward calmer water, and downwind.
fn load(terrain: Terrain, hit: Hit, to: Cell, strength_there: Strength) -> Amount {
  top_there = terrain.columns[to].top()
  deeper = terrain.columns[hit.cell].top() - top_there
  calmer = (hit.strength - strength_there) * 2 * meter / full_strength
  downwind = grid.x_of(to) - grid.x_of(hit.cell) + grid.y_of(hit.cell) - grid.y_of(to)
  pull = (deeper + calmer + downwind * centimeter / 2) * 2 / 5
  max(min(min(pull, beach_height - top_there), ash_per_year * hit.force / full_strength), 0)
}
