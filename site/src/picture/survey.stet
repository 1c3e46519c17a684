// The island as the GPU sees it: a copy of each column, in meters, that eases toward the real one.
import gpu
import graphics { Grid }
import shading { exp }
import ../rules/column { Column, meter }
import ../rules/grid
import ../rules/island { Island }
import ../rules/swell { full_strength }

// No light comes back from deeper than this.
const deepest = 24

// `warmth` and `swell` run from 0 to 1, and `age` is in years.
pub data Sample {
  seabed: F32,
  buried_ash: F32,
  rock: F32,
  lava: F32,
  roof: F32,
  loose_ash: F32,
  warmth: F32,
  swell: F32,
  age: F32,
}

pub Sample is vector

pub fn Sample.top(self) -> F32 {
  max(@seabed + @buried_ash + @rock + @lava + @roof + @loose_ash, -deepest)
}

// How much of the lava shows through its crust, from 0 to 1.
pub fn Sample.bareness(self) -> F32 { min(@lava * 8, 1) * exp(-@roof / 0.07) }

// Copying the island costs more than the rest of a frame, so it's done at most this often.
const seconds_between_copies: F32 = 0.03

pub type Survey { pub readonly samples: Grid<Sample>, latest: gpu.Buffer<Sample>, age: F32 = 0 }

pub fn Survey.new(island: Island) -> Survey {
  measured = measure(island)
  latest = gpu.Buffer.of(measured)
  var samples = Grid.filled(grid.width, grid.height, measured[0])
  ease(edit samples, latest, 1)
  Survey { samples, latest }
}

// The waves take a year's bite at once, so the picture goes only part of the way on each frame.
pub fn Survey.follow(edit self, island: Island, seconds: F32) {
  @age += seconds
  if @age >= seconds_between_copies { (@latest, @age) = (gpu.Buffer.of(measure(island)), 0) }
  ease(edit @samples, @latest, min(seconds * 10, 1))
}

fn ease(edit samples: Grid<Sample>, latest: gpu.Buffer<Sample>, share: F32) {
  samples.cells.each((cell, edit sample) => {
    sample = sample * (1 - share) + latest.items()[cell] * share
  })
}

fn measure(island: Island) -> List<Sample> {
  List.filled_by(grid.cell_count, cell => {
    here = island.terrain.columns[cell]
    Sample {
      seabed: meters(here.seabed),
      buried_ash: meters(here.buried_ash),
      rock: meters(here.rock),
      lava: meters(here.lava),
      roof: meters(here.roof),
      loose_ash: meters(here.loose_ash),
      warmth: F32(here.warmth()) / 1000,
      swell: F32(island.swell[cell]) / full_strength,
      age: F32(island.ages[cell]),
    }
  })
}

pub fn meters(amount: Int) -> F32 { F32(amount) / meter }
