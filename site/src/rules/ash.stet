// What ash does without the waves: steam throws it, and it slides down steep slopes.
import math { tau }
import shading { Vec2, direction, random, round, vec2 }
import ./column { Amount, centimeter, top_of }
import ./grid { Cell }
import ./lava { Splash }
import ./terrain { Terrain, has_same_lava, wore_nothing }

// The wind and the swell both come from the southwest.
pub const wind: Vec2 = vec2(0.8, -0.6)

// The steepest step from one cell to the next that a heap of ash will stand at.
const dry_slope = 80 * centimeter
const wet_slope = 45 * centimeter

// How far a steam blast throws ash, in cells, and how many parts in a thousand it throws. What it
// leaves behind fills the water in, and so ends the blasts.
pub table Blast | nearest: F32 | farthest: F32 | thrown: Int {
  at_vent       | 5.5          | 30            | 996
  at_shore      | 1            | 12            | 700
}

pub fn throw(edit terrain: Terrain, splash: Splash, blast: Blast, seed: u32) {
  claim has_same_lava(old terrain.columns, terrain.columns)
  claim wore_nothing(old terrain.columns, terrain.columns)
  claim every cell: Cell {
    cell == splash.cell or terrain.columns[cell].loose_ash >= old terrain.columns[cell].loose_ash
  }

  for part in 0..2 {
    dice = (Int(seed) * 2 + part) * 3
    reach = blast.nearest + (blast.farthest - blast.nearest) * random(dice) * random(dice + 1)
    flight = ((direction(random(dice + 2) * tau) + wind * 0.55) * reach).map(round)
    east = flight.x.to_int_clamped(-grid.width, grid.width)
    south = flight.y.to_int_clamped(-grid.height, grid.height)
    landing = grid.shifted(splash.cell, east, south)
    terrain.move_ash(splash.cell, landing, splash.ash * blast.thrown / 2000)
  }
}

// It takes this many calls of `slump` to visit every cell.
pub const slump_turns = 7

pub fn slump(edit terrain: Terrain, turn: Size) {
  claim has_same_lava(old terrain.columns, terrain.columns)
  claim wore_nothing(old terrain.columns, terrain.columns)

  // Ash slides only downhill, and never piles up higher than where it came from.
  claim before Terrain.move_ash(now, from, to, most) {
    top_of(now.columns[to]) + most < top_of(now.columns[from]) - most
  }

  for cell in turn % slump_turns..grid.cell_count by slump_turns {
    if terrain.columns[cell].loose_ash < centimeter or grid.is_on_rim(cell) { continue }
    for k in 0..8 {
      step = grid.steps[(k + turn) % 8]
      amount = overhang(terrain, cell, step)
      if amount > 0 and not grid.is_on_rim(cell + step.offset) {
        terrain.move_ash(cell, cell + step.offset, amount)
      }
    }
  }
}

// How much would have to slide along this step for the slope to stand.
fn overhang(terrain: Terrain, from: Cell, step: grid.Step) -> Amount {
  to: Cell = from + step.offset
  top = terrain.columns[from].top()
  slope = if top < 0 { wet_slope } else { dry_slope }
  max(top - terrain.columns[to].top() - slope / 100 * terrain.toughness[to] * step.length / 100, 0)
    / 2
}
