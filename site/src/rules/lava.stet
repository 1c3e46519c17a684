// How lava flows and cools. Nothing here lays out a bank, a tube or a lobe. Slow lava cools and
// stiffens, which sends more through the fast lanes, and those stay hot under their roofs.
import ./column { Amount, Column, centimeter, meter }
import ./grid { Cell, Step }
import ./terrain { Terrain, wore_nothing }

// Lava this thin clings to the ground.
const film = 20 * centimeter

// Lava that's about to set needs this much of a drop to move at all, where fresh lava needs none.
const cold_stiffness = 120 * centimeter

// A flow's edge holds back this much lava when it's new, and more as its crust thickens.
const new_bank = 30 * centimeter
const strongest_bank = 170 * centimeter

// Lava that stands this far above a neighbor's roof breaks over it.
const breaking_height = 120 * centimeter

// The heat that bare lava loses to the sky in a step, and the roof that halves it.
const sky_loss = 35_000
const halving_roof = 8 * centimeter
const edge_loss = 5000

// `molten` lists each cell that has lava once, so that a step needn't visit the whole map.
pub type Flows { pub readonly molten: List<Cell> = [], turn: Size = 0 }

pub fn Flows.new() -> Flows { Flows {} }

// Lava that has just met the water, and the ash that it became.
pub data Splash { cell: Cell, ash: Amount }

pub fn Flows.feed(edit self, edit terrain: Terrain, cell: Cell, lava: Amount) {
  require lava > 0 and not grid.is_on_rim(cell)

  if terrain.columns[cell].lava == 0 { @molten.push(cell) }
  terrain.erupt(cell, lava)
}

pub fn Flows.step(edit self, edit terrain: Terrain) -> List<Splash> {
  claim wore_nothing(old terrain.columns, terrain.columns)

  @turn += 1
  count = @molten.size
  for k in 0..count {
    @spread(edit terrain, @molten[if @turn % 2 == 0 { k } else { count - 1 - k }])
  }

  var splashes = List<Splash>()
  for cell in @molten {
    if terrain.columns[cell].is_wet() {
      splashes.push(Splash { cell, ash: terrain.columns[cell].lava })
      terrain.quench(cell)
    } else {
      terrain.cool(cell, heat_loss(terrain.columns[cell], open_sides(terrain, cell)))
    }
  }

  @molten.retain(cell => terrain.columns[cell].lava > 0)
  splashes
}

fn Flows.spread(edit self, edit terrain: Terrain, from: Cell) {
  claim wore_nothing(old terrain.columns, terrain.columns)

  if terrain.columns[from].lava <= film or terrain.columns[from].is_wet() { return }
  for k in 0..8 {
    step = grid.steps[(k + @turn) % 8]
    to: Cell = from + step.offset
    drop = terrain.columns[from].head() - terrain.columns[to].head()
    if drop <= 0 or grid.is_on_rim(to) { continue }

    breaks_over = drop * 100 > (breaking_height + terrain.columns[to].roof) * step.length
    amount =
      flow(terrain.columns[from], terrain.columns[to], step, terrain.toughness[to], breaks_over)
    if amount == 0 { continue }
    if terrain.columns[to].lava == 0 { @molten.push(to) }
    if breaks_over { terrain.break_roof(to) }
    terrain.move_lava(from, to, amount)
  }
}

// How much lava passes from one column to its neighbor in a step.
fn flow(from: Column, to: Column, step: Step, toughness: Int, breaks_over: Bool) -> Amount {
  // A cell always keeps its film, so flowing never empties one that's listed as molten.
  claim result <= max(from.lava - film, 0)

  slope = (from.head() - to.head()) * 100 / step.length
  if to.lava == 0 {
    bank = min(new_bank + from.roof * 50, strongest_bank) * toughness / 100
    if min(from.lava, slope) < bank * step.length / 100 { return 0 }
  }

  // Lava has to push its neighbor's aside, so the cooler of the two sets the pace.
  warmth = if to.lava == 0 or breaks_over { from.warmth() } else { min(from.warmth(), to.warmth()) }
  push = slope - cold_stiffness * (1000 - warmth) / 1000

  // A bare lobe only creeps, while a tube runs full.
  percent_moving = 7 + min(from.roof * 200 / meter, 50)
  max(min(push * 3 / 4, (from.lava - film) * percent_moving / 100), 0) * warmth / 1000
}

// Heat goes to the sky, out through the flow's edges, and slowly into the ground.
fn heat_loss(here: Column, open_sides: Amount) -> Amount {
  sky_loss * 100 / (100 + here.roof * 100 / halving_roof) + edge_loss * open_sides + here.lava / 50
}

pub proof fn roofs_insulate_and_edges_chill(bare: Column, roofed: Column, sides: u8) {
  require bare.lava == roofed.lava and bare.roof <= roofed.roof
  claim heat_loss(roofed, sides) <= heat_loss(bare, sides)
  claim if sides > 0 { heat_loss(bare, 0) < heat_loss(bare, sides) }
}

fn open_sides(terrain: Terrain, cell: Cell) -> Amount {
  grid.steps.count(step => terrain.columns[cell + step.offset].lava == 0)
}
