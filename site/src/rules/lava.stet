// How lava flows and cools. Nothing here lays out a bank, a tube or a lobe. Slow lava cools and
// stiffens, which sends more through the fast lanes, and those stay hot under their roofs.
import ./column {
  Amount, Column, centimeter, floor_of, has_cooled, has_shattered, meter, most_material,
}
import ./grid { Cell, Step, width }
import ./terrain { Terrain, wore_nothing }

// Lava this thin clings to the ground.
const film = 20 * centimeter

// Lava that's about to set needs this much of a drop to move at all, where fresh lava needs none.
const cold_stiffness = 120 * centimeter

// A flow's edge holds back this much lava when it's new, and more as its crust thickens.
const new_bank = 30 * centimeter
const strongest_bank = 170 * centimeter

// Lava that stands this far above a neighbor's roof breaks over it.
const breaking_height = 120 * centimeter

// The heat that bare lava loses to the sky in a step, and the roof that halves it.
const sky_loss = 35_000
const halving_roof = 8 * centimeter
const edge_loss = 5000

// `molten` lists the cells that have lava, so that a step needn't visit the whole map.
// `covered` lists all that had any in the last step, even where it was so thin that it set at once.
pub type Flows {
  pub readonly molten: List<Cell> = [],
  pub readonly covered: List<Cell> = [],
  pub readonly turn: u32 = 0,
}

pub fn Flows.new() -> Flows { Flows {} }

// A cell that was left out would never cool, and one that was listed twice would cool twice.
pub spec fn lists_the_lava(molten: [Cell], columns: [Column]) -> Bool {
  columns.size == grid.cell_count
    and molten.all_distinct(cell => cell)
    and (every cell in molten { columns[cell].lava > 0 and not grid.is_on_rim(cell) })
    and (every cell: Cell { columns[cell].lava == 0 or molten.has(cell) })
}

// The list's order is the order in which lava flows, so it can't be worked out from the terrain.
pub fn Flows.restore(molten: [Cell], turn: u32, terrain: Terrain) -> Flows? {
  claim (result is not none) == lists_the_lava(molten, terrain.columns)
  claim if result is some(flows) { flows.molten == molten and flows.turn == turn }

  var is_listed = List.filled(grid.cell_count, false)
  for done, cell in molten {
    invariant every other: Cell { is_listed[other] == molten[..done].has(other) }
    invariant molten[..done].all_distinct(other => other)
    invariant every other in molten[..done] { not grid.is_on_rim(other) }

    if is_listed[cell] or grid.is_on_rim(cell) { return none }
    is_listed[cell] = true
  }

  for cell, here in terrain.columns {
    if is_listed[cell] != (here.lava > 0) { return none }
  }

  Flows { molten, turn }
}

// Lava that has just met the water, and the ash that it became.
pub data Splash { cell: Cell, ash: Amount } where ash <= most_material

pub fn Flows.feed(edit self, edit terrain: Terrain, cell: Cell, lava: Amount) {
  require lava > 0 and not grid.is_on_rim(cell)
  proved require terrain.erupted + lava <= most_material
  proved require lists_the_lava(@molten, terrain.columns)
  claim lists_the_lava(@molten, terrain.columns)

  if terrain.columns[cell].lava == 0 { @molten.push(cell) }
  terrain.erupt(cell, lava)
}

pub fn Flows.step(edit self, edit terrain: Terrain) -> List<Splash> {
  proved require lists_the_lava(@molten, terrain.columns)
  claim lists_the_lava(@molten, terrain.columns)
  claim wore_nothing(old terrain.columns, terrain.columns)

  // The lava flows, as `flow_on` claims, and then each column of it loses its heat.
  spec flowed = as_flowed(old self, old terrain).columns
  claim every cell: Cell { lost_its_heat(flowed, terrain.columns, cell) }
  claim every splash in result { met_the_water(flowed[splash.cell], splash) }
  claim lists_the_lava(@covered, flowed)
    and kept_clear_of(@covered, old terrain.columns, terrain.columns)

  claim before Terrain.move_lava(now, from, to, _) { runs_downhill(now.columns, from, to) }

  @flow_on(edit terrain)
  @covered = @molten
  @chill(edit terrain)
}

// Each cell that isn't listed had no lava, and is just as it was.
pub spec fn kept_clear_of(listed: [Cell], before: [Column], after: [Column]) -> Bool {
  before.size == grid.cell_count and after.size == grid.cell_count and every cell: Cell {
    listed.has(cell) or (before[cell].lava == 0 and identical(after[cell], before[cell]))
  }
}

// For claims: the terrain partway through a step.
fn as_flowed(take flows: Flows, take terrain: Terrain) -> Terrain {
  proved require lists_the_lava(flows.molten, terrain.columns)

  flows.flow_on(edit terrain)
  terrain
}

// ## Flowing

// The cells touch, and the lava stands higher in the first. A roof adds nothing to its height.
spec fn runs_downhill(columns: [Column], from: Cell, to: Cell) -> Bool {
  columns.size == grid.cell_count
    and -1 <= from % width - to % width <= 1
    and -1 <= from / width - to / width <= 1
    and floor_of(columns[from]) + columns[from].lava > floor_of(columns[to]) + columns[to].lava
}

// No heat was lost, and no lava hardened.
spec fn only_flowed(before: [Column], after: [Column]) -> Bool {
  wore_nothing(before, after)
    and after.sum(here => here.heat) == before.sum(here => here.heat)
    and after.sum(here => here.lava) == before.sum(here => here.lava)
}

fn Flows.flow_on(edit self, edit terrain: Terrain) {
  proved require lists_the_lava(@molten, terrain.columns)
  claim lists_the_lava(@molten, terrain.columns)
  claim only_flowed(old terrain.columns, terrain.columns)
  claim kept_clear_of(@molten, old terrain.columns, terrain.columns)

  @turn +%= 1
  count = @molten.size
  for k in 0..count {
    @spread(edit terrain, @molten[if @turn % 2 == 0 { k } else { count - 1 - k }])
  }
}

fn Flows.spread(edit self, edit terrain: Terrain, from: Cell) {
  proved require lists_the_lava(@molten, terrain.columns) and not grid.is_on_rim(from)
  claim lists_the_lava(@molten, terrain.columns) and @molten.starts_with(old @molten)
  claim only_flowed(old terrain.columns, terrain.columns)
  claim kept_clear_of(@molten, old terrain.columns, terrain.columns)

  if terrain.columns[from].lava <= film or terrain.columns[from].is_wet() { return }
  for k in 0..8 {
    step = grid.steps[(k + @turn) % 8]
    to: Cell = from + step.offset
    drop = terrain.columns[from].head() - terrain.columns[to].head()
    if drop <= 0 or grid.is_on_rim(to) { continue }

    breaks_over = drop * 100 > (breaking_height + terrain.columns[to].roof) * step.length
    amount =
      flow(terrain.columns[from], terrain.columns[to], step, terrain.toughness[to], breaks_over)
    if amount == 0 { continue }
    @pour(edit terrain, from, to, amount, breaks_over)
  }
}

fn Flows.pour(
  edit self,
  edit terrain: Terrain,
  from: Cell,
  to: Cell,
  amount: Amount,
  breaks_over: Bool,
) {
  proved require lists_the_lava(@molten, terrain.columns) and not grid.is_on_rim(to)
  proved require 0 < amount < terrain.columns[from].lava
  claim lists_the_lava(@molten, terrain.columns) and @molten.starts_with(old @molten)
  claim only_flowed(old terrain.columns, terrain.columns)
  claim kept_clear_of(@molten, old terrain.columns, terrain.columns)

  if terrain.columns[to].lava == 0 { @molten.push(to) }
  if breaks_over { terrain.break_roof(to) }
  terrain.move_lava(from, to, amount)
}

// How much lava passes from one column to its neighbor in a step.
fn flow(from: Column, to: Column, step: Step, toughness: Int, breaks_over: Bool) -> Amount {
  // A cell always keeps its film, so flowing never empties one that's listed as molten.
  claim result <= max(from.lava - film, 0)

  slope = (from.head() - to.head()) * 100 / step.length
  if to.lava == 0 {
    bank = min(new_bank + from.roof * 50, strongest_bank) * toughness / 100
    if min(from.lava, slope) < bank * step.length / 100 { return 0 }
  }

  // Lava has to push its neighbor's aside, so the cooler of the two sets the pace.
  warmth = if to.lava == 0 or breaks_over { from.warmth() } else { min(from.warmth(), to.warmth()) }
  push = slope - cold_stiffness * (1000 - warmth) / 1000

  // A bare lobe only creeps, while a tube runs full.
  percent_moving = 7 + min(from.roof * 200 / meter, 50)
  max(min(push * 3 / 4, (from.lava - film) * percent_moving / 100), 0) * warmth / 1000
}

// ## Cooling

// Lava in the water shattered, and lava on land cooled by its roof and its open sides. The columns
// take turns, so a neighbor that set in this same step may or may not have counted as open.
spec fn lost_its_heat(before: [Column], after: [Column], cell: Cell) -> Bool {
  require cell < before.size and cell < after.size

  (was, now) = (before[cell], after[cell])
  if was.lava == 0 { return identical(now, was) }
  if floor_of(was) < 0 { return has_shattered(was, now) }
  any sides: u8 {
    edges(before, cell) <= sides <= edges(after, cell)
      and has_cooled(was, now, heat_loss(was, sides))
  }
}

spec fn met_the_water(here: Column, splash: Splash) -> Bool {
  floor_of(here) < 0 and splash.ash == here.lava
}

// How many of a cell's eight neighbors have no lava.
spec fn edges(columns: [Column], cell: Cell) -> Int {
  opaque

  claim 0 <= result <= 8

  edge(columns, cell - width - 1)
    + edge(columns, cell - width)
    + edge(columns, cell - width + 1)
    + edge(columns, cell - 1)
    + edge(columns, cell + 1)
    + edge(columns, cell + width - 1)
    + edge(columns, cell + width)
    + edge(columns, cell + width + 1)
}

spec fn edge(columns: [Column], cell: Int) -> Int {
  if columns.get(cell) is some(here) and here.lava > 0 { 0 } else { 1 }
}

spec fn has_no_new_lava(before: [Column], after: [Column]) -> Bool {
  before.size == grid.cell_count
    and after.size == grid.cell_count
    and every cell: Cell { after[cell].lava <= before[cell].lava }
}

proof fn edges_only_open(before: [Column], after: [Column], cell: Cell) {
  require has_no_new_lava(before, after)
  claim edges(before, cell) <= edges(after, cell)
}

fn Flows.chill(edit self, edit terrain: Terrain) -> List<Splash> {
  proved require lists_the_lava(@molten, terrain.columns)
  claim lists_the_lava(@molten, terrain.columns)
  claim wore_nothing(old terrain.columns, terrain.columns)
  claim every cell: Cell { lost_its_heat(old terrain.columns, terrain.columns, cell) }
  claim every splash in result { met_the_water(old terrain.columns[splash.cell], splash) }

  var splashes = List<Splash>()
  for done, cell in @molten {
    invariant every other: Cell {
      if @molten[..done].has(other) {
        lost_its_heat(old terrain.columns, terrain.columns, other)
      } else {
        identical(terrain.columns[other], old terrain.columns[other])
      }
    }

    invariant has_no_new_lava(old terrain.columns, terrain.columns)

    spec turn = terrain.columns
    prove not @molten[..done].has(cell)
    proof edges_only_open(old terrain.columns, turn, cell)
    if terrain.columns[cell].is_wet() {
      splashes.push(Splash { cell, ash: terrain.columns[cell].lava })
      terrain.quench(cell)
    } else {
      terrain.cool(cell, heat_loss(terrain.columns[cell], open_sides(terrain, cell)))
      spec sides = u8(edges(turn, cell))
      prove has_cooled(turn[cell], terrain.columns[cell], heat_loss(turn[cell], sides))
    }

    prove has_no_new_lava(turn, terrain.columns)
    proof edges_only_open(turn, terrain.columns, cell)
    prove every other in @molten[..done] {
      lost_its_heat(old terrain.columns, terrain.columns, other)
    } by {
      prove lost_its_heat(old terrain.columns, turn, other)
      prove identical(turn[other], terrain.columns[other])
      edges_only_open(turn, terrain.columns, other)
    }
  }

  @molten.retain(cell => terrain.columns[cell].lava > 0)
  splashes
}

// Heat goes to the sky, out through the flow's edges, and slowly into the ground.
fn heat_loss(here: Column, open_sides: Amount) -> Amount {
  sky_loss * 100 / (100 + here.roof * 100 / halving_roof) + edge_loss * open_sides + here.lava / 50
}

pub proof fn roofs_insulate_and_edges_chill(bare: Column, roofed: Column, sides: u8) {
  require bare.lava == roofed.lava and bare.roof <= roofed.roof
  claim heat_loss(roofed, sides) <= heat_loss(bare, sides)
  claim if bare.roof == 0 and roofed.roof >= centimeter {
    heat_loss(roofed, sides) < heat_loss(bare, sides)
  }

  claim if roofed.roof <= 1000 * meter { heat_loss(roofed, sides) > 0 }
  claim heat_loss(bare, sides) < heat_loss(bare, sides + 1)
  claim if sides > 0 { heat_loss(bare, 0) < heat_loss(bare, sides) }
}

fn open_sides(terrain: Terrain, cell: Cell) -> Amount {
  claim result == edges(terrain.columns, cell)

  grid.steps.count(step => terrain.columns[cell + step.offset].lava == 0)
}
