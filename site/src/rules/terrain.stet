// All the columns of the map. Other modules decide what should move, but they can only move it
// through these methods, so none of them can create or lose material.
import shading { noise, random, vec2 }
import ./column {
  Amount, Column, Layers, Melt, Seabed, centimeter, material_in, most_material, top_of,
}
import ./grid { Cell }

pub type Toughness = Int where 40 <= it <= 160

// `toughness` is a percentage for each cell. Lava and waves both find the weak places first.
pub type Terrain {
  pub readonly columns: List<Column>,
  pub readonly toughness: List<Toughness>,
  pub readonly erupted: Amount = 0,
}
  claim @columns.size == grid.cell_count and @toughness.size == grid.cell_count
  // Everything that has erupted is still here.
  claim @columns.sum(material_in) == @erupted
  claim @erupted <= most_material
  claim every method except [grind] { wore_nothing(old @columns, @columns) }
  claim every method except [erupt, move_lava, cool, quench] {
    has_same_lava(old @columns, @columns)
  }

// No lava has moved, cooled or hardened.
pub spec fn has_same_lava(before: [Column], after: [Column]) -> Bool {
  before.size == grid.cell_count and after.size == grid.cell_count and every cell: Cell {
    after[cell].lava == before[cell].lava
      and after[cell].heat == before[cell].heat
      and after[cell].rock + after[cell].roof <= before[cell].rock + before[cell].roof
  }
}

// No rock has gone, and no buried ash has come loose.
pub spec fn wore_nothing(before: [Column], after: [Column]) -> Bool {
  before.size == grid.cell_count and after.size == grid.cell_count and every cell: Cell {
    after[cell].seabed == before[cell].seabed
      and after[cell].buried_ash >= before[cell].buried_ash
      and after[cell].rock >= before[cell].rock
      and after[cell].rock + after[cell].roof >= before[cell].rock + before[cell].roof
  }
}

pub fn Terrain.new(seabed_at: fn(Cell) -> Seabed) -> Terrain {
  claim result.erupted == 0 and every here in result.columns { here.lava == 0 }

  var columns = List<Column>()
  for cell in 0..grid.cell_count { columns.push(Column(seabed_at(cell))) }
  Terrain { columns, toughness: List.filled_by(grid.cell_count, cell => toughness_at(cell)) }
}

fn toughness_at(cell: Cell) -> Toughness {
  at = vec2(F32(grid.x_of(cell)), F32(grid.y_of(cell)))
  (40 + noise(at / 8) * 45 + noise(at / 3) * 50 + random(cell) * 25).to_int_clamped(40, 160)
}

// The same seabed under other layers. It's none unless they're sound, and add up to `erupted`.
pub fn Terrain.with_layers(self, layers: [Layers], erupted: Amount) -> Terrain? {
  claim if result is some(terrain) {
    terrain.erupted == erupted
      and terrain.toughness == @toughness
      and layers.size == grid.cell_count
      and every cell: Cell {
        terrain.columns[cell].seabed == @columns[cell].seabed
          and terrain.columns[cell].saved() == layers[cell]
      }
  }

  claim (result is not none)
    == (layers.size == grid.cell_count
      and layers.all(column.are_sound)
      and layers.sum(column.depth_of) == erupted <= most_material)

  if layers.size != grid.cell_count or erupted > most_material { return none }
  var columns = List<Column>(), total = 0
  for cell in 0..grid.cell_count {
    invariant columns.size == cell and total == columns.sum(material_in) and total <= erupted
    invariant every k in 0..cell {
      columns[k].seabed == @columns[k].seabed and columns[k].saved() == layers[k]
    }

    here = try Column.restore(@columns[cell].seabed, layers[cell])
    total += here.material()
    if total > erupted { return none }
    columns.push(here)
  }

  if total < erupted { return none }
  Terrain { columns, toughness: @toughness, erupted }
}

// The jet keeps a roof from forming over the vent.
pub fn Terrain.erupt(edit self, cell: Cell, lava: Amount) {
  proved require @erupted + lava <= most_material
  claim @erupted == old @erupted + lava
  claim @columns[cell].lava == old @columns[cell].lava + lava and @columns[cell].roof == 0

  @columns[cell].add_lava(Melt.fresh(lava))
  @columns[cell].break_roof()
  @erupted += lava
}

pub fn Terrain.move_lava(edit self, from: Cell, to: Cell, most: Amount) {
  spec moved = min(most, old @columns[from].lava)
  claim if from != to { @columns[to].lava == old @columns[to].lava + moved }

  // Moving takes lava's heat along, and hardens none of it.
  claim @columns.sum(here => here.heat) == old @columns.sum(here => here.heat)
  claim @columns.sum(here => here.lava) == old @columns.sum(here => here.lava)

  melt = @columns[from].take_lava(most)
  if melt.lava > 0 { @columns[to].add_lava(melt) }
}

pub fn Terrain.move_ash(edit self, from: Cell, to: Cell, most: Amount) {
  ash = @columns[from].take_ash(most)
  @columns[to].add_ash(ash)
}

pub fn Terrain.cool(edit self, cell: Cell, heat: Amount) { @columns[cell].cool(heat) }
pub fn Terrain.quench(edit self, cell: Cell) { @columns[cell].quench() }
pub fn Terrain.break_roof(edit self, cell: Cell) { @columns[cell].break_roof() }
pub fn Terrain.grind(edit self, cell: Cell, most: Amount) { @columns[cell].grind(most) }

// What has become of all that erupted, how many cells are dry land, and how many of those have at
// least `ashy_depth` of loose ash on top.
pub data Tally { lava: Int = 0, rock: Int = 0, ash: Int = 0, land: Int = 0, ashy_land: Int = 0 }

const ashy_depth = 30 * centimeter

pub fn Terrain.tally(self) -> Tally {
  claim result.lava + result.rock + result.ash == @erupted
  claim result.lava == @columns.sum(here => here.lava)
  claim result.rock == @columns.sum(here => here.rock + here.roof)
  claim result.land == @columns.count(here => top_of(here) >= 0)
  claim result.ashy_land
    == @columns.count(here => top_of(here) >= 0 and here.loose_ash >= 30 * centimeter)

  var tally = Tally {}
  for cell, here in @columns {
    invariant tally.lava + tally.rock + tally.ash == @columns[..cell].sum(material_in)

    tally.lava += here.lava
    tally.rock += here.all_rock()
    tally.ash += here.all_ash()
    if here.is_underwater() { continue }
    tally.land += 1
    if here.loose_ash >= ashy_depth { tally.ashy_land += 1 }
  }

  tally
}
