// What lies on one square of the seabed, and the few ways in which it can change.

// Heights and thicknesses are whole numbers, so that nothing is lost to rounding. Sea level is 0.
pub const meter = 100_000
pub const centimeter = meter / 100

// Each unit of lava leaves the vent with `fresh_heat`, and needs `setting_heat` to stay molten.
pub const fresh_heat = 100
pub const setting_heat = 20

// Losing this much heat chills one unit of lava into its roof, however hot the rest is.
const heat_per_crust = 1000

// The rules' sums and products are proved to fit in an Int while no more than this has erupted. A
// vent would have to be fed without a break for over a year of real time to get there.
pub const most_material = 2_500_000_000_000_000

// No seabed is further than this from sea level.
pub const deepest_sea = 11_000 * meter

pub type Amount = Int where it >= 0
pub type Warmth = Int where 0 <= it <= 1000
pub type Seabed = Int where -deepest_sea <= it <= deepest_sea

// The layers are listed from the bottom up. `rock` and `roof` are both hardened lava.
pub type Column {
  pub readonly seabed: Seabed,
  pub readonly buried_ash: Amount = 0,
  pub readonly rock: Amount = 0,
  pub readonly lava: Amount = 0,
  pub readonly roof: Amount = 0,
  pub readonly loose_ash: Amount = 0,
  pub readonly heat: Amount = 0,
}
  // Lava is never hotter than it erupted, and never stays molten without the heat to do so.
  claim @lava * setting_heat <= @heat <= @lava * fresh_heat
  claim if @lava == 0 { @roof == 0 }
  claim @buried_ash + @rock + @lava + @roof + @loose_ash <= most_material

// Lava on its way from one place to another.
pub type Melt { pub readonly lava: Amount, pub readonly heat: Amount }
  claim @lava * setting_heat <= @heat <= @lava * fresh_heat

pub fn Melt.fresh(lava: Amount) -> Melt { Melt { lava, heat: lava * fresh_heat } }

pub fn Column.new(seabed: Seabed) -> Column { Column { seabed } }

// ## Measuring

// Claims use these three, whose sums can't overflow.
pub spec fn material_in(here: Column) -> Int {
  here.lava + here.rock + here.roof + here.loose_ash + here.buried_ash
}

pub spec fn top_of(here: Column) -> Int { here.seabed + material_in(here) }

pub spec fn floor_of(here: Column) -> Int {
  here.seabed + here.buried_ash + here.rock + here.loose_ash
}

pub fn Column.all_rock(self) -> Int { @rock + @roof }
pub fn Column.all_ash(self) -> Int { @buried_ash + @loose_ash }
pub fn Column.material(self) -> Int { @lava + @all_rock() + @all_ash() }
pub fn Column.top(self) -> Int { @seabed + @material() }
pub fn Column.is_underwater(self) -> Bool { @top() < 0 }

// How high the lava here presses. A roof carries its own weight, so it's left out.
pub fn Column.head(self) -> Int { @top() - @roof }

// Whether lava here would lie below sea level, where water gets at it.
pub fn Column.is_wet(self) -> Bool { @head() - @lava < 0 }

// Warmth's fraction is kept in its lowest terms, so that the deepest lava can't overflow it.
const heat_to_spare = fresh_heat - setting_heat
const common_factor = heat_to_spare.gcd(1000)

// This runs from 0, for no lava or lava that's about to set, to 1000 for fresh lava.
pub fn Column.warmth(self) -> Warmth {
  claim if @lava == 0 { result == 0 }
  claim if @lava > 0 {
    result == (@heat - @lava * setting_heat) * 1000 / (@lava * heat_to_spare)
  }

  if @lava == 0 { return 0 }
  (@heat - @lava * setting_heat) * (1000 / common_factor)
    / (@lava * (heat_to_spare / common_factor))
}

// ## Lava

// Lava buries any loose ash that it runs over.
pub fn Column.add_lava(edit self, melt: Melt) {
  proved require material_in(self) + melt.lava <= most_material

  @lava += melt.lava
  @heat += melt.heat
  @buried_ash += replace(edit @loose_ash, 0)
}

// Takes up to `most` of the lava, with its share of the heat.
pub fn Column.take_lava(edit self, most: Amount) -> Melt {
  claim result.lava == min(most, old @lava) and @lava == old @lava - result.lava
  claim @heat == old @heat - result.heat
  claim @all_rock() == old @all_rock() and @all_ash() == old @all_ash() and @seabed == old @seabed

  lava = min(most, @lava)
  heat = if lava == 0 { 0 } else { @heat_in(lava) }
  @lava -= lava
  @heat -= heat
  if @lava == 0 { @rock += replace(edit @roof, 0) }
  Melt { lava, heat }
}

fn Column.heat_in(self, lava: Amount) -> Amount {
  proved require 0 < lava <= @lava
  claim result == @heat * lava / @lava

  // The plain product is quicker, but it would overflow in lava that was kilometers deep.
  if @lava <= 1000 * meter { return @heat * lava / @lava }
  @heat.mul_div(lava, @lava, :floor) else never
}

// The column lost up to `most` of its heat, and just as much lava hardened as that calls for.
pub spec fn has_cooled(before: Column, after: Column, most: Int) -> Bool {
  heat_lost = min(most, before.heat)
  hardened = max(heat_lost / heat_per_crust, before.lava - (before.heat - heat_lost) / setting_heat)
  after.lava == before.lava - hardened
    and after.heat == (if after.lava == 0 { 0 } else { before.heat - heat_lost })
    and after.rock + after.roof == before.rock + before.roof + hardened
    and after.roof == (if after.lava == 0 { 0 } else { before.roof + heat_lost / heat_per_crust })
    and after.loose_ash == before.loose_ash
    and after.buried_ash == before.buried_ash
}

// Takes away up to `most` of the heat. The surface chills into a roof, and whatever the remaining
// heat can't keep molten sets on the floor.
pub fn Column.cool(edit self, most: Amount) {
  claim has_cooled(old self, self, most)

  // Lava never hardens for nothing, and rock never melts.
  claim @lava <= old @lava and (if most == 0 { identical(self, old self) })

  lost = min(most, @heat)
  crust = lost / heat_per_crust
  molten = min(@lava - crust, (@heat - lost) / setting_heat)
  @roof += crust
  @rock += @lava - crust - molten
  @lava = molten
  @heat = if molten == 0 { 0 } else { @heat - lost }
  if molten == 0 { @rock += replace(edit @roof, 0) }
}

pub spec fn has_shattered(before: Column, after: Column) -> Bool {
  after.lava == 0
    and after.loose_ash == before.loose_ash + before.lava
    and after.rock + after.roof == before.rock + before.roof
}

// Lava that meets water loses all of its heat at once, and shatters.
pub fn Column.quench(edit self) {
  claim if floor_of(old self) < 0 {
    has_shattered(old self, self)
  } else {
    identical(self, old self)
  }

  if not @is_wet() { return }
  @break_roof()
  @loose_ash += replace(edit @lava, 0)
  @heat = 0
}

// The pieces sink to the floor, and leave the lava bare.
pub fn Column.break_roof(edit self) { @rock += replace(edit @roof, 0) }

// ## Ash

pub fn Column.add_ash(edit self, ash: Amount) {
  proved require material_in(self) + ash <= most_material

  @loose_ash += ash
}

// Takes up to `most` of the loose ash.
pub fn Column.take_ash(edit self, most: Amount) -> Amount {
  taken = min(most, @loose_ash)
  @loose_ash -= taken
  taken
}

// Wears up to `most` of the rock into loose ash. The ash below comes loose once all of the rock has
// gone, and lava shields both.
pub fn Column.grind(edit self, most: Amount) {
  claim @material() == old @material()
  claim if @lava == 0 { @rock == max(old @rock - most, 0) }
  claim if @rock > 0 { @buried_ash == old @buried_ash }
  claim if @lava > 0 { identical(self, old self) }

  if @lava > 0 { return }
  worn = min(most, @rock)
  @rock -= worn
  @loose_ash += worn
  if @rock == 0 { @loose_ash += replace(edit @buried_ash, 0) }
}

// ## Saving

// What lies on the seabed, as it's saved. It may have come from anywhere.
pub data Layers {
  buried_ash: Amount,
  rock: Amount,
  lava: Amount,
  roof: Amount,
  loose_ash: Amount,
  heat: Amount,
}

pub spec fn depth_of(layers: Layers) -> Int {
  layers.lava + layers.rock + layers.roof + layers.loose_ash + layers.buried_ash
}

pub spec fn are_sound(layers: Layers) -> Bool {
  layers.lava * setting_heat <= layers.heat <= layers.lava * fresh_heat
    and (layers.lava > 0 or layers.roof == 0)
    and depth_of(layers) <= most_material
}

pub fn Column.saved(self) -> Layers {
  Layers {
    buried_ash: @buried_ash,
    rock: @rock,
    lava: @lava,
    roof: @roof,
    loose_ash: @loose_ash,
    heat: @heat,
  }
}

// It's none if no column could have these layers.
pub fn Column.restore(seabed: Seabed, layers: Layers) -> Column? {
  claim if result is some(here) { here.seabed == seabed and here.saved() == layers }
  claim (result is not none) == are_sound(layers)

  Layers { buried_ash, rock, lava, roof, loose_ash, heat } = layers
  if i128(buried_ash) + rock + lava + roof + loose_ash > most_material { return none }
  if heat < lava * setting_heat or heat > lava * fresh_heat { return none }
  if lava == 0 and roof > 0 { return none }
  Column { seabed, buried_ash, rock, lava, roof, loose_ash, heat }
}
