// The island through time: its vent, its calendar, and the order in which the rules take turns.
import ./ash
import ./coast { Coast }
import ./column { Amount, Column, Layers, centimeter, most_material, top_of }
import ./grid { Cell, width }
import ./lava { Flows, Splash }
import ./seabed
import ./swell { Strength }
import ./terrain { Terrain, has_same_lava, wore_nothing }
import ./waves

pub const ticks_per_second = 60
const lava_steps_per_tick = 4

// What each of the vent's nine cells erupts in a step.
const vent_flow = 33 * centimeter
pub const lava_per_tick = lava_steps_per_tick * 9 * vent_flow

// Time slows to about a year a second for an eruption, and gathers pace again afterward.
const days_per_year = 365
const erupting_pace = 6
const quiet_pace = 45

// Hurrying runs this many ticks in the time of one. The rules can't tell, and so can't differ.
pub const hurried_speed = 4

// The calendar has to end somewhere. Even hurried years would take a million real ones to get here.
const last_year = 1_000_000_000_000_000
const ticks_in_a_real_year = 366 * 24 * 3600 * ticks_per_second

// `splashes` are those of the last tick, and `ages` has how many years each cell has been dry land
// with no lava on it.
pub type Island {
  pub readonly terrain: Terrain,
  pub readonly swell: List<Strength>,
  pub readonly ages: List<Size>,
  pub readonly splashes: List<Splash> = [],
  pub readonly year: Size = 0,
  pub readonly coasts: List<Coast> = [],
  flows: Flows = Flows(),
  days: Size = 0,
  ticks: u32 = 0,
  quiet_ticks: Size = 0,
  blasts: u32 = 0,
}
  claim @days < days_per_year
  // The chart has one coast for each century that has passed, in order.
  claim @coasts.size == @year / 100
  claim every k in 0..@coasts.size { @coasts[k].year == (k + 1) * 100 }
  // A coast is charted from the land as it stands at its century's end, and is never changed.
  claim every method {
    @coasts.starts_with(old @coasts) and every k in old @coasts.size..@coasts.size {
      @coasts[k].year == @year and coast.is_coast_of(@terrain.columns, @coasts[k])
    }
  }
  claim lava.lists_the_lava(@flows.molten, @terrain.columns)
  // Nothing grows on lava.
  claim @ages.size == grid.cell_count and every age in @ages { age <= @year }
  claim every cell: Cell { @terrain.columns[cell].lava == 0 or @ages[cell] == 0 }
  // Whatever happens, the heart of an island isn't worn away.
  claim every pub method {
    every cell: Cell {
      if is_inland(old @terrain.columns, cell) {
        @terrain.columns[cell].rock >= old @terrain.columns[cell].rock
      }
    }
  }

// The cell and its four neighbors would be dry even without their lava and loose ash.
spec fn is_inland(columns: [Column], cell: Cell) -> Bool {
  stands_firm(columns, cell)
    and stands_firm(columns, cell - 1)
    and stands_firm(columns, cell + 1)
    and stands_firm(columns, cell - width)
    and stands_firm(columns, cell + width)
}

spec fn stands_firm(columns: [Column], cell: Int) -> Bool {
  columns.get(cell) is some(here) and here.seabed + here.buried_ash + here.rock >= 0
}

pub fn Island.new() -> Island {
  claim result.terrain.erupted == 0 and result.year == 0
  claim never panics

  terrain = Terrain(seabed.height_at)
  Island { swell: swell.over(terrain), terrain, ages: List.filled(grid.cell_count, 0) }
}

spec fn fed_by(vent: Cell?) -> Int {
  if vent is none { 0 } else { 9 * vent_flow }
}

// Whether there's room for another tick. There is for at least a year of real time, hurried or
// not, since an eruption is never hurried.
pub fn Island.is_within_limits(self) -> Bool {
  claim if @year <= ticks_in_a_real_year * hurried_speed
      and @terrain.erupted <= ticks_in_a_real_year * lava_per_tick {
    result
  }

  @year < last_year and @terrain.erupted <= most_material - lava_per_tick
}

// `vent` is where lava is being fed, if it is.
pub fn Island.tick(edit self, vent: Cell?) {
  require @is_within_limits()
  claim never panics
  claim terminates

  // Material arrives only at the vent, while it's fed.
  claim @terrain.erupted == old @terrain.erupted + lava_steps_per_tick * fed_by(vent)
  claim before Terrain.erupt(_, cell, _) { vent is some(mouth) and are_neighbors(mouth, cell) }

  // Lava and gravity wear nothing away, as `settle` claims. Nothing else changes the terrain but
  // the waves, which come once a year and take only what's exposed to them.
  spec settled = as_settled(old self, vent).terrain
  claim if @year == old @year {
    identical(@terrain, settled)
  } else {
    @year == old @year + 1 and waves.took_only_what_was_exposed(settled.columns, @terrain.columns)
  }

  // New rock is bare, whatever grew there before.
  claim every cell: Cell {
    if has_new_rock(old @terrain.columns[cell], settled.columns[cell]) {
      @ages[cell] <= @year - old @year
    }
  }

  // Lava flows and hardens only in its steps.
  claim Flows.step.calls.size == lava_steps_per_tick
  claim never uses Terrain.move_lava except [Flows.step]
  claim never uses Terrain.cool except [Flows.step]
  claim never uses Terrain.quench except [Flows.step]
  claim never uses Terrain.break_roof except [Flows.step]

  // Only waves wear rock. Ash moves by waves, by gravity, or by steam where lava has just met
  // water.
  claim never uses Terrain.grind except [waves.erode]
  claim never uses Terrain.move_ash except [waves.erode, ash.slump, ash.throw]
  claim before ash.throw(_, splash, _, _) {
    last Flows.step returned splashes and splashes.has(splash)
  }

  @settle(vent)
  days = @days + @days_per_tick()
  @days = days % days_per_year
  if days >= days_per_year { @pass_year() }
}

spec fn are_neighbors(a: Cell, b: Cell) -> Bool {
  -1 <= a % width - b % width <= 1 and -1 <= a / width - b / width <= 1
}

spec fn has_new_rock(before: Column, after: Column) -> Bool {
  after.rock + after.roof > before.rock + before.roof
}

// Lava sets ages back to nothing, and does so wherever it leaves rock.
spec fn cleared_new_rock(before: Island, after: Island) -> Bool {
  every cell: Cell {
    after.ages[cell] == 0
      or (after.ages[cell] == before.ages[cell]
        and not has_new_rock(before.terrain.columns[cell], after.terrain.columns[cell]))
  }
}

// For claims: the island as the waves find it, partway through a tick.
fn as_settled(take island: Island, vent: Cell?) -> Island {
  proved require island.terrain.erupted + lava_steps_per_tick * fed_by(vent) <= most_material

  island.settle(vent)
  island
}

// Lava and gravity take their turns.
fn Island.settle(edit self, vent: Cell?) {
  proved require @terrain.erupted + lava_steps_per_tick * fed_by(vent) <= most_material
  claim @terrain.erupted == old @terrain.erupted + lava_steps_per_tick * fed_by(vent)
  claim wore_nothing(old @terrain.columns, @terrain.columns)
  claim cleared_new_rock(old self, self)

  @ticks +%= 1
  @quiet_ticks = if vent is none { min(@quiet_ticks + 1, 8 * quiet_pace) } else { 0 }
  @splashes.clear()
  for step in 0..lava_steps_per_tick {
    invariant @terrain.erupted == old @terrain.erupted + step * fed_by(vent)

    @step_lava(vent)
  }

  ash.slump(edit @terrain, @ticks)
}

fn Island.days_per_tick(self) -> Size { min(erupting_pace + @quiet_ticks / 8, quiet_pace) }

fn Island.step_lava(edit self, vent: Cell?) {
  proved require @terrain.erupted + fed_by(vent) <= most_material
  claim @terrain.erupted == old @terrain.erupted + fed_by(vent)
  claim wore_nothing(old @terrain.columns, @terrain.columns)
  claim cleared_new_rock(old self, self)

  if vent is some(cell) { feed_vent(edit @flows, edit @terrain, cell) }
  splashes = @flows.step(edit @terrain)
  clear_plants(edit @ages, @flows.covered)
  prove cleared_new_rock(old self, self)
  @blast(splashes, vent)
}

fn feed_vent(edit flows: Flows, edit terrain: Terrain, vent: Cell) {
  proved require terrain.erupted + 9 * vent_flow <= most_material
  proved require lava.lists_the_lava(flows.molten, terrain.columns)
  claim lava.lists_the_lava(flows.molten, terrain.columns)
  claim terrain.erupted == old terrain.erupted + 9 * vent_flow
  claim wore_nothing(old terrain.columns, terrain.columns)
  claim every cell: Cell {
    not has_new_rock(old terrain.columns[cell], terrain.columns[cell])
  }

  for k in 0..9 {
    invariant terrain.erupted == old terrain.erupted + k * vent_flow

    flows.feed(edit terrain, grid.shifted(vent, k % 3 - 1, k / 3 - 1), vent_flow)
  }
}

fn clear_plants(edit ages: List<Size>, covered: [Cell]) {
  proved require ages.size == grid.cell_count
  claim ages.size == grid.cell_count
  claim every cell: Cell {
    ages[cell] == (if covered.has(cell) { 0 } else { old ages[cell] })
  }

  for cell in covered { ages[cell] = 0 }
}

// Steam throws the ash of the lava that has just met the water.
fn Island.blast(edit self, splashes: [Splash], vent: Cell?) {
  claim @terrain.erupted == old @terrain.erupted
  claim wore_nothing(old @terrain.columns, @terrain.columns)
  claim has_same_lava(old @terrain.columns, @terrain.columns)

  for splash in splashes {
    is_at_vent = vent is some(cell) and are_close(cell, splash.cell)
    ash.throw(edit @terrain, splash, if is_at_vent { :at_vent } else { :at_shore }, @blasts)
    @blasts +%= 1
    @splashes.push(splash)
  }
}

fn are_close(a: Cell, b: Cell) -> Bool {
  (grid.x_of(a) - grid.x_of(b)).abs() <= 2 and (grid.y_of(a) - grid.y_of(b)).abs() <= 2
}

fn Island.pass_year(edit self) {
  proved require @year < last_year
  claim @year == old @year + 1
  claim waves.took_only_what_was_exposed(old @terrain.columns, @terrain.columns)
  claim identical(@swell, swell.over(old @terrain))
  claim every cell: Cell {
    here = @terrain.columns[cell]
    @ages[cell] == (if top_of(here) >= 0 and here.lava == 0 { old @ages[cell] + 1 } else { 0 })
  }

  @swell = waves.erode(edit @terrain, @year)
  @year += 1
  if @year % 100 == 0 { @coasts.push(coast.chart(@terrain, @year)) }
  for cell, here in @terrain.columns {
    @ages[cell] = if here.is_underwater() or here.lava > 0 { 0 } else { @ages[cell] + 1 }
  }
}

// ## Saving

// All that an island's future depends on, apart from its chart. The seabed is always the same, and
// each year works out its own swell.
pub data SavedIsland {
  layers: List<Layers>,
  erupted: Amount,
  molten: List<Cell>,
  turn: u32,
  ages: List<Size>,
  year: Size,
  days: Size,
  ticks: u32,
  quiet_ticks: Size,
  blasts: u32,
}

pub fn Island.saved(self) -> SavedIsland {
  SavedIsland {
    layers: @terrain.columns.map(here => here.saved()),
    erupted: @terrain.erupted,
    molten: @flows.molten,
    turn: @flows.turn,
    ages: @ages,
    year: @year,
    days: @days,
    ticks: @ticks,
    quiet_ticks: @quiet_ticks,
    blasts: @blasts,
  }
}

// It's none if they break a rule. Whatever it returns has to meet the claims of Island, Terrain and
// Column, as any other island does, and those are all that a tick's proofs rely on.
pub fn Island.restore(saved: SavedIsland, take coasts: List<Coast>) -> Island? {
  claim never panics
  claim terminates
  claim if result is some(island) { island.saved() == saved and island.coasts == coasts }

  // No island is refused for its layers, its lava, its plants or its calendar.
  claim every island: Island {
    if island.saved() == saved
        and island.coasts == coasts
        and saved.erupted % lava_per_tick == 0
        and has_a_real_year_left(saved.year, saved.erupted)
        and coasts.all(charted => charted.is_plausible()) {
      result is not none
    }
  }

  // Like a new island, it's at least a year of real time from either limit.
  claim if result is some(island) {
    island.year + ticks_in_a_real_year * hurried_speed < last_year
      and island.terrain.erupted + (ticks_in_a_real_year + 1) * lava_per_tick <= most_material
  }

  SavedIsland { layers, erupted, molten, turn, ages, year, days, ticks, quiet_ticks, blasts } =
    saved
  if erupted % lava_per_tick != 0 or days >= days_per_year { return none }
  if not has_a_real_year_left(year, erupted) or coasts.size != year / 100 { return none }
  for k, charted in coasts {
    if charted.year != (k + 1) * 100 or not charted.is_plausible() { return none }
  }

  terrain = try Terrain(seabed.height_at).with_layers(layers, erupted)
  flows = try Flows.restore(molten, turn, terrain)
  if ages.size != grid.cell_count { return none }
  for cell, age in ages {
    if age > year or (age > 0 and terrain.columns[cell].lava > 0) { return none }
  }

  Island {
    swell: swell.over(terrain),
    terrain,
    ages,
    year,
    coasts,
    flows,
    days,
    ticks,
    quiet_ticks,
    blasts,
  }
}

// A file that began just short of a limit could otherwise stop the world with an error.
fn has_a_real_year_left(year: Size, erupted: Amount) -> Bool {
  year < last_year - ticks_in_a_real_year * hurried_speed
    and erupted <= most_material - (ticks_in_a_real_year + 1) * lava_per_tick
}

// Islands that are saved alike can differ only in the seabed, which never changes, and in what a
// tick works out afresh. A field that's added to an island, and isn't saved, breaks this.
pub proof fn saving_leaves_nothing_out(a: Island, b: Island) {
  require a.saved() == b.saved() and a.coasts == b.coasts
  require a.terrain.toughness == b.terrain.toughness
  require every cell: Cell {
    a.terrain.columns[cell].seabed == b.terrain.columns[cell].seabed
  }

  require a.swell == b.swell and a.splashes == b.splashes and a.flows.covered == b.flows.covered
  claim a == b
}
