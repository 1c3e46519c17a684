// The world changes too often to be a var, so the panels read these copies of its figures.
import ./rules/coast { Coast }
import ./rules/island { Island }
import ./rules/terrain { Tally }

pub var tally = Tally {}
pub var erupted = 0
pub var today = Coast { year: 0, land: 0, shores: [] }
pub var coasts: List<Coast> = []

// The last world's chart may have been just as long, so this copies it either way.
pub fn start_over(island: Island) {
  @coasts = island.coasts
  report(island)
}

pub fn report(island: Island) {
  @tally = island.terrain.tally()
  @erupted = island.terrain.erupted
  @today = coast.chart(island.terrain, island.year)
  if @coasts.size != island.coasts.size { @coasts = island.coasts }
}
