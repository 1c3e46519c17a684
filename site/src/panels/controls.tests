import ../rules/grid
import ../rules/island { Island, run }

const ash_hint = "The waves take the loose ash first. Hold to erupt again."
const rock_hint = "Rock gives way slowly. Hold to erupt again, or hurry the years."

fn hint_in(edit island: Island, year: Int) -> Str {
  while island.year < year { island.tick(none) }
  hint(Input {}, island.terrain.tally())
}

test "the hint for a young island of ash talks of ash" {
  var island = Island()
  run(edit island, 3, grid.middle)
  expect hint_in(edit island, 10) == ash_hint
}

test "the hint for an island that's been washed bare talks of rock" {
  set_time_limit(2m)
  var island = Island()
  run(edit island, 20, grid.middle)
  expect hint_in(edit island, 200) == rock_hint
  expect hint_in(edit island, 800) == rock_hint
}
