// Returns how many of the ticks had an eruption.
fn run(edit vent: Vent, ticks: Int, input: Input) -> Int {
  var erupting = 0
  for _ in 0..ticks {
    vent.tick(input)
    if vent.erupting_cell() is not none { erupting += 1 }
  }

  erupting
}

fn press(x: F32, y: F32) -> Input { Input { gesture: :holding(vec2(x, y)) } }

test "a tap opens a vent for a short burst, and a press beside it feeds the same one" {
  var vent = Vent()
  expect run(edit vent, 1, press(30, 40)) + run(edit vent, 99, Input {}) == 15
  expect run(edit vent, 99, press(32, 41)) + run(edit vent, 99, Input {}) == 99
  expect vent.at == vec2(30, 40)
}

test "a drag pulls the vent along slowly" {
  var vent = Vent()
  _ = run(edit vent, 1, press(30, 40))
  _ = run(edit vent, 60, press(90, 40))
  expect (vent.at - vec2(34, 40)).length() < 0.01
}

test "only a restless volcano erupts by itself, and it rests for longer than it erupts" {
  var vent = Vent()
  expect run(edit vent, 36_000, Input { gesture: :pointing(vec2(30, 40)) }) == 0
  expect run(edit vent, 60, Input { is_restless: true }) == 60
  expect run(edit vent, 60, Input {}) == 0
  expect 6000 < run(edit vent, 36_000, Input { is_restless: true }) < 18_000
}
