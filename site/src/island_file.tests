import shading { vec2 }
import ./known { green_island_coasts, restless_coasts, small_island_coasts }
import ./places { map_size }
import ./rules/column { centimeter }
import ./rules/grid
import ./rules/island { ticks_per_second }
import ./world { World }

const feeding = Input { gesture: :holding(map_size / 2) }

fn snapshot_of(world: World, input: Input) -> Snapshot {
  Snapshot { island: world.island, vent: world.vent, input }
}

pub fn file_of(world: World, input: Input) -> List<u8> {
  var encoder = Encoder {}
  start = concat([signature, encoder.new_coasts(world.island)])
  start + encoder.ending(snapshot_of(world, input))
}

// The middle of an empty sea is fed, and then left until the year.
pub fn built(seconds: Int, year: Int) -> World {
  var world = World()
  for _ in 0..seconds * ticks_per_second { world.tick(feeding) }
  while world.island.year < year { world.tick(Input {}) }
  world
}

fn opened(file: [u8]) -> Snapshot { read(file) else panic("a good file was refused") }

fn after_a_break(world: World, input: Input) -> World {
  snapshot = opened(file_of(world, input))
  World.of(snapshot.island, snapshot.vent)
}

pub fn areas(world: World) -> List<Int> { world.island.coasts.map(charted => charted.land) }

test "lava that was saved molten sets in the same year, and leaves the same coasts" {
  set_time_limit(2m)
  var world = after_a_break(built(8, 40), Input {}), molten_until = 0
  while world.island.year < 400 {
    world.tick(Input {})
    if world.island.terrain.tally().lava > 0 { molten_until = world.island.year }
  }

  expect (molten_until, areas(world)) == (81, small_island_coasts)
}

test "a volcano that's saved while it erupts by itself, and while it rests, has the same ten coasts" {
  set_time_limit(5m)
  restless = Input { is_restless: true }
  var world = World(), encoder = Encoder {}, start: List<u8> = signature
  for year in [12, 250, 251, 420, 999, 1000] {
    while world.island.year < year { world.tick(restless) }
    start += encoder.new_coasts(world.island)
    snapshot = opened(start + encoder.ending(snapshot_of(world, restless)))
    expect snapshot.input == restless and snapshot.island.coasts == world.island.coasts
    world = World.of(snapshot.island, snapshot.vent)
  }

  expect areas(world) == restless_coasts
}

test "an island that's opened in the year 250 has its plants, and goes on to the same coasts" {
  set_time_limit(2m)
  saved = built(20, 250)
  var world = after_a_break(saved, Input {})
  has_same_plants = world.island.ages == saved.island.ages
  expect has_same_plants and areas(world) == green_island_coasts[..2]
  while world.island.year < 400 { world.tick(Input {}) }
  expect areas(world) == green_island_coasts
}

test "a press is saved as let go, and a tap that no tick has seen still counts" {
  expect opened(file_of(World(), feeding)).input == Input {}
  tap = Input { gesture: :tapping(Tap { at: each(none, some(map_size)) }) }
  expect opened(file_of(World(), tap)).input == tap
}

fn sealed(take body: List<u8>) -> List<u8> {
  body.put_le32(crc.crc32(0, body))
  body
}

// A well-formed file, with whatever `change` does to the world.
fn forged(world: World, change: fn(edit Present, edit List<Coast>)) -> List<u8> {
  var present = Present {
    island: world.island.saved(),
    vent: world.vent,
    tap: none,
    is_restless: false,
  }

  var coasts = copy world.island.coasts
  change(edit present, edit coasts)
  entries = coasts.map(charted => Entry.coast(charted)) + [Entry.present(present)]
  sealed(concat([signature, entries.flat_map(entry => bytes.encode(entry))]))
}

// The first half of a world's file, that file with a byte changed, one with a centimeter of rock
// too much, and one with no coast for the year 200.
pub fn spoiled_files(world: World) -> List<List<u8>> {
  var file = file_of(world, Input {})
  half: List<u8> = file[..file.size / 2]
  file[file.size / 2] ^= 1
  [
    half,
    file,
    forged(world, (edit present, edit _) => present.island.layers[grid.middle].rock += centimeter),
    forged(world, (edit _, edit coasts) => coasts.remove(1)),
  ]
}

pub fn later_version_of(file: [u8]) -> List<u8> {
  sealed(concat(["ISLAND\u{2}", file[signature.size..file.size - checksum_size]]))
}

// With its chart's first coast again for each century, as if it had lasted.
pub fn aged_file(world: World, centuries: Size) -> List<u8> {
  forged(world, (edit present, edit coasts) => {
    coasts = List.filled_by(centuries, k => Coast { ..world.island.coasts[0], year: (k + 1) * 100 })
    present.island.year = centuries * 100
  })
}

test "a file is refused if it's cut short, damaged, from a later version, or breaks a rule" {
  set_time_limit(2m)
  world = built(20, 250)
  file = file_of(world, Input {})
  is_same = forged(world, (edit _, edit _) => {}) == file
  expect is_same and read(file) is not none
  expect spoiled_files(world).all(spoiled => read(spoiled) is none)
  for size in 0..20 { expect read(file[..size]) is none }

  body = file[..file.size - checksum_size]
  expect read(later_version_of(file)) is none
  expect read(sealed(concat([body, "\u{0}"]))) is none
  expect read(sealed(signature)) is none
  for place in [vec2(-1, 5), vec2(5, 121), vec2(F32.from_bits(0x7fc0_0000), 5)] {
    tap = Input { gesture: :tapping(Tap { at: place }) }
    expect read(file_of(world, tap)) is none
  }

  var stray = Vent()
  stray.tick(Input { gesture: :holding(vec2(-1, 5)) })
  expect read(forged(world, (edit present, edit _) => present.vent = stray)) is none
}

test "a changed byte is refused, and with a new checksum it still can't crash a tick" (
  place: u32,
  is_near_the_end: Bool,
  change: u8,
) {
  set_time_limit(2m)
  var file = file_of(built(1, 0), Input {})
  at = if is_near_the_end { file.size - 1 - place % 100 } else { Int(place) % file.size }
  file[at] ^= change
  expect (read(file) is none) == (change != 0)
  snapshot = read(sealed(file[..file.size - checksum_size])) else return
  var world = World.of(snapshot.island, snapshot.vent)
  for _ in 0..70 { world.tick(snapshot.input) }
}

test "a file has room for 1,000 centuries" {
  set_time_limit(2m)
  expect opened(aged_file(built(20, 100), 1000)).island.coasts.size == 1000
}

test "the format is still that of the files that people have saved" {
  set_time_limit(2m)
  file = file_of(built(8, 100), Input {})
  expect file.size == 164_978 and file.le32(file.size - checksum_size) == 1_203_701_571
}

test "a tap, and erupting by itself, are still saved as they are in people's files" {
  checksums = [none, some(vec2(30, 40))].map(at => {
    file = file_of(World(), Input { gesture: :tapping(Tap { at }), is_restless: true })
    file.le32(file.size - checksum_size)
  })

  expect checksums == [some(u32(4_111_529_659)), some(u32(2_948_880_263))]
}
