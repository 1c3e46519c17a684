// A world as the bytes of a file, which is also how the browser keeps it. There's a signature, an
// entry for each coast, an entry for the present, and a checksum of all that.
import bytes { Bytes }
import crc
import shading { Vec2 }
import ./picture/survey { map_size }
import ./rules/coast { Coast }
import ./rules/island { Island, SavedIsland }
import ./vent { Input, Vent }

// The last byte is the format's version.
const signature: [u8] = "ISLAND\u{1}".bytes
const checksum_size = 4

type Entry = coast(Coast) | present(Present)
Entry is Bytes

// A press that no tick has seen yet. It still counts once it's let go.
data Tap { at: Vec2? }

data Present { island: SavedIsland, vent: Vent, tap: Tap?, is_restless: Bool }

// One moment of one world. `input` is for its next tick, with every press let go.
pub data Snapshot { island: Island, vent: Vent, input: Input }

// Writes the files of one world as it goes on. Its chart only grows, and would be far too slow to
// write afresh each time, so `start` keeps the file up to the last coast.
pub type Writer { start: List<u8>, checksum: u32, centuries: Size = 0 }

pub fn Writer.new(island: Island) -> Writer {
  var writer = Writer { start: signature, checksum: crc.crc32(0, signature) }
  writer.add_new_coasts(island)
  writer
}

fn Writer.add_new_coasts(edit self, island: Island) {
  for charted in island.coasts[@centuries..] {
    entry = bytes.encode(Entry.coast(charted))
    @start.extend(entry)
    @checksum = crc.crc32(@checksum, entry)
  }

  @centuries = island.coasts.size
}

fn Writer.write(edit self, island: Island, vent: Vent, input: Input) -> List<u8> {
  @add_new_coasts(island)
  tap: Tap? = if input.is_new_press { Tap { at: input.pointer } } else { none }
  present = Present { island: island.saved(), vent, tap, is_restless: input.is_restless }
  var end = bytes.encode(Entry.present(present))
  end.put_le32(crc.crc32(@checksum, end))
  concat([@start, end])
}

pub fn Writer.write_file(edit self, island: Island, vent: Vent, input: Input) -> File {
  name = "island-year-{island.year}.island"
  Files.from_bytes(name, "application/octet-stream", @write(island, vent, input))
}

// It's none for anything but a whole file, of this version, whose world keeps the rules.
fn read(file: [u8]) -> Snapshot? {
  claim never panics
  claim terminates

  if not file.starts_with(signature) { return none }
  body = file[..file.size - checksum_size]
  if file.le32(body.size) != crc.crc32(0, body) { return none }

  var coasts = List<Coast>(), at: Int = signature.size

  // Each entry takes at least a byte.
  for _ in 0..body.size {
    match take try bytes.try_decode_at<Entry>(body, edit at) {
      :coast(charted) => coasts.push(charted)
      :present(present) => return if at == body.size { restore(present, coasts) } else { none }
    }
  }

  none
}

// Only the start of a file is read unless it's an island's, since someone may choose a long video.
pub fn read_file(file: File) -> Snapshot? {
  start = try await Files.read_bytes(Files.slice(file, 0, signature.size))
  if start != signature { return none }
  read(try await Files.read_bytes(file))
}

fn restore(present: Present, take coasts: List<Coast>) -> Snapshot? {
  Present { island: saved, vent, tap, is_restless } = present
  if not is_on_the_map(vent.at) { return none }
  var input = Input { is_restless }
  if tap is some(Tap { at }) {
    if at is some(place) and not is_on_the_map(place) { return none }
    input = Input { pointer: at, is_pressed: true, is_new_press: true, is_restless }
  }

  Snapshot { island: try Island.restore(saved, coasts), vent, input }
}

fn is_on_the_map(place: Vec2) -> Bool { 0 <= place.x <= map_size.x and 0 <= place.y <= map_size.y }
