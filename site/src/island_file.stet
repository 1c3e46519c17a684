// A world as the bytes of a file, which is also how the browser keeps it. There's a signature, an
// entry for each coast, an entry for the present, and a checksum of all that.
import browser
import bytes { Bytes }
import crc
import ./places { is_on_the_map }
import ./rules/coast { Coast }
import ./rules/island { Island, SavedIsland }
import ./snapshot { Snapshot }
import ./vent { Input, Tap, Vent }

// The last byte is the format's version.
const signature: [u8] = "ISLAND\u{1}".bytes
const checksum_size = 4

type Entry = coast(Coast) | present(Present)
Entry is Bytes

// A snapshot as it's saved, apart from its coasts.
data Present { island: SavedIsland, vent: Vent, tap: Tap?, is_restless: Bool }

// ## Writing

// Encodes one world as it goes on. Its chart only grows, so each coast is encoded just once.
type Encoder { checksum: u32 = crc.crc32(0, signature), centuries: Size = 0 }

fn Encoder.new_coasts(edit self, island: Island) -> List<u8> {
  var entries = List<u8>()
  for charted in island.coasts[@centuries..] { bytes.encode_to(Entry.coast(charted), edit entries) }
  (@checksum, @centuries) = (crc.crc32(@checksum, entries), island.coasts.size)
  entries
}

// What follows the last coast.
fn Encoder.ending(self, snapshot: Snapshot) -> List<u8> {
  Snapshot { island, vent, input } = snapshot
  present = Present {
    island: island.saved(),
    vent,
    tap: input.tap(),
    is_restless: input.is_restless,
  }

  var end = bytes.encode(Entry.present(present))
  end.put_le32(crc.crc32(@checksum, end))
  end
}

// `start` is the file up to its last coast. The browser joins blobs without copying them, so a long
// chart takes no longer to write than a short one.
pub type Writer { encoder: Encoder, start: Blob }

pub fn Writer.new(island: Island) -> Writer {
  var encoder = Encoder {}
  start = Blob([Uint8Array(signature), Uint8Array(encoder.new_coasts(island))])
  Writer { encoder, start }
}

pub fn Writer.write(edit self, snapshot: Snapshot) -> File {
  added = @encoder.new_coasts(snapshot.island)
  if not added.is_empty() { @start = Blob([@start, Uint8Array(added)]) }
  end = Uint8Array(@encoder.ending(snapshot))
  name = "island-year-{snapshot.island.year}.island"
  File([@start, end], name, type: "application/octet-stream")
}

// ## Reading

// It's none for anything but a whole file, of this version, whose world keeps the rules.
fn read(file: [u8]) -> Snapshot? {
  claim never panics
  claim terminates

  if not file.starts_with(signature) { return none }
  body = file[..file.size - checksum_size]
  if file.le32(body.size) != crc.crc32(0, body) { return none }

  var coasts = List<Coast>(), at: Int = signature.size

  // Each entry takes at least a byte.
  for _ in 0..body.size {
    match take try bytes.try_decode_at<Entry>(body, edit at) {
      :coast(charted) => coasts.push(charted)
      :present(present) => return if at == body.size { restore(present, coasts) } else { none }
    }
  }

  none
}

// Only the start of a file is read unless it's an island's, since someone may choose a long video.
pub fn read_file(file: File) -> Snapshot? {
  start = try await Files.read_bytes(Files.slice(file, 0, signature.size))
  if start != signature { return none }
  read(try await Files.read_bytes(file))
}

fn restore(present: Present, take coasts: List<Coast>) -> Snapshot? {
  Present { island: saved, vent, tap, is_restless } = present
  if not is_on_the_map(vent.at) { return none }
  var input = Input { is_restless }
  if tap is some(unseen) {
    if unseen.at is some(place) and not is_on_the_map(place) { return none }
    input.gesture = :tapping(unseen)
  }

  Snapshot { island: try Island.restore(saved, coasts), vent, input }
}
