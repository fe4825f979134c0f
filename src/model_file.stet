// A model as a file: its signature, its checksum and reading it back.
import bytes
import crc
import io
import ./model { Model }
import ./peeking

// A model is saved as this, the CRC-32 of its contents, and then the contents.
const magic = "GEARMOD2"
const contents_at = magic.size + 4

// Older models have this, and no checksum. The two differ in several bytes, so that one damaged
// byte can't switch the check off.
const unchecked_magic = "GEARCUT1"

// The file is of some other kind, or it's damaged.
pub data NotAModel {}

pub fn read(path: Path) -> Model {
  // A result file that's named by mistake may not fit in memory.
  if peeking.open(path) is some(file)
      and not [magic, unchecked_magic].any(each => peeking.begins_with(file, each)) {
    fail NotAModel {}
  }

  decode(io.read(path)) else fail NotAModel {}
}

pub fn encode(model: Model) -> List<u8> {
  // The bytes spell this model. That `decode` gives it back is only tested.
  claim is_saved_as(model, result)

  var saved = copy magic.bytes
  saved.grow_to(contents_at, 0)
  bytes.encode_to(model, edit saved)
  saved.store_le32(magic.size, crc.crc32(0, saved[contents_at..]))
  saved
}

pub spec fn is_saved_as(model: Model, saved: [u8]) -> Bool {
  saved.starts_with(magic)
    and saved.size >= contents_at
    and saved.le32(magic.size) == crc.crc32_of(0, saved[contents_at..])
    and bytes.spells(saved[contents_at..], model)
}

// Returns none unless the bytes are a whole model.
pub fn decode(saved: [u8]) -> Model? {
  model = try bytes.try_decode<Model>(try contents_of(saved))
  if has_valid_rows(model) { model } else { none }
}

// Returns none if it's some other kind of file, or if its checksum is wrong.
fn contents_of(saved: [u8]) -> [u8]? {
  if not saved.starts_with(magic) { return saved.strip_prefix(unchecked_magic) }

  checksum = try saved.le32(magic.size)
  contents = saved[contents_at..]
  if crc.crc32(0, contents) == checksum { contents } else { none }
}

// A model that's saved now is refused if any one of its bytes is changed, to any other value.
pub proof fn damage_is_refused(model: Model, saved: [u8], at: Size, byte: u8, damaged: [u8]) {
  require is_saved_as(model, saved), at < saved.size, byte != saved[at]
  require damaged == saved.with_item_at(at, byte)

  claim decode(damaged) is none

  if at >= contents_at {
    crc.crc32_shows_change(0, saved[contents_at..], at - contents_at, byte)
  }
}

fn has_valid_rows(model: Model) -> Bool {
  model.solids.all(solid => solid.corners.all(row => row < model.points.size))
    and model.faces.all(
      face => face.solid < model.solids.size and face.corners.all(row => row < model.points.size)
    )
}
