// engraving.svg is the picture, then the work as base64, and then a checksum of them both. It has
// no line breaks, so that nothing is changed by a program that converts those.
import bytes
import codec
import crc
import ./drawing
import ./work { Work }

pub const name = "engraving.svg"

// A plate that was packed as tightly as the gap allows would take well under half of this.
pub const greatest_size = 64_000_000

const opening =
  `<svg xmlns="http://www.w3.org/2000/svg" width="960" height="960" viewBox="0 0 960 960">`

const before_work = `<metadata id="work">`
const before_checksum = `</metadata><metadata id="checksum">`
const closing = "</metadata></svg>"
const checksum_digits = 8

pub fn file_of(saved: Work) -> List<u8> {
  picture = drawing.groups_of(saved.progress.cuts.flat_map(tile => tile))
  file_holding(picture, bytes.encode(saved))
}

fn file_holding(picture: Str, work: [u8]) -> List<u8> {
  var file = concat([opening, picture, before_work, codec.base64(work)])
  file.extend(ending_for(file))
  file
}

fn ending_for(body: [u8]) -> Text {
  "{before_checksum}{crc.crc32(0, body).hex(checksum_digits)}{closing}"
}

// It's none unless the file is whole, and just as it was written.
pub fn work_in(file: [u8]) -> Work? {
  body_size = file.size - (before_checksum.size + checksum_digits + closing.size)
  if body_size < 0 or file[body_size..] != ending_for(file[..body_size]).bytes { return none }
  encoded = try file[..body_size].cut_last('>').1
  bytes.try_decode<Work>(try codec.from_base64(encoded))
}
