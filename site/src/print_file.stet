// engraving.svg is the picture, then the work as base64, and then a checksum of them both. It has
// no line breaks, so that nothing is changed by a program that converts those.
import bytes
import codec
import crc
import ./svg_picture
import ./work { Work }

pub const name = "engraving.svg"

// A plate that was packed as tightly as the gap allows would take well under half of this.
pub const greatest_size = 64_000_000

const opening =
  `<svg xmlns="http://www.w3.org/2000/svg" width="960" height="960" viewBox="0 0 960 960">`

const before_work = `<metadata id="work">`
const before_checksum = `</metadata><metadata id="checksum">`
const closing = "</metadata></svg>"
const ending_size = before_checksum.size + 8 + closing.size

pub fn file_of(saved: Work) -> List<u8> {
  claim identical(work_in(result), some(saved))

  picture = svg_picture.groups_of(saved.progress.cuts.flat_map(tile => tile))
  file_holding(picture, bytes.encode(saved))
}

fn file_holding(picture: Str, work: [u8]) -> List<u8> {
  claim work_bytes_in(result) == some(work)

  encoded = codec.base64(work)
  head = concat([opening, picture, before_work])
  body = concat([head, encoded])
  file = concat([body, ending_for(body)])

  // Base64 has no '>', so the last one in the body is just before the work.
  prove body[head.size - 1] == '>' and body[head.size..] == encoded.bytes
  prove every at in head.size..body.size { body[at] != '>' }
  file
}

fn ending_for(body: [u8]) -> Text {
  claim result.size == ending_size

  var checksum = List<u8>()
  checksum.put_be32(crc.crc32(0, body))
  "{before_checksum}{codec.hex(checksum)}{closing}"
}

pub fn work_in(file: [u8]) -> Work? { bytes.try_decode<Work>(try work_bytes_in(file)) }

// It's none unless the file is whole, and just as it was written.
fn work_bytes_in(file: [u8]) -> List<u8>? {
  body_size = file.size - ending_size
  if body_size < 0 or file[body_size..] != ending_for(file[..body_size]).bytes { return none }
  encoded = try file[..body_size].cut_last('>').1
  codec.from_base64(encoded)
}
