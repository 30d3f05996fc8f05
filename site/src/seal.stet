// Shows up a text that's been cut short or mistyped. It's no defense against forgery.
import codec
import crc { crc32 }

pub const max_sealed_size = 1000
const seal_size = 12

// A seal has the text's size and its checksum.
fn seal_for(text: [u8]) -> Text {
  var figures = List<u8>()
  figures.put_be16(u16(text.size))
  figures.put_be32(crc32(0, text))
  codec.hex(figures)
}

pub fn sealed(text: Str) -> Text {
  require text.size <= max_sealed_size - seal_size
  claim result.size <= max_sealed_size and unsealed(result) == some(text.bytes)

  seal_for(text) + text
}

pub fn unsealed(whole: [u8]) -> [u8]? {
  if not (seal_size <= whole.size <= max_sealed_size) { return none }
  text = whole[seal_size..]
  if whole[..seal_size] == seal_for(text).bytes { text } else { none }
}

pub proof fn refuses_a_cut(whole: [u8], size: Size) {
  require unsealed(whole) is not none and size < whole.size
  claim unsealed(whole[..size]) is none
}

pub proof fn refuses_a_change(whole: [u8], changed: [u8], at: Size, byte: u8) {
  require unsealed(whole) is not none and at < whole.size and byte != whole[at]
  require changed == whole.with_item_at(at, byte)
  claim unsealed(changed) is none

  if at >= seal_size {
    crc.crc32_shows_change(0, whole[seal_size..], at - seal_size, byte)
  }
}

// 0xcbf43926 is CRC-32's published check value.
expect sealed("123456789") == "0009cbf43926123456789"
