// Everything on disk is a line of JSON behind its checksum, so that damage is noticed, and a person
// can still read what's left.
import crc

const checksum_size = 8

fn checksum(contents: [u8]) -> Text { Int(crc.crc32c(0, contents)).hex(checksum_size) }

pub fn sealed(contents: Str) -> Text { "{checksum(contents)} {contents}\n" }

// Returns none if the line is damaged.
pub fn unsealed(line: [u8]) -> [u8]? {
  (written, rest) = (try line.strip_suffix("\n")).cut(' ')
  contents = try rest
  if written == checksum(contents).bytes { contents } else { none }
}

test "a line reads back" (contents: Text) { expect unsealed(sealed(contents)) == contents.bytes }

test "a line that's cut short or has a changed bit doesn't" {
  var line = sealed(`{"allergens":["peanut"]}`).into_bytes()
  for at in 0..line.size {
    expect unsealed(line[..at]) is none
    for bit in 0..8 {
      line[at] ^= u8(1 << bit)
      expect unsealed(line) is none
      line[at] ^= u8(1 << bit)
    }
  }
}
