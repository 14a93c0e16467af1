// Each file that the store saves has a checksum before its contents, so that damage is noticed.
import crc

pub const size = 4

pub fn add(contents: [u8]) -> List<u8> { concat([crc.crc32(0, contents).be_bytes(), contents]) }

// Returns the contents, or none if they're damaged.
pub fn strip(saved: [u8]) -> [u8]? {
  checksum = try saved.be32(0)
  if checksum == crc.crc32(0, saved[size..]) { saved[size..] } else { none }
}

expect add("ab").size == size + 2 and strip(add("ab")) == "ab".bytes and strip("ab") is none
