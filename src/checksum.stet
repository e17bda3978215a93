// Puts a checksum on the saved station, since many a damaged one would still decode.
import crc

// A file has this marker, the CRC-32 of its contents, and then the contents.
const marker: [u8; 8] = ['d', 'o', 'w', 'n', 'l', 'i', 'n', 'k']
const header_size = 12

// How every station began when it was saved with no checksum. This has no byte in common with the
// marker, so that a little damage can't make a file pass for one of those.
const old_start: [u8; 4] = [0x86, 0x0d, 0x13, 0xf4]

pub fn add(contents: [u8]) -> List<u8> {
  concat([marker, crc.crc32(0, contents).be_bytes(), contents])
}

// Returns the file's contents, or none if it's damaged. A file of the old kind can't be checked.
pub fn verify(file: [u8]) -> [u8]? {
  if file.starts_with(old_start) { return file }
  if file.size < header_size or not file.starts_with(marker) { return none }
  contents = file[header_size..]
  if file.be32(marker.size) == crc.crc32(0, contents) { contents } else { none }
}

pub proof fn contents_read_back(contents: [u8]) { claim verify(add(contents)) == contents }

pub proof fn any_changed_byte_is_noticed(contents: [u8], damaged: [u8], at: Int, byte: u8) {
  require 0 <= at < add(contents).size and byte != add(contents)[at]
  require damaged == add(contents).with_item_at(at, byte)
  claim verify(damaged) is none

  if at >= header_size { crc.crc32_shows_change(0, contents, at - header_size, byte) }
}
