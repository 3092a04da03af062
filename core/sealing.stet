// Wraps a snapshot's contents so that damage shows. A sealed snapshot is a mark, the size of the
// contents, the contents, and a CRC-32 of all those.

import crc

// No snapshot of an earlier version has either of the first two bytes, so changing one can't make a
// sealed snapshot look like theirs.
const mark: u16 = 0xff01
const earlier_mark: u16 = 0x844c

const header_size = 10
const checksum_size = 4

pub fn seal(contents: [u8]) -> List<u8> {
  claim is_sealed(result) and unseal(result) == contents

  var sealed = List<u8>()
  sealed.put_be16(mark)
  sealed.put_be64(u64(contents.size))
  sealed.extend(contents)
  sealed.put_be32(crc.crc32(0, sealed))
  sealed
}

// Returns none for a damaged snapshot. Earlier versions wrote the bare contents, which always began
// with the same bytes, and those are returned as they are.
pub fn unseal(snapshot: [u8]) -> [u8]? {
  claim if is_damaged(snapshot) { result is none }

  prove every whole: List<u8> {
    if is_sealed(whole) and is_a_bad_copy(snapshot, whole) { not is_sealed(snapshot) }
  } by {
    a_bad_copy_is_not_sealed(snapshot, whole)
  }

  if snapshot.be16(0) == earlier_mark { return snapshot }
  end = snapshot.size - checksum_size
  if end < header_size
      or snapshot.be16(0) != mark
      or snapshot.be64(2) != u64(end - header_size)
      or snapshot.be32(end) != crc.crc32(0, snapshot[..end]) {
    return none
  }

  snapshot[header_size..end]
}

pub spec fn is_sealed(snapshot: [u8]) -> Bool {
  end = snapshot.size - checksum_size
  end >= header_size
    and snapshot.be16(0) == mark
    and snapshot.be64(2) is some(size)
    and Int(size) == end - header_size
    and snapshot.be32(end) == crc.crc32_of(0, snapshot[..end])
}

// Whether this is a sealed snapshot that has one byte changed, is cut short or has more at its end.
pub spec fn is_damaged(snapshot: [u8]) -> Bool {
  any whole: List<u8> { is_sealed(whole) and is_a_bad_copy(snapshot, whole) }
}

spec fn is_a_bad_copy(stored: [u8], whole: [u8]) -> Bool {
  shorter = min(stored.size, whole.size)
  if stored.size != whole.size { return stored[..shorter] == whole[..shorter] }
  any at, byte in stored { byte != whole[at] and stored == whole.with_item_at(at, byte) }
}

proof fn a_bad_copy_is_not_sealed(stored: [u8], whole: [u8]) {
  require is_sealed(whole) and is_a_bad_copy(stored, whole)
  claim not is_sealed(stored)

  end = whole.size - checksum_size
  prove every at, byte in stored {
    if at < end and byte != whole[at] and stored == whole.with_item_at(at, byte) {
      crc.crc32_of(0, stored[..end]) != crc.crc32_of(0, whole[..end])
    }
  } by {
    crc.crc32_shows_change(0, whole[..end], at, byte)
  }
}
