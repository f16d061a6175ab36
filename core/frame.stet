// A frame is a run of sectors that a power cut leaves either whole or absent. Its first sector, the
// head, is written last. So a good head with a bad body means damage, and not a power cut.
//
//     0   CRC-32C of the rest of the head, seeded with the sector's number
//     4   the magic bytes, the last of which is the format's version
//     12  a stamp, whose meaning is up to the writer (8 bytes)
//     20  size of the body (8 bytes)
//     28  CRC-32C of the body
//     32  the body, padded with zeros to a whole sector
//
// Numbers are little-endian.

import crc { crc32c }
import ../card { sector_size }
import ./problem { Problem }
import ./sectors

const magic: [u8; 8] = [0xff, 't', 'h', 'i', 'n', 'f', 's', 1]
const header_size = 32

pub data Head { stamp: Size, body_size: Size, body_checksum: u32 }

pub fn sectors_for(body_size: Size) -> Size { (header_size + body_size).ceil_div(sector_size) }

// Returns once the frame, and everything that was written before it, would survive a power cut.
pub fn write(at: Size, stamp: Size, body: [u8]) {
  claim sectors.wrote_only_between(at, at + sectors_for(body.size))

  in_head = min(body.size, sector_size - header_size)
  var head = [u8(0); sector_size]
  head[4..12].copy_from(magic)
  head.store_le64(12, u64(stamp))
  head.store_le64(20, u64(body.size))
  head.store_le32(28, crc32c(0, body))
  head[header_size..header_size + in_head].copy_from(body[..in_head])
  head.store_le32(0, head_checksum(at, head))

  sectors.write(at + 1, body[in_head..])
  sectors.flush()
  sectors.write(at, head)
  sectors.flush()
}

// Returns the head that `write` gives this body.
pub fn Head.for_body(stamp: Size, body: [u8]) -> Head {
  Head { stamp, body_size: body.size, body_checksum: crc32c(0, body) }
}

// Returns the head that `sector` holds, if it's one that was written at sector number `at`.
pub fn Head.parse(at: Size, sector: [u8]) -> Head? {
  require sector.size == sector_size

  if sector[4..12] != magic or sector.load_le32(0) != head_checksum(at, sector) { return none }
  Head {
    stamp: try Size.of(sector.load_le64(12)),
    body_size: try Size.of(sector.load_le64(20)),
    body_checksum: sector.load_le32(28),
  }
}

// Returns the body of this frame, which starts where `bytes` does.
pub fn Head.body(self, bytes: [u8]) -> [u8] {
  body = bytes.slice(header_size, header_size + @body_size) else fail Problem.damaged_catalog
  if crc32c(0, body) != @body_checksum { fail Problem.damaged_catalog }
  body
}

fn head_checksum(at: Size, head: [u8]) -> u32 { crc32c(u32.wrap(at), head[4..]) }
