// A frame is a run of sectors that a power cut leaves either whole or absent. Its first sector, the
// head, is written last. So a good head with a bad body means damage, and not a power cut.
//
//     0   CRC-32C of the rest of the head, seeded with the sector's number
//     4   the magic bytes, the last of which is the format's version
//     12  a stamp, whose meaning is up to the writer (8 bytes)
//     20  size of the body (8 bytes)
//     28  CRC-32C of the body
//     32  the body, padded with zeros to a whole sector
//
// A frame has version 2 only if its head lists skipped sectors. A byte for their count, and 4 bytes
// for each, then come before the body. Numbers are little-endian.

import crc { crc32c }
import ../card { sector_size }
import ./area { Area }
import ./blame { write_was_refused_or_lost }
import ./problem { Problem }
import ./sectors

const magic: [u8; 7] = [0xff, 't', 'h', 'i', 'n', 'f', 's']
const fixed_size = 32

pub data Head { stamp: Size, body_size: Size, body_checksum: u32, skipped: List<Size> }

fn body_start(skipped_count: Size) -> Size {
  if skipped_count == 0 { fixed_size } else { fixed_size + 1 + 4 * skipped_count }
}

pub fn sectors_for(body_size: Size, skipped_count: Size = 0) -> Size {
  (body_start(skipped_count) + body_size).ceil_div(sector_size)
}

pub fn Head.sectors(self) -> Size { sectors_for(@body_size, @skipped.size) }

// Returns its head once the frame, and everything that was written before it, would survive a power
// cut. It's padded with erased sectors to `count`, which all read back before it gets its head. An
// area's first frame lists the sectors that the area skips.
pub fn write(area: Area, index: Size, count: Size, stamp: Size, body: [u8]) -> ignorable Head {
  require sectors_for(body.size, if index == 0 { area.skipped.size } else { 0 }) <= count
  proved require index + count <= area.size()
  claim sectors.wrote_only_between(area.start, area.end)
  claim if fails { fails :card_failed and write_was_refused_or_lost() }

  head = Head.for_body(stamp, body, if index == 0 { area.skipped } else { [] })
  var bytes = head.encode(area.sector(index), body)
  bytes.grow_to(count * sector_size, 0)
  area.save(index + 1, bytes[sector_size..])
  area.save(index, bytes[..sector_size])
  head
}

pub fn Head.for_body(stamp: Size, body: [u8], take skipped: List<Size> = []) -> Head {
  Head { stamp, body_size: body.size, body_checksum: crc32c(0, body), skipped }
}

// Returns the sectors of a frame whose head goes in sector number `at`.
fn Head.encode(self, at: Size, body: [u8]) -> List<u8> {
  require body.size == @body_size and body_start(@skipped.size) <= sector_size
  claim result.size == @sectors() * sector_size

  var bytes = List.filled(@sectors() * sector_size, u8(0))
  bytes[4..11].copy_from(magic)
  bytes[11] = if @skipped.is_empty() { 1 } else { 2 }
  bytes.store_le64(12, u64(@stamp))
  bytes.store_le64(20, u64(@body_size))
  bytes.store_le32(28, @body_checksum)
  if not @skipped.is_empty() { bytes[fixed_size] = u8(@skipped.size) }
  for i, sector in @skipped { bytes.store_le32(fixed_size + 1 + 4 * i, u32(sector)) }
  start = body_start(@skipped.size)
  bytes[start..start + body.size].copy_from(body)
  bytes.store_le32(0, head_checksum(at, bytes[..sector_size]))
  bytes
}

// Returns the head that `sector` holds, if it's one that was written at sector number `at`.
pub fn Head.parse(at: Size, sector: [u8]) -> Head? {
  require sector.size == sector_size

  if sector[4..11] != magic or sector.load_le32(0) != head_checksum(at, sector) { return none }
  skipped_count: Size = match sector[11] {
    1 => 0
    2 => sector[fixed_size]
    else => return none
  }

  var skipped = List<Size>()
  for i in 0..skipped_count { skipped.push(try sector.le32(fixed_size + 1 + 4 * i)) }
  Head {
    stamp: try Size.of(sector.load_le64(12)),
    body_size: try Size.of(sector.load_le64(20)),
    body_checksum: sector.load_le32(28),
    skipped,
  }
}

// Returns the body of this frame, which starts where `bytes` does.
pub fn Head.body(self, bytes: [u8]) -> [u8] {
  start = body_start(@skipped.size)
  body = bytes.slice(start, start + @body_size) else fail Problem.damaged_catalog
  if crc32c(0, body) != @body_checksum { fail Problem.damaged_catalog }
  body
}

fn head_checksum(at: Size, head: [u8]) -> u32 { crc32c(u32.wrap(at), head[4..]) }
