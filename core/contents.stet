// Moves a layer's bytes to and from its extents, with one transfer for each.

import crc { crc32c }
import ./file { Layer }
import ./layout { Layout }
import ./problem { Problem }
import ./sectors
import ./space { Extent, times_covered }

pub fn write(layout: Layout, bytes: [u8], take extents: List<Extent>) -> Layer {
  claim every block: u32 {
    times_covered(extents, block) > 0 or layout.has_spared(block)
  }

  claim if succeeds { result.matches(bytes) and result.extents == extents }

  var rest = bytes
  for extent in extents {
    invariant every block: u32 {
      times_covered(extents, block) > 0 or layout.has_spared(block)
    }

    size = min(extent.count * layout.block_size, rest.size)
    sectors.write(layout.block_start(extent.start), rest[..size])
    rest = rest[size..]
  }

  if not rest.is_empty() { panic("the extents hold the whole layer") }
  Layer { size: bytes.size, checksum: crc32c(0, bytes), extents }
}

// Writes one block of a layer again, and returns whether the card took it.
pub fn retry(layout: Layout, block: u32, bytes: [u8]) -> Bool {
  require bytes.size <= layout.block_size
  claim every other: u32 { other == block or layout.has_spared(other) }

  // Even a refused write is flushed, so that no earlier failure is left for the next flush.
  var is_taken = true
  sectors.write(layout.block_start(block), bytes) catch _ { is_taken = false }
  sectors.flush() catch _ { is_taken = false }
  is_taken
}

pub fn read(layout: Layout, layer: Layer) -> List<u8> {
  claim if succeeds {
    result.size == layer.size and crc32c(0, result) == layer.checksum
  }

  var bytes = List.filled(layer.size, u8(0)), at = 0
  for extent in layer.extents {
    size = min(extent.count * layout.block_size, bytes.size - at)
    sectors.read_into(layout.block_start(extent.start), edit bytes[at..at + size])
    at += size
  }

  if crc32c(0, bytes) != layer.checksum { fail Problem.damaged_layer }
  bytes
}
