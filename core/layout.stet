// Where things are on the card:
//
//     two copies of the label | journal area 0 | journal area 1 | blocks of file contents
//
// Each journal area can hold the largest catalog that the blocks allow. So blocks are the only
// thing that can run out, and whether a write fits is known before anything is shed.

import ../card { Card, sector_size }
import ./frame
import ./problem { Problem }
import ./sectors

// The bytes in a block: a whole number of sectors, which the label holds in 32 bits.
pub type BlockSize = Int where sector_size <= it < 1 << 32 and it % sector_size == 0

// The catalog is at its largest when each block is a whole file with the longest name.
pub const catalog_bytes_per_block = 128

const label_copies = 2

pub data Layout { block_size: BlockSize, block_count: u32 }

// Fits as many blocks as possible on a card.
pub fn Layout.plan(sector_count: Size, block_size: BlockSize) -> Layout {
  // This leaves out the labels and the rounding, so it's a few blocks too high at most.
  most = i128(sector_count) * sector_size / (block_size + 2 * catalog_bytes_per_block)
  var layout = Layout { block_size, block_count: u32.of(most) else fail Problem.card_too_large }
  while layout.block_count > 0 and layout.end() > sector_count { layout.block_count -= 1 }
  if layout.block_count == 0 { fail Problem.card_too_small }
  layout
}

pub fn Layout.area_sectors(self) -> Size {
  frame.sectors_for(Int(@block_count) * catalog_bytes_per_block)
}

pub fn Layout.area_start(self, area: Size) -> Size { label_copies + area * @area_sectors() }

// Blocks are aligned to their size, which flash memory prefers.
pub fn Layout.block_start(self, block: u32) -> Size {
  per_block = @block_size / sector_size
  @area_start(2).round_up(per_block) + per_block * block
}

// Whether no write to the card so far has touched any sector of this block.
pub spec fn Layout.has_spared(self, block: u32) -> Bool {
  every Card.write(first, bytes) returned _ {
    first + bytes.size.ceil_div(sector_size) <= @block_start(block)
      or first >= @block_start(block) + @block_size / sector_size
  }
}

fn Layout.end(self) -> Size { @block_start(@block_count) }

// Even an empty layer takes a block, which pays for its place in the catalog.
pub fn Layout.blocks_for(self, size: Size) -> Size { max(size.ceil_div(@block_size), 1) }

pub spec fn Layout.blocks_needed(self, layers: [List<u8>]) -> Int {
  layers.sum(layer => max(layer.size.ceil_div(@block_size), 1))
}

// The label makes a card a volume. A card without one invites formatting, so there are two copies,
// and one bad sector can't make a full card look blank.
pub fn Layout.write_label(self) {
  for at in 0..label_copies { @write_label_copy(at) }
}

fn Layout.write_label_copy(self, at: Size) {
  var body = List<u8>()
  body.put_le32(u32(@block_size))
  body.put_le32(@block_count)
  frame.write(at, 0, body)
}

pub fn erase_label() {
  sectors.erase(0, label_copies)
  sectors.flush()
}

// Reads the label, and writes a copy that's been lost again. That write may fail, since a card that
// has stopped taking writes can still be read.
pub fn Layout.open_label() -> Layout {
  claim sectors.wrote_only_between(0, label_copies)

  layout = Layout.read_label()
  for at in 0..label_copies {
    _ = read_label_copy(at) catch _ {
      layout.write_label_copy(at) catch _ {}
    }
  }

  layout
}

pub fn Layout.read_label() -> Layout {
  claim Card.write never called

  read_label_copy(0) catch problem {
    // A card is only blank if both copies say so.
    read_label_copy(1) catch :not_formatted { fail problem }
  }
}

fn read_label_copy(at: Size) -> Layout {
  sector_count = Card.sector_count()
  if at >= sector_count { fail Problem.not_formatted }
  sector = sectors.read(at, 1)
  head = frame.Head.parse(at, sector) else fail Problem.not_formatted
  layout = parse_label(head.body(sector)) else fail Problem.damaged_catalog
  if layout.end() > sector_count { fail Problem.damaged_catalog }
  layout
}

fn parse_label(body: [u8]) -> Layout? {
  Layout { block_size: try BlockSize.of(try body.le32(0)), block_count: try body.le32(4) }
}
