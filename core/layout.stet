// Where things are on the card:
//
//     two copies of the label | journal copy 0 | journal copy 1 | blocks of file contents | label
//
// The label's last copy is in the card's last sector, where it can be found without the others.
//
// A copy's sound area can hold the largest catalog that the blocks allow. So blocks are the only
// thing that can run out, and whether a write fits is known before anything is shed.

import ../card { Card, sector_size }
import ./area { Area }
import ./frame
import ./problem { Problem }
import ./sectors

// The bytes in a block: a whole number of sectors, which the label holds in 32 bits.
pub type BlockSize = Int where sector_size <= it < 1 << 32 and it % sector_size == 0

// The catalog is at its largest when each block is a whole file with the longest name.
pub const catalog_bytes_per_block = 128

const front_labels = 2

// The first 4 kB, which a card may lose all at once.
const first_page_sectors = 8

// Which of the journal's two copies.
pub type CopyNumber = Int where 0 <= it <= 1

pub data Layout { block_size: BlockSize, block_count: u32 }

// Fits as many blocks as possible on a card.
pub fn Layout.plan(sector_count: Size, block_size: BlockSize) -> Layout {
  // This leaves out the labels and the rounding, so it's a few blocks too high at most.
  most = i128(sector_count) * sector_size / (block_size + 2 * catalog_bytes_per_block)
  var layout = Layout { block_size, block_count: u32.of(most) else fail Problem.card_too_large }

  // The last sector is kept for the label, unless it would be lost with the first page anyway.
  room = if sector_count > first_page_sectors { sector_count - 1 } else { sector_count }
  while layout.block_count > 0 and layout.end() > room { layout.block_count -= 1 }
  if layout.block_count == 0 { fail Problem.card_too_small }
  layout
}

pub fn Layout.area_sectors(self) -> Size {
  frame.sectors_for(Int(@block_count) * catalog_bytes_per_block)
}

pub fn Layout.area_start(self, number: Size) -> Size { front_labels + number * @area_sectors() }

// The sectors that a copy of the journal is kept in.
pub fn Layout.area(self, number: CopyNumber) -> Area {
  Area { start: @area_start(number), end: @area_start(number + 1) }
}

// Blocks are aligned to their size, which flash memory prefers.
pub fn Layout.block_start(self, block: u32) -> Size {
  per_block = @block_size / sector_size
  @area_start(2).round_up(per_block) + per_block * block
}

// Whether no write to the card so far has touched any sector of this block.
pub spec fn Layout.has_spared(self, block: u32) -> Bool {
  every Card.write(first, bytes) returned _ {
    first + bytes.size.ceil_div(sector_size) <= @block_start(block)
      or first >= @block_start(block) + @block_size / sector_size
  }
}

pub spec fn Layout.has_spared_every_block(self) -> Bool {
  every block: u32 { block >= @block_count or @has_spared(block) }
}

fn Layout.end(self) -> Size { @block_start(@block_count) }

// Even an empty layer takes a block, which pays for its place in the catalog.
pub fn Layout.blocks_for(self, size: Size) -> Size { max(size.ceil_div(@block_size), 1) }

pub spec fn Layout.blocks_needed(self, layers: [List<u8>]) -> Int {
  layers.sum(layer => max(layer.size.ceil_div(@block_size), 1))
}

// The label makes a card a volume. A card without one invites formatting, so it has copies at both
// ends, and neither a bad sector nor a lost first page can make a full card look blank.
fn label_sectors() -> [Size; front_labels + 1] { [0, 1, Card.sector_count() - 1] }

pub fn Layout.write_label(self) {
  // Only one copy has to be taken, so that a worn sector doesn't cost the whole card.
  [first, second, _] = label_sectors()
  @write_label_copy(first) catch _ { @write_label_copy(second) }
  @repair_label()
}

fn Layout.write_label_copy(self, at: Size) {
  var body = List<u8>()
  body.put_le32(u32(@block_size))
  body.put_le32(@block_count)
  frame.write(Area { start: at, end: at + 1 }, 0, count: 1, stamp: 0, body)
}

// Erases whatever label the card has, to make way for this one.
pub fn Layout.erase_old_label(self) {
  for at in label_sectors() {
    // A sector with no label is left alone, since a two-label card may have a file in the last.
    _ = read_label_copy(at) catch problem {
      if problem is :not_formatted { continue }
    }

    // A worn sector does no harm, unless it's stuck with the label of another layout.
    Area { start: at, end: at + 1 }.erase(0) catch problem {
      sectors.flush()
      is_misleading = (read_label_copy(at) != self) catch _ { false }
      if is_misleading { fail problem }
    }
  }
}

// Writes each copy of the label that's missing. That may fail, since a card that has stopped taking
// writes can still be read, and one with a worn copy can still be changed.
pub fn Layout.repair_label(self) {
  claim @has_spared_every_block()

  for at in label_sectors() {
    // The blocks of a two-label card ("Old cards" in README.md) may reach its last sector.
    if at < front_labels or at >= @end() { @repair_label_copy(at) }
  }
}

fn Layout.repair_label_copy(self, at: Size) {
  claim sectors.wrote_only_between(at, at + 1)

  is_sound = (read_label_copy(at) == self) catch _ { false }
  if not is_sound {
    @write_label_copy(at) catch _ {}
  }
}

pub fn Layout.read_label() -> Layout {
  claim Card.write never called

  if Card.sector_count() == 0 { fail Problem.not_formatted }

  // A card is only blank if every copy says so.
  var verdict = Problem.not_formatted
  for at in label_sectors() {
    return read_label_copy(at) catch problem {
      if problem is not :not_formatted { verdict = problem }
      continue
    }
  }

  fail verdict
}

fn read_label_copy(at: Size) -> Layout {
  sector_count = Card.sector_count()
  if at >= sector_count { fail Problem.not_formatted }
  sector = sectors.read(at, 1)
  head = frame.Head.parse(at, sector) else fail Problem.not_formatted
  layout = parse_label(head.body(sector)) else fail Problem.damaged_catalog
  if layout.end() > sector_count { fail Problem.damaged_catalog }
  layout
}

fn parse_label(body: [u8]) -> Layout? {
  Layout { block_size: try BlockSize.of(try body.le32(0)), block_count: try body.le32(4) }
}
