// Which sectors of a card hold what. This is worked out apart from the package's own layout.

import thinfs/card { sector_size }

// The sectors of the first 4 kB, which is one page of flash.
pub const first_page: List<Size> = List.filled_by(4096 / sector_size, sector => Size(sector))

// A copy of the catalog is given by its first sector, which has its snapshot's head. An end is the
// first sector that comes after.
pub data Places {
  first_label: Size = 0,
  second_label: Size = 1,
  first_copy: Size,
  second_copy: Size,
  end_of_copies: Size,
  first_block: Size,
  end_of_blocks: Size,
  last_label: Size,
  sectors_per_block: Size,
}

// Unless it's given a size in bytes, the card has one sector after its blocks.
pub fn Places.of(block_count: Size, block_size: Size, card_size: Size? = none) -> Places {
  copy_size = (32 + 128 * block_count).ceil_div(sector_size)
  sectors_per_block = block_size / sector_size
  first_block = (2 + 2 * copy_size).round_up(sectors_per_block)
  end_of_blocks = first_block + block_count * sectors_per_block
  Places {
    first_copy: 2,
    second_copy: 2 + copy_size,
    end_of_copies: 2 + 2 * copy_size,
    first_block,
    end_of_blocks,
    last_label: if card_size is some(size) { size / sector_size - 1 } else { end_of_blocks },
    sectors_per_block,
  }
}

pub fn Places.labels(self) -> List<Size> { [@first_label, @second_label, @last_label] }

pub fn Places.block(self, number: Size) -> Size { @first_block + number * @sectors_per_block }

// The places of `station_card()`, and of `card_of(20)`.
pub const station = Places.of(459, 4096, card_size: 2_000_000)
pub const small = Places.of(20, 512)

expect (station.second_copy, station.first_block, station.last_label) == (117, 232, 3905)
expect (small.second_copy, small.first_block, small.last_label) == (8, 14, 34)
