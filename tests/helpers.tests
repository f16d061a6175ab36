import random
import thinfs { Tags }
import thinfs/card { sector_size }
import thinfs/simulated { SimulatedCard }

pub const block = 512

// A card that has exactly `count` blocks, after its labels and two journal areas.
pub fn card_of(count: Size, block_size: Size = block) -> SimulatedCard {
  catalog_size = (2 + 2 * (32 + 128 * count).ceil_div(sector_size)) * sector_size
  SimulatedCard.new(catalog_size.round_up(block_size) + count * block_size)
}

pub fn on_day(day: Int) -> Tags { Tags { taken: Moment.epoch() + day * 24h } }

// Layers of random bytes, with these sizes.
pub fn layers_of(seed: Size, sizes: [Size]) -> List<List<u8>> {
  var rng = random.new(u64(seed))
  sizes.map(size => List.filled_by(size, _ => u8(rng.below(256))))
}

// The same, with sizes in blocks.
pub fn blocks_of(seed: Size, counts: [Size]) -> List<List<u8>> {
  layers_of(seed, counts.map(count => count * block))
}
