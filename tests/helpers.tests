import random
import thinfs { Receipt, Tags, Volume }
import thinfs/card { Card, sector_size }
import thinfs/simulated { SimulatedCard }
import ./places { Places }

pub const block = 512

// A card that has exactly `count` blocks, beside its labels and two copies of the catalog.
pub fn card_of(count: Size, block_size: Size = block) -> SimulatedCard {
  SimulatedCard.new((Places.of(count, block_size).last_label + 1) * sector_size)
}

pub fn at_day(day: Int) -> Moment { Moment.epoch() + day * 24h }

pub fn on_day(day: Int) -> Tags { Tags { taken: at_day(day) } }

// Layers of random bytes, with these sizes.
pub fn layers_of(seed: Size, sizes: [Size]) -> List<List<u8>> {
  var rng = random.new(u64(seed))
  sizes.map(size => List.filled_by(size, _ => u8(rng.below(256))))
}

// The same, with sizes in blocks.
pub fn blocks_of(seed: Size, counts: [Size]) -> List<List<u8>> {
  layers_of(seed, counts.map(count => count * block))
}

// A station's card has 459 blocks of this size, and a picture takes 21 of them.
pub const station_block = 4096

pub fn station_card() -> SimulatedCard { SimulatedCard.new(2_000_000) }

pub fn picture(number: Size) -> List<List<u8>> {
  [4_000, 16_000, 64_000].map(size => {
    var layer = List.filled(size, u8.wrap(number))
    layer.store_le32(0, u32(number + size))
    layer
  })
}

// A layer that fills this many of a station's blocks.
pub fn blocks(count: Size) -> List<u8> { List.filled(count * station_block, u8(1)) }

// Formats a station's card, and takes a picture on each of `count` days.
pub fn take_pictures(prefix: Str, count: Size) -> Volume uses Card {
  var volume = Volume.format(station_block)
  for day in 0..count { volume.write("{prefix}{day}", picture(day), on_day(day)) }
  volume
}

// These are two-label cards ("Old cards" in README.md). Each has 20 blocks, which reach its last
// sector, and the files "0" to "7". They differ only in the bytes of the first file.
pub const old_card_a: [u8] = embed "old_cards/a.img"
pub const old_card_b: [u8] = embed "old_cards/b.img"

// Another with 20 blocks and eight files, which has one sector after its blocks.
pub const old_card_c: [u8] = embed "old_cards/c.img"

// The layers that a call shed, as in "p1:2 p1:1".
pub fn shed_in(receipt: Receipt) -> Text {
  receipt.shed.map(gone => "{gone.name}:{gone.layer}").join(" ")
}
