// Cards that lose a copy of their label, or their whole first 4 kB, which is one page of flash.

import random
import thinfs { Problem, Volume }
import thinfs/card { Card, sector_size }
import thinfs/simulated { SimulatedCard }
import ./helpers {
  block, blocks_of, card_of, layers_of, on_day, picture, station_card, take_pictures,
}
import ./places { Places, small, station }
import ./worn_card { WornCard, losses }

test "a card that has lost its first page mounts with every picture" {
  var card = WornCard.new(station_card())
  files = with Card = edit card { take_pictures("", 60).files() }
  card.lose_first_page(each(losses))
  with Card = edit card {
    volume = Volume.mount()
    expect volume.files() == files
    for day in 0..60 {
      expect volume.read("{day}") == picture(day)[..files[day].layer_sizes.size]
    }
  }
}

test "after one more write, any sector outside the blocks can go bad" {
  var card = WornCard.new(station_card())
  _ = with Card = edit card { take_pictures("", 60) }
  loss = each(losses)
  card.lose_first_page(loss)
  var volume = card.mount()
  with Card = edit card { volume.write("60", picture(60), on_day(60)) }
  for sector in 0..card.inner.bytes.size / sector_size {
    if station.first_block <= sector < station.end_of_blocks { continue }
    var damaged = copy card
    damaged.wear(sector, loss)
    expect damaged.mount().files() == volume.files()
  }
}

test "a card that's all zeros is still blank" with Card = station_card() {
  expect Volume.mount() fails Problem.not_formatted
  expect Card.writes == 0
}

// The card may lose the page while it's mounted, so that only a change can repair it.
test "a large card survives each loss, and the next change repairs it" (seed: u64) {
  set_time_limit(120s)
  var rng = random.new(seed)
  block_size = [512, 32 * 1024, (1 + rng.below(64)) * sector_size][rng.below(3)]
  size = [1_000_000, 1 << 20, 1_000_000 + rng.below(200_000)][rng.below(3)]
  var card = WornCard.new(SimulatedCard.new(size))
  last_sector = size / sector_size - 1
  var volume = with Card = edit card { Volume.format(block_size) }
  for day in 0..20 {
    files = volume.files()
    loss = losses[rng.below(3)]
    if rng.below(3) > 0 { card.lose_first_page(loss) } else { card.wear(last_sector, loss) }

    if rng.below(2) == 0 { volume = card.mount() }
    expect volume.files() == files

    with Card = edit card {
      match if files.is_empty() { 0 } else { rng.below(5) } {
        0 => _ = volume.write("{day}", layers_of(day, [10, 600]), on_day(day))
        1 => _ = volume.write_what_fits("{day}", layers_of(day, [10, 600]), on_day(day))
        2 => volume.set_pinned(files[0].name, true)
        3 => volume.set_storm(files[0].name, u8(day))
        else => volume.remove(files[0].name)
      }
    }

    // Only a full repair lets the card go without a sector that the last mount relied on.
    var damaged = copy card
    second_copy = Places.of(volume.usage().total, block_size).second_copy
    for sector in [rng.below(2), second_copy, last_sector] { damaged.wear(sector, loss) }
    with Card = edit damaged {
      found = Volume.mount()
      expect found.files() == volume.files()
      for file in found.files() {
        number = file.name.to_int() else panic("a name is a day")
        expect found.read(file.name) == layers_of(number, [10, 600])
      }
    }
  }
}

test "no card that's larger than a page looks blank, or loses files unnoticed" (seed: u64) {
  var rng = random.new(seed)
  per_block = 1 + rng.below([2, 8, 256][rng.below(3)])
  sector_count = max(9, 2 * per_block + 5) + rng.below([2, 40, 3000][rng.below(3)])
  var card = WornCard.new(SimulatedCard.new(sector_count * sector_size))
  files = with Card = edit card {
    var volume = Volume.format(per_block * sector_size)
    layer = List.filled(volume.usage().total * per_block * sector_size, u8(1))
    volume.write("all", [layer], on_day(0))
    volume.files()
  }

  card.lose_first_page(losses[rng.below(3)])
  found = card.mount() catch problem {
    expect problem is :damaged_catalog | :card_failed
    return
  }

  expect found.files() == files
}

test "a worn copy of the label stops no change" with Card = card_of(20) {
  var volume = Volume.format(block)
  sector = each(small.labels())
  Card.damage(sector * sector_size)
  Card.make_unwritable(sector)
  volume.write("a", blocks_of(1, [20]), on_day(0))
  expect Volume.mount().read("a") == blocks_of(1, [20]) and volume.usage().bad == 0
}

test "a worn last sector only stops a format that its label would contradict"
    with Card = card_of(20) {
  var volume = Volume.format(block)
  volume.write("a", blocks_of(1, [20]), on_day(0))
  last = Card.sector_count() - 1
  Card.make_unwritable(last)
  expect Volume.format(2 * block) fails Problem.card_failed
  expect Volume.mount().read("a") == blocks_of(1, [20])
  expect Volume.format(block).files().is_empty()
  Card.damage(last * sector_size)
  expect Volume.format(2 * block).usage().block_size == 2 * block
}

test "a card mounts if the first copy of its label can't be read" with Card = card_of(20) {
  var volume = Volume.format(block)
  volume.write("a", blocks_of(1, [1]), on_day(0))
  Card.make_unreadable(small.first_label)
  expect Volume.mount().files() == volume.files()
}

test "one bad sector doesn't make a card look blank, even if its format was cut short"
    with Card = card_of(20) {
  Card.cut_power_after(15)  // This is between the first two copies of the label.
  expect Volume.format(block) fails Problem.card_failed
  Card.restart(0)
  var volume = Volume.mount()
  volume.write("a", blocks_of(1, [1]), on_day(0))
  Card.damage(small.first_label * sector_size)
  expect Volume.mount().files() == volume.files()
}
