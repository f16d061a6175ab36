// The kinds of card that README.md lists under "Old cards".

import thinfs { Problem, Volume }
import thinfs/card { Card, sector_size }
import thinfs/simulated { SimulatedCard }
import ./helpers { block, blocks_of, card_of, old_card_a, old_card_b, old_card_c, on_day }
import ./places { small }
import ./worn_card { WornCard, losses }

test "a two-label card mounts with every file" {
  with Card = SimulatedCard.of_image(copy old_card_a) {
    volume = Volume.mount()
    expect volume.files().map(file => file.layer_sizes.size) == [2, 1, 2, 1, 2, 2, 2, 2]
    expect volume.info("7")?.tags.storm == 3
    for day in 0..8 {
      expect volume.read("{day}")[0] == List.filled(512, u8(day + 1))
    }
  }
}

test "a swap of two-label cards is noticed, before and after their first change" {
  var a = SimulatedCard.of_image(copy old_card_a), b = SimulatedCard.of_image(copy old_card_b)
  var volume = with Card = edit a { Volume.mount() }
  for storm in 0..each(0..8) {
    with Card = edit a { volume.set_storm("1", u8(storm)) }
    with Card = edit b {
      var other = Volume.mount()
      other.set_storm("1", u8(storm))
    }
  }

  with Card = edit b { expect volume.remove("7") fails Problem.needs_mount }
  with Card = edit a { volume.remove("7") }
}

test "a two-label card retires a block too" with Card = SimulatedCard.of_image(copy old_card_a) {
  var volume = Volume.mount()
  volume.remove("0")
  Card.make_unwritable(small.first_block)  // This was the first block of that file.
  expect volume.write("a", blocks_of(1, [3]), on_day(8)) fails Problem.card_failed
  volume = Volume.mount()
  volume.write("a", blocks_of(1, [3]), on_day(8))
  expect volume.usage().bad == 1 and volume.read("a") == blocks_of(1, [3])
}

test "a two-label card keeps a file that's in its last sector"
    with Card = SimulatedCard.of_image(copy old_card_a) {
  var volume = Volume.mount()
  for file in volume.files() { volume.remove(file.name) }
  volume.write("all", blocks_of(1, [20]), on_day(0))
  volume.set_storm("all", 1)
  expect Volume.mount().read("all") == blocks_of(1, [20])

  // So it does if a format is cut short and leaves the volume.
  Card.cut_power_after(each(0..4))
  expect Volume.format(block) fails Problem.card_failed
  Card.restart(u64(each(0..8)))
  found = Volume.mount() catch :not_formatted { return }
  expect found.read("all") == blocks_of(1, [20])
}

test "a mount protects a two-label card, if it has a sector to spare" {
  var card = WornCard.new(SimulatedCard.of_image(copy old_card_c))
  files = card.mount().files()
  card.lose_first_page(each(losses))
  expect files.size == 8 and card.mount().files() == files
}

// Nothing on such a card was read back, so it may have a head that should have been replaced, even
// by a format.
test "an unverified card with a stuck head is repaired by one mount" {
  stuck = with Card = card_of(20) {
    var volume = Volume.format(block)
    for day in 0..each(0, 6) {
      volume.write(day.zero_pad(64), blocks_of(day, [1]), on_day(day))
    }

    copy Card.bytes[small.first_copy * sector_size..][..sector_size]
  }

  with Card = WornCard.new(card_of(20)) {
    var volume = Volume.format(block)
    for day in 0..each(3, 12) { volume.write("{day}", blocks_of(day, [1]), on_day(day)) }
    expect Card.write(small.first_copy, stuck) is :done
    Card.wear(small.first_copy, :ignores_writes)
    expect Volume.mount().files() == volume.files()

    written = Card.sectors_written()
    _ = Volume.mount()
    expect Card.sectors_written() == written
    Card.wear(small.second_copy, :garbled)
    expect Volume.mount().files() == volume.files()
  }
}
