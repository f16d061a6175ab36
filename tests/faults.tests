import thinfs { Problem, Usage, Volume }
import thinfs/card { Card, sector_size }
import thinfs/simulated { SimulatedCard }
import ./helpers {
  at_day, block, blocks_of, card_of, on_day, picture, station_block, station_card, take_pictures,
}
import ./places { small }
import ./worn_card { WornCard }

with Card = card_of(20)

test "after the card fails in a change, every call needs a new mount" {
  var volume = Volume.format(block)
  volume.write("a", blocks_of(1, [1, 19]), on_day(0))
  Card.write.answer_next(each(:failed, :canceled, :malformed))
  expect volume.write("b", blocks_of(2, [1]), on_day(1)) fails Problem.card_failed
  expect volume.write("b", blocks_of(2, [1]), on_day(1)) fails Problem.needs_mount
  expect volume.write_what_fits("b", blocks_of(2, [1]), on_day(1)) fails Problem.needs_mount
  expect volume.add_layer("a", []) fails Problem.needs_mount
  expect volume.set_pinned("a", true) fails Problem.needs_mount
  expect volume.set_storm("a", 1) fails Problem.needs_mount
  expect volume.remove("a") fails Problem.needs_mount
  expect volume.record_storm("a", at_day(0), none, 1) fails Problem.needs_mount
  expect volume.forget_storm("a") fails Problem.needs_mount
  expect volume.storms() fails Problem.needs_mount
  expect volume.read("a") fails Problem.needs_mount
  expect volume.info("a") fails Problem.needs_mount
  expect volume.usage() fails Problem.needs_mount
  expect Volume.mount().read("a") == blocks_of(1, [1, 19])
}

test "a failed read can be tried again" {
  var volume = Volume.format(block)
  volume.write("a", blocks_of(1, [1]), on_day(0))
  Card.read.answer_next(:failed)
  expect volume.read("a") fails Problem.card_failed
  expect volume.read("a") == blocks_of(1, [1])
}

test "what a mount finds after a failed flush survives a later power cut" {
  var volume = Volume.format(block)
  volume.write("a", blocks_of(1, [1]), on_day(0))
  Card.flush.answer_next(:done)
  Card.flush.answer_next(:failed)
  expect volume.remove("a") fails Problem.card_failed
  expect Volume.mount().files().is_empty()
  Card.restart(u64(each(0..6)))
  expect Volume.mount().files().is_empty()
}

test "a format that's cut short leaves the old volume, no volume or an empty one" {
  var volume = Volume.format(block)
  for day in 0..9 { volume.write("{day}", blocks_of(day, [1, 1]), on_day(day)) }
  Card.cut_power_after(each(0..28))  // Formatting takes 28 writes and flushes.
  expect Volume.format(2 * block) fails Problem.card_failed
  Card.restart(u64(each(0..4)))
  found = Volume.mount() catch e {
    expect e is :not_formatted
    return
  }

  expect (found.files().size, found.usage().block_size) is (9, 512) | (0, 1024)

  // Whichever it is, it's as safe as any other volume.
  Card.damage(each(small.first_label, small.second_label) * sector_size)
  expect Volume.mount().files() == found.files()
}

// The sector that finished the latest change.
fn last_sector_written() -> Size {
  (Card.write.calls.last() else panic("something was written")).args.first_sector
}

test "a bad sector doesn't undo the newest write" {
  var volume = Volume.format(block)
  volume.write("a", blocks_of(1, [1, 2]), on_day(0))
  Card.damage(last_sector_written() * sector_size)
  expect Volume.mount().read("a") == blocks_of(1, [1, 2])
}

test "a bad sector doesn't unpin a file" {
  var volume = Volume.format(block)
  volume.write("a", blocks_of(1, [1, 19]), on_day(0))
  volume.set_pinned("a", true)
  Card.damage(last_sector_written() * sector_size)
  volume = Volume.mount()
  expect volume.write("b", blocks_of(2, [1]), on_day(1)) fails Problem.no_room(_)
}

test "a bad sector in an earlier change doesn't cost every file" {
  var volume = Volume.format(block)
  volume.write("a", blocks_of(1, [1]), on_day(0))
  sector = last_sector_written()
  volume.write("b", blocks_of(2, [1]), on_day(1))
  Card.damage(sector * sector_size)
  expect Volume.mount().files().map(file => file.name) == ["a", "b"]
}

test "a bad sector anywhere costs at most the layer that it's in, and that's reported" {
  var volume = Volume.format(block)
  for day in 0..9 { volume.write("{day}", blocks_of(day, [1, 1]), on_day(day)) }
  sector = each(0..Card.sector_count())
  held = copy Card.bytes[sector * sector_size..][..sector_size]
  Card.damage(sector * sector_size + 40)
  found = Volume.mount()
  expect found.files() == volume.files()
  for day in 0..9 {
    for number, layer in blocks_of(day, [1, 1]) {
      if layer == held {
        expect found.read_layer("{day}", number) fails Problem.damaged_layer
      } else {
        expect found.read_layer("{day}", number) == layer
      }
    }
  }
}

test "blocks aren't reused while one copy of the catalog still gives them to a file"
    with Card = WornCard.new(card_of(20)) {
  var volume = Volume.format(block)
  volume.write("a", blocks_of(1, [20]), on_day(0))
  Card.cut_power_after(3)  // The removal reaches only the first copy.
  expect volume.remove("a") fails Problem.card_failed
  Card.restart(0)
  volume = Card.mount_without_repair()
  expect volume.files().is_empty()

  // The power fails once the blocks have been written, and then the first copy goes bad.
  layers = blocks_of(2, [20])
  Card.cut_power_after(each(0..20))
  _ = volume.write("b", layers, on_day(1)) catch _ {}
  if Card.write.calls.any(call => call.args.bytes == layers[0]) {
    Card.restart(0)
    Card.wear(small.first_copy, :garbled)
    expect Volume.mount().info("a") is none
  }
}

test "a card with one copy of its catalog mounts without a write, and then gains the other"
    with Card = WornCard.new(card_of(20)) {
  var volume = Volume.format(block)
  volume.write("a", blocks_of(1, [1]), on_day(0))
  (lost, kept) = each((small.first_copy, small.second_copy), (small.second_copy, small.first_copy))
  Card.wear(lost, :zeroed)
  written = Card.sectors_written()
  volume = Card.mount_without_repair()
  expect Card.sectors_written() == written
  volume.set_storm("a", 1)
  Card.wear(kept, :garbled)
  expect Volume.mount().files() == volume.files()
}

test "a mount replaces a lost copy, and the next has nothing to write" {
  var volume = Volume.format(block)
  volume.write("a", blocks_of(1, [1]), on_day(0))
  (one, other) = each((small.first_copy, small.second_copy), (small.second_copy, small.first_copy))
  for lost in [one, other, one] {
    Card.damage(lost * sector_size)
    expect Volume.mount().files() == volume.files()
    writes = Card.writes
    _ = Volume.mount()
    expect Card.writes == writes
  }
}

test "a card mounts if the first copy of its label can't be read" {
  var volume = Volume.format(block)
  volume.write("a", blocks_of(1, [1]), on_day(0))
  Card.make_unreadable(small.first_label)
  expect Volume.mount().files() == volume.files()
}

test "one bad sector doesn't make a card look blank, even if its format was cut short" {
  Card.cut_power_after(15)  // This is between the first two copies of the label.
  expect Volume.format(block) fails Problem.card_failed
  Card.restart(0)
  var volume = Volume.mount()
  volume.write("a", blocks_of(1, [1]), on_day(0))
  Card.damage(small.first_label * sector_size)
  expect Volume.mount().files() == volume.files()
}

test "an image of a card mounts as the card does" {
  var volume = Volume.format(block)
  volume.write("a", blocks_of(1, [1, 2]), on_day(0))
  image = copy Card.bytes
  with Card = SimulatedCard.of_image(image) {
    expect Volume.mount().read("a") == blocks_of(1, [1, 2])
  }
}

test "an image that has lost some of its blocks doesn't mount" with Card = station_card() {
  _ = take_pictures("p", 10)
  with Card = SimulatedCard.of_image(copy Card.bytes[..Card.bytes.size - 8192]) {
    expect Volume.mount() fails Problem.damaged_catalog
  }
}

test "an image on a larger card mounts, with the blocks that it had" with Card = station_card() {
  _ = take_pictures("p", 10)
  with Card = SimulatedCard.of_image(Card.bytes + List.filled(1_000_000, u8(0))) {
    var volume = Volume.mount()
    expect volume.usage()
      == Usage { block_size: station_block, total: 459, free: 249, sheddable: 200 }
    expect volume.read("p9") == picture(9)
    volume.write("p10", picture(10), on_day(10))
    expect Volume.mount().read("p10") == picture(10)
  }
}
