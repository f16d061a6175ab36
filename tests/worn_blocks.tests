// Cards with blocks that refuse writes, or that fail the next flush.

import thinfs { Problem, Shortfall, Usage, Volume }
import thinfs/card { Card }
import ./camera
import ./helpers {
  block, blocks, blocks_of, card_of, on_day, picture, station_block, station_card, take_pictures,
}
import ./places { small, station }
import ./power_cuts { cut_change_at_each_step }
import ./worn_card { WornCard }

with Card = station_card()

test "the camera records around a sector that can't be written" {
  var volume = Volume.format(station_block)
  Card.make_unwritable(station.block(96))
  expect camera.record(edit volume, 100, :write_what_fits) <= 1
  if each(false, true) { volume = Volume.mount() }
  expect volume.files().size == 100 and volume.usage().bad == 1
  camera.expect_pictures(volume, 100)
}

test "a worn block costs just its own room" {
  var volume = Volume.format(station_block)
  Card.make_unwritable(station.block(96))
  expect camera.record(edit volume, 100, :write_what_fits) <= 1
  for day in 0..100 { volume.remove("p{day}") }
  total = volume.usage().total
  expect volume.usage().free == total - 1

  writes = Card.writes
  layer = List.filled(total * station_block, u8(1))
  short = Shortfall { needed: total, available: total - 1 }
  expect volume.write("all", [layer], on_day(100)) fails Problem.no_room(short)
  expect Card.writes == writes
  volume.write("all", [copy layer[station_block..]], on_day(100))
  expect Volume.mount().read("all") == [copy layer[station_block..]]
}

test "a power cut retires nothing" with Card = WornCard.new(station_card()) {
  _ = take_pictures("p", 30)
  steps = cut_change_at_each_step(Card.twin(), :write(30), check: (twin, _) => {
    expect twin.mount().usage().bad == 0
  })

  expect steps > 15
}

test "a card that refuses every write for a while retires nothing" with Card = card_of(20) {
  var volume = Volume.format(block)
  for _ in 0..each(1..=3) { Card.write.answer_next(:failed) }
  expect volume.write("a", blocks_of(1, [20]), on_day(0)) fails Problem.card_failed
  volume = Volume.mount()
  expect volume.usage().bad == 0
  volume.write("a", blocks_of(1, [20]), on_day(0))
}

test "a sound block that fails once isn't retired with its worn neighbor" with Card = card_of(20) {
  var volume = Volume.format(block)
  Card.make_unwritable(small.block(19))              // This is the last block.
  for _ in 0..2 { Card.write.answer_next(:failed) }  // The whole layer, and then its first block.
  expect volume.write("a", blocks_of(1, [20]), on_day(0)) fails Problem.card_failed
  expect Volume.mount().usage().bad == 1
}

test "every block can be retired, and a format gives them back" with Card = card_of(20) {
  var volume = Volume.format(block)
  for sector in small.first_block..small.end_of_blocks { Card.make_unwritable(sector) }
  expect volume.write("a", blocks_of(1, [20]), on_day(0)) fails Problem.card_failed
  volume = Volume.mount()
  expect volume.usage() == Usage { block_size: block, total: 20, free: 0, sheddable: 0, bad: 20 }
  expect volume.write_what_fits("a", blocks_of(1, [1]), on_day(0)) fails Problem.no_room(_)
  expect Volume.format(block).usage().bad == 0
}

test "a worn block that only a flush reports is retired" with Card = WornCard.new(station_card()) {
  var volume = Volume.format(station_block)
  Card.wear(station.block(96), :fails_flush)
  expect camera.record(edit volume, 100) <= 1
  if each(false, true) { volume = Volume.mount() }
  camera.expect_pictures(volume, 100)
  expect volume.usage()
    == Usage { block_size: station_block, total: 459, free: 14, sheddable: 344, bad: 1 }
}

test "a flush that fails just once retires nothing" {
  var volume = Volume.format(station_block)
  for _ in 0..each(0..4) { Card.flush.answer_next(:done) }
  Card.flush.answer_next(:failed)
  expect volume.write("p0", picture(0), on_day(0)) fails Problem.card_failed
  expect Volume.mount().usage().bad == 0
}

test "a write in which every flush fails retires nothing" with Card = WornCard.new(station_card()) {
  count = each(0, 30)
  var volume = take_pictures("p", count)
  Card.fails_every_flush = true
  expect volume.write("new", picture(30), on_day(30)) fails Problem.card_failed
  Card.fails_every_flush = false
  volume = Volume.mount()
  expect volume.usage().bad == 0
  camera.expect_pictures(volume, count)
}

test "a run of worn blocks fails a write again and again, while the count of bad ones grows" {
  var volume = Volume.format(station_block)
  for sector in station.block(1)..station.block(65) { Card.make_unwritable(sector) }
  for tries in 1..=16 {
    expect volume.write("p0", picture(0), on_day(0)) fails Problem.card_failed
    volume = Volume.mount()
    expect volume.usage().bad == 4 * tries
  }

  for day in 0..100 { volume.write("p{day}", picture(day), on_day(day)) }
  expect volume.usage()
    == Usage { block_size: station_block, total: 459, free: 11, sheddable: 284, bad: 64 }
}

test "a layer that meets a worn block has already shed others, and may then not fit" {
  var volume = take_pictures("p", 3)
  volume.write("p3", picture(3)[..1], on_day(3))
  Card.make_unwritable(station.block(446))
  expect volume.add_layer("p3", blocks(455)) fails Problem.card_failed
  volume = Volume.mount()
  for day in 0..4 { expect volume.read("p{day}") == picture(day)[..1] }
  expect volume.info("p3")?.layers_given == 1 and volume.usage().bad == 1
  short = Shortfall { needed: 455, available: 454 }
  expect volume.add_layer("p3", blocks(455)) fails Problem.no_room(short)
}
