// Cards with a sector outside the blocks that stays bad.

import thinfs { Problem, Tags, Usage, Volume }
import thinfs/card { Card }
import thinfs/simulated { SimulatedCard }
import ./camera
import ./helpers {
  at_day, block, blocks_of, card_of, layers_of, on_day, picture, station_block, station_card,
  take_pictures,
}
import ./places { Places, small, station }
import ./worn_card { Fault, WornCard, lasting_faults }

with Card = WornCard.new(station_card())

const some_sectors = [
  station.first_copy + 8,
  station.first_label,
  station.second_label,
  station.first_copy,
  station.second_copy,
  station.second_copy + 13,
]

test "the camera records around a sector of the catalog that refuses writes" {
  expected = with Card = station_card() { take_pictures("p", 100).files() }
  var volume = Volume.format(station_block)
  Card.wear(each(some_sectors), :refuses_writes)
  camera.record(edit volume, 100)
  camera.expect_pictures(volume, 100)
  expect volume.files() == expected and Volume.mount().files() == expected
  expect volume.usage()
    == Usage { block_size: station_block, total: 459, free: 15, sheddable: 344, bad: 0 }
}

// Returns how many sectors were written.
fn record_small_files(fault: Fault?) -> Int {
  with Card = WornCard.new(SimulatedCard.new(100_000_000)) {
    var volume = Volume.format(block)
    if fault is some(kind) { Card.wear(station.first_copy, kind) }
    layers = layers_of(1, [300, 600, 1000, 2100])
    for number in 0..10_000 {
      camera.store(edit volume, "{number}", layers, Tags { taken: Moment.epoch() + number * 30s })
    }

    volume = Volume.mount()
    for number in 0..10_000 { expect volume.read("{number}") == layers }
    Card.sectors_written()
  }
}

test "a sector that always reads wrong doesn't make each write save the whole catalog" {
  set_time_limit(120s)
  expect record_small_files(:reads_wrong) <= 2 * record_small_files(none)
}

fn record_with_mounts(fault: Fault?) -> Int {
  with Card = WornCard.new(station_card()) {
    _ = Volume.format(station_block)
    if fault is some(kind) { Card.wear(station.first_copy, kind) }
    for day in 0..100 {
      var volume = Volume.mount()
      camera.store(edit volume, "p{day}", picture(day), on_day(day))
    }

    camera.expect_pictures(Volume.mount(), 100)
    Card.sectors_written()
  }
}

test "nor does it if the card is mounted for each picture" {
  expect record_with_mounts(each(Fault.reads_wrong, :never_reads)) <= 2 * record_with_mounts(none)
}

test "the camera carries on if its first 4 kB stay bad, and gets its second copy back" {
  var volume = Volume.format(station_block)
  fault = each(lasting_faults)
  for sector in 0..8 { Card.wear(sector, fault) }
  camera.record(edit volume, 70)
  Card.wear(station.second_copy, :garbled)
  camera.expect_pictures(Volume.mount(), 70)
}

// Gives each block a file with the longest name, and returns how many were stored.
fn fill_catalog(edit volume: Volume) -> Size {
  total = volume.usage().total
  for number in 0..total {
    _ = volume.write(
      number.zero_pad(64),
      blocks_of(number, [1]),
      on_day(-1 << 40),
    ) catch :card_failed {
      return number
    }
  }

  total
}

test "a card of 35 blocks holds its largest catalog beside any bad sector"
    with Card = WornCard.new(card_of(35)) {
  var volume = Volume.format(block)
  places = Places.of(35, block)
  Card.wear(each(places.first_copy..places.end_of_copies), each(lasting_faults))
  for number in 0..4 {
    volume.record_storm(number.zero_pad(64), at_day(-1 << 40), at_day(1 << 40), 1)
  }

  expect fill_catalog(edit volume) == 35 and Volume.mount().files().size == 35
}

test "a catalog that's too large to do without a bad sector fails the change, and loses no file"
    with Card = WornCard.new(card_of(7)) {
  var volume = Volume.format(block)
  places = Places.of(7, block)
  Card.wear(each(places.first_copy..places.end_of_copies), each(lasting_faults))
  expect fill_catalog(edit volume) == 5
  volume = Volume.mount()
  for number in 0..5 {
    expect volume.read(number.zero_pad(64)) == blocks_of(number, [1])
  }

  // A change that leaves it small enough still works.
  volume.remove(0.zero_pad(64))
  expect Volume.mount().files() == volume.files() and volume.usage().bad == 0
}

test "a new snapshot behind a stuck head puts another volume out of date" {
  with Card = WornCard.new(card_of(20)) {
    // The last of these saves the whole catalog.
    var first = Volume.format(block)
    for day in 0..6 {
      first.write(day.zero_pad(64), blocks_of(day, [1]), on_day(day))
    }

    Card.wear(small.first_copy, :ignores_writes)

    // A read that fails makes the second volume save it again, starting with that copy.
    var second = Volume.mount()
    Card.wear(small.first_copy + 2, :unreadable)
    Card.cut_power_after(each(0..50))
    second.remove(0.zero_pad(64)) catch :card_failed {}
    Card.restart(0)
    files = with Card = SimulatedCard.of_image(copy Card.inner.bytes) { Volume.mount().files() }
    if files == first.files() {
      first.remove(1.zero_pad(64))
      expect Volume.mount().files() == first.files()
    } else {
      expect first.remove(1.zero_pad(64)) fails Problem.needs_mount
    }
  }
}

test "a card with a sector that refuses writes can be formatted again" {
  var volume = Volume.format(station_block)
  Card.wear(each(some_sectors), :refuses_writes)
  camera.record(edit volume, 100)
  _ = Volume.format(station_block)
  volume = Volume.mount()
  expect volume.files().is_empty() and volume.usage().free == 459
}

test "a sector that's stuck with a whole catalog doesn't bring its files through a format"
    with Card = WornCard.new(card_of(20)) {
  // The last of these saves a snapshot, which fits in one sector.
  var volume = Volume.format(block)
  for day in 0..6 { volume.write("{day}", blocks_of(day, [1]), on_day(day)) }
  Card.wear(small.first_copy, :ignores_writes)
  volume = Volume.format(block)
  for day in 0..4 { volume.write("new {day}", blocks_of(day, [1]), on_day(day)) }
  Card.cut_power_after(each(0..16))
  _ = volume.write("new 4", blocks_of(4, [1]), on_day(4)) catch :card_failed {}
  Card.restart(0)
  expect Volume.mount().files()[0].name == "new 0"
}

test "even the smallest card can be formatted around a bad sector" {
  with Card = WornCard.new(card_of(each(1, 3, 4))) {
    var volume = Volume.format(block)
    volume.write("a", blocks_of(1, [1]), on_day(0))
    Card.wear(each(0..4), each(lasting_faults))
    expect Volume.format(block).files().is_empty() and Volume.mount().files().is_empty()
  }
}

test "a format fails on a card that takes no writes" {
  if each(false, true) { _ = take_pictures("p", each(0, 1)) }
  Card.refuses_every_write = true
  expect Volume.format(station_block) fails Problem.card_failed
}

// An earlier version didn't read back what it wrote, so it may have left a head that it meant to
// replace, even in a format.
test "a card that an earlier version left with a stuck head is repaired by one mount" {
  stuck = with Card = card_of(20) {
    var volume = Volume.format(block)
    for day in 0..each(0, 6) {
      volume.write(day.zero_pad(64), blocks_of(day, [1]), on_day(day))
    }

    copy Card.bytes[2 * block..3 * block]
  }

  with Card = WornCard.new(card_of(20)) {
    var volume = Volume.format(block)
    for day in 0..each(3, 12) { volume.write("{day}", blocks_of(day, [1]), on_day(day)) }
    expect Card.write(2, stuck) is :done
    Card.wear(small.first_copy, :ignores_writes)
    expect Volume.mount().files() == volume.files()

    written = Card.sectors_written()
    _ = Volume.mount()
    expect Card.sectors_written() == written
    Card.wear(small.second_copy, :garbled)
    expect Volume.mount().files() == volume.files()
  }
}

test "a copy skips up to 16 sectors, and with more the card can still be read" {
  var volume = take_pictures("p", 3)
  start = each(station.first_copy, station.second_copy)
  (count, fault) = (each(16, 17), each(Fault.never_reads, :refuses_writes))
  for sector in start..start + count { Card.wear(sector, fault) }
  if count == 16 {
    volume.write("p3", picture(3), on_day(3))
  } else {
    expect volume.write("p3", picture(3), on_day(3)) fails Problem.card_failed
  }

  camera.expect_pictures(Volume.mount(), if count == 16 { 4 } else { 3 })
}
