// What a bad sector costs, above all in the catalog. The label's own tests are in label.tests, and
// blocks that refuse writes are in worn_blocks.tests.

import crc { crc64 }
import thinfs { Problem, Tags, Usage, Volume }
import thinfs/card { Card, sector_size }
import thinfs/simulated { SimulatedCard }
import ./camera
import ./helpers {
  at_day, block, blocks_of, card_of, layers_of, on_day, picture, station_block, station_card,
  take_pictures,
}
import ./places { Places, first_page, small, station }
import ./power_cuts { cut_at_each_step, cut_change_at_each_step }
import ./worn_card { Fault, WornCard, distinct_faults, lasting_faults }

with Card = WornCard.new(station_card())

// ## A sector that goes bad once it has been written

// The sector that finished the latest change.
fn last_sector_written() -> Size {
  (Card.write.calls.last() else panic("something was written")).args.first_sector
}

test "a bad sector doesn't undo the newest write" with Card = card_of(20) {
  var volume = Volume.format(block)
  volume.write("a", blocks_of(1, [1, 2]), on_day(0))
  Card.damage(last_sector_written() * sector_size)
  expect Volume.mount().read("a") == blocks_of(1, [1, 2])
}

test "a bad sector doesn't unpin a file" with Card = card_of(20) {
  var volume = Volume.format(block)
  volume.write("a", blocks_of(1, [1, 19]), on_day(0))
  volume.set_pinned("a", true)
  Card.damage(last_sector_written() * sector_size)
  volume = Volume.mount()
  expect volume.write("b", blocks_of(2, [1]), on_day(1)) fails Problem.no_room(_)
}

test "a bad sector in an earlier change doesn't cost every file" with Card = card_of(20) {
  var volume = Volume.format(block)
  volume.write("a", blocks_of(1, [1]), on_day(0))
  sector = last_sector_written()
  volume.write("b", blocks_of(2, [1]), on_day(1))
  Card.damage(sector * sector_size)
  expect Volume.mount().files().map(file => file.name) == ["a", "b"]
}

test "a bad sector anywhere costs at most the layer that it's in, and that's reported"
    with Card = card_of(20) {
  var volume = Volume.format(block)
  for day in 0..9 { volume.write("{day}", blocks_of(day, [1, 1]), on_day(day)) }
  sector = each(0..Card.sector_count())
  held = copy Card.bytes[sector * sector_size..][..sector_size]
  Card.damage(sector * sector_size + 40)
  found = Volume.mount()
  expect found.files() == volume.files()
  for day in 0..9 {
    for number, layer in blocks_of(day, [1, 1]) {
      if layer == held {
        expect found.read_layer("{day}", number) fails Problem.damaged_layer
      } else {
        expect found.read_layer("{day}", number) == layer
      }
    }
  }
}

// ## Repairing a copy of the catalog

test "a mount replaces a lost copy, and the next has nothing to write" with Card = card_of(20) {
  var volume = Volume.format(block)
  volume.write("a", blocks_of(1, [1]), on_day(0))
  (one, other) = each((small.first_copy, small.second_copy), (small.second_copy, small.first_copy))
  for lost in [one, other, one] {
    Card.damage(lost * sector_size)
    expect Volume.mount().files() == volume.files()
    writes = Card.writes
    _ = Volume.mount()
    expect Card.writes == writes
  }
}

test "a card with one copy of its catalog mounts without a write, and then gains the other"
    with Card = WornCard.new(card_of(20)) {
  var volume = Volume.format(block)
  volume.write("a", blocks_of(1, [1]), on_day(0))
  (lost, kept) = each((small.first_copy, small.second_copy), (small.second_copy, small.first_copy))
  Card.wear(lost, :zeroed)
  written = Card.sectors_written()
  volume = Card.mount_without_repair()
  expect Card.sectors_written() == written
  volume.set_storm("a", 1)
  Card.wear(kept, :garbled)
  expect Volume.mount().files() == volume.files()
}

test "a card that another mount has repaired still carries on" {
  var first = take_pictures("p", 10)
  Card.wear(
    each(
      station.first_copy + 2,
      station.first_copy,
      station.first_copy + 10,
      station.second_copy + 2,
    ),
    each(distinct_faults),
  )
  camera.expect_pictures(Volume.mount(), 10)
  first.write("p10", picture(10), on_day(10))
  camera.expect_pictures(Volume.mount(), 11)
}

// ## A sector that stays bad

const some_sectors = [
  station.first_copy + 8,
  station.first_label,
  station.second_label,
  station.first_copy,
  station.second_copy,
  station.second_copy + 13,
]

test "the camera records around a sector of the catalog that refuses writes" {
  expected = with Card = station_card() { take_pictures("p", 100).files() }
  var volume = Volume.format(station_block)
  Card.wear(each(some_sectors), :refuses_writes)
  camera.record(edit volume, 100)
  camera.expect_pictures(volume, 100)
  expect volume.files() == expected and Volume.mount().files() == expected
  expect volume.usage()
    == Usage { block_size: station_block, total: 459, free: 15, sheddable: 344, bad: 0 }
}

// Returns how many sectors were written.
fn record_small_files(fault: Fault?) -> Int {
  with Card = WornCard.new(SimulatedCard.new(100_000_000)) {
    var volume = Volume.format(block)
    if fault is some(kind) { Card.wear(station.first_copy, kind) }
    layers = layers_of(1, [300, 600, 1000, 2100])
    for number in 0..10_000 {
      camera.store(edit volume, "{number}", layers, Tags { taken: Moment.epoch() + number * 30s })
    }

    volume = Volume.mount()
    for number in 0..10_000 { expect volume.read("{number}") == layers }
    Card.sectors_written()
  }
}

test "a sector that always reads wrong doesn't make each write save the whole catalog" {
  set_time_limit(120s)
  expect record_small_files(:reads_wrong) <= 2 * record_small_files(none)
}

fn record_with_mounts(fault: Fault?) -> Int {
  with Card = WornCard.new(station_card()) {
    _ = Volume.format(station_block)
    if fault is some(kind) { Card.wear(station.first_copy, kind) }
    for day in 0..100 {
      var volume = Volume.mount()
      camera.store(edit volume, "p{day}", picture(day), on_day(day))
    }

    camera.expect_pictures(Volume.mount(), 100)
    Card.sectors_written()
  }
}

test "a sector that stays bad doesn't make each mount save the whole catalog" {
  expect record_with_mounts(each(Fault.reads_wrong, :never_reads)) <= 2 * record_with_mounts(none)
}

test "the camera carries on if its first 4 kB stay bad, and gets its second copy back" {
  var volume = Volume.format(station_block)
  Card.lose_first_page(each(lasting_faults))
  camera.record(edit volume, 70)
  Card.wear(station.second_copy, :garbled)
  camera.expect_pictures(Volume.mount(), 70)
}

// Gives each block a file with the longest name, and returns how many were stored.
fn fill_catalog(edit volume: Volume) -> Size {
  total = volume.usage().total
  for number in 0..total {
    _ = volume.write(
      number.zero_pad(64),
      blocks_of(number, [1]),
      on_day(-1 << 40),
    ) catch :card_failed {
      return number
    }
  }

  total
}

test "a card of 35 blocks holds its largest catalog beside any bad sector"
    with Card = WornCard.new(card_of(35)) {
  var volume = Volume.format(block)
  places = Places.of(35, block)
  Card.wear(each(places.first_copy..places.end_of_copies), each(lasting_faults))
  for number in 0..4 {
    volume.record_storm(number.zero_pad(64), at_day(-1 << 40), at_day(1 << 40), 1)
  }

  expect fill_catalog(edit volume) == 35 and Volume.mount().files().size == 35
}

test "a catalog that's too large to do without a bad sector fails the change, and loses no file"
    with Card = WornCard.new(card_of(7)) {
  var volume = Volume.format(block)
  places = Places.of(7, block)
  Card.wear(each(places.first_copy..places.end_of_copies), each(lasting_faults))
  expect fill_catalog(edit volume) == 5
  volume = Volume.mount()
  for number in 0..5 {
    expect volume.read(number.zero_pad(64)) == blocks_of(number, [1])
  }

  // A change that leaves it small enough still works.
  volume.remove(0.zero_pad(64))
  expect Volume.mount().files() == volume.files() and volume.usage().bad == 0
}

test "a new snapshot behind a stuck head puts another volume out of date" {
  with Card = WornCard.new(card_of(20)) {
    // The last of these saves the whole catalog.
    var first = Volume.format(block)
    for day in 0..6 {
      first.write(day.zero_pad(64), blocks_of(day, [1]), on_day(day))
    }

    Card.wear(small.first_copy, :ignores_writes)

    // A read that fails makes the second volume save it again, starting with that copy.
    var second = Volume.mount()
    Card.wear(small.first_copy + 2, :unreadable)
    Card.cut_power_after(each(0..50))
    second.remove(0.zero_pad(64)) catch :card_failed {}
    Card.restart(0)
    files = with Card = SimulatedCard.of_image(copy Card.inner.bytes) { Volume.mount().files() }
    if files == first.files() {
      first.remove(1.zero_pad(64))
      expect Volume.mount().files() == first.files()
    } else {
      expect first.remove(1.zero_pad(64)) fails Problem.needs_mount
    }
  }
}

test "a copy skips up to 16 sectors, and with more the card can still be read" {
  var volume = take_pictures("p", 3)
  start = each(station.first_copy, station.second_copy)
  (count, fault) = (each(16, 17), each(Fault.never_reads, :refuses_writes))
  for sector in start..start + count { Card.wear(sector, fault) }
  if count == 16 {
    volume.write("p3", picture(3), on_day(3))
  } else {
    expect volume.write("p3", picture(3), on_day(3)) fails Problem.card_failed
  }

  camera.expect_pictures(Volume.mount(), if count == 16 { 4 } else { 3 })
}

// ## Formatting around a bad sector

test "a card with a sector that refuses writes can be formatted again" {
  var volume = Volume.format(station_block)
  Card.wear(each(some_sectors), :refuses_writes)
  camera.record(edit volume, 100)
  _ = Volume.format(station_block)
  volume = Volume.mount()
  expect volume.files().is_empty() and volume.usage().free == 459
}

test "a sector that's stuck with a whole catalog doesn't bring its files through a format"
    with Card = WornCard.new(card_of(20)) {
  // The last of these saves a snapshot, which fits in one sector.
  var volume = Volume.format(block)
  for day in 0..6 { volume.write("{day}", blocks_of(day, [1]), on_day(day)) }
  Card.wear(small.first_copy, :ignores_writes)
  volume = Volume.format(block)
  for day in 0..4 { volume.write("new {day}", blocks_of(day, [1]), on_day(day)) }
  Card.cut_power_after(each(0..16))
  _ = volume.write("new 4", blocks_of(4, [1]), on_day(4)) catch :card_failed {}
  Card.restart(0)
  expect Volume.mount().files()[0].name == "new 0"
}

test "even the smallest card can be formatted around a bad sector" {
  with Card = WornCard.new(card_of(each(1, 3, 4))) {
    var volume = Volume.format(block)
    volume.write("a", blocks_of(1, [1]), on_day(0))
    Card.wear(each(0..Places.of(1, block).end_of_copies), each(lasting_faults))
    expect Volume.format(block).files().is_empty() and Volume.mount().files().is_empty()
  }
}

// ## A bad sector and a power cut together

test "blocks aren't reused while one copy of the catalog still gives them to a file"
    with Card = WornCard.new(card_of(20)) {
  var volume = Volume.format(block)
  volume.write("a", blocks_of(1, [20]), on_day(0))
  Card.cut_power_after(3)  // The removal reaches only the first copy.
  expect volume.remove("a") fails Problem.card_failed
  Card.restart(0)
  volume = Card.mount_without_repair()
  expect volume.files().is_empty()

  // The power fails once the blocks have been written, and then the first copy goes bad.
  layers = blocks_of(2, [20])
  Card.cut_power_after(each(0..20))
  _ = volume.write("b", layers, on_day(1)) catch _ {}
  if Card.write.calls.any(call => call.args.bytes == layers[0]) {
    Card.restart(0)
    Card.wear(small.first_copy, :garbled)
    expect Volume.mount().info("a") is none
  }
}

// Expects that no cut in writing this day's picture costs an earlier one, or leaves half of it.
fn expect_cuts_to_cost_nothing(card: WornCard, day: Size, garbled: Size? = none) {
  cut_change_at_each_step(card, :write(day), garbled, check: (twin, has_returned) => {
    with Card = edit twin {
      volume = Volume.mount()
      camera.expect_pictures(volume, day)
      if has_returned or volume.files().size > day { expect volume.read("p{day}") == picture(day) }
    }
  })
}

test "a garbled sector and a power cut cost no picture, even on an unverified card" {
  set_time_limit(120s)
  _ = take_pictures("p", 67)

  // An unverified card ("Old cards" in README.md) has just these bytes after the same calls.
  expect crc64(0, Card.inner.bytes) == 10_923_027_814_322_172_324
  sector = each(
    station.second_copy + 13,
    station.first_label,
    station.first_copy,
    station.first_copy + 2,
    station.second_copy - 1,
    station.second_copy,
    station.second_copy + 1,
    station.end_of_copies - 1,
    station.last_label,
  )
  expect_cuts_to_cost_nothing(Card.twin(), 67, garbled: sector)
}

test "a sector that ignores writes and a power cut cost no picture" {
  var volume = Volume.format(station_block)
  Card.wear(station.first_copy, :ignores_writes)
  count = each(67, 100)
  camera.record(edit volume, count)
  expect_cuts_to_cost_nothing(Card.twin(), count)
}

test "a sector that never reads, and a power cut in a mount or after it, cost no picture" {
  _ = take_pictures("p", 10)
  Card.wear(station.first_copy + 98, :never_reads)
  expect_cuts_to_cost_nothing(Card.twin(), 10)
  cut_at_each_step(Card.twin(), (twin, steps) => {
    var has_returned = true
    twin.cut_power_after(steps)
    _ = twin.mount() catch :card_failed { has_returned = false }
    twin.restart(u64(steps))
    with Card = edit twin {
      volume = Volume.mount()
      for day in 0..10 { expect volume.read("p{day}") == picture(day) }
    }

    has_returned
  })
}

const catalog_sectors = [
  station.first_label,
  station.first_copy,
  station.first_copy + 1,
  station.first_copy + 2,
  station.first_copy + 3,
  station.first_copy + 98,
  station.second_copy,
  station.second_copy + 1,
  station.second_copy + 2,
  station.second_copy + 3,
  station.end_of_copies - 1,
  station.last_label,
]

test "a layer that a mount has shown, or not shown, stays so when a sector goes bad" {
  var volume = Volume.format(station_block)
  volume.write("p0", picture(0)[..1], on_day(0))
  Card.cut_power_after(each(0..9))  // Adding the layer takes nine writes and flushes.
  expect volume.add_layer("p0", picture(0)[1]) fails Problem.card_failed
  Card.restart(0)
  shown = Volume.mount().files()
  Card.wear(each(catalog_sectors), each(Fault.garbled, :unreadable))
  volume = Volume.mount()
  expect volume.files() == shown
  for layer in picture(0)[shown[0].layers_given..] { volume.add_layer("p0", layer) }
  expect volume.read("p0") == picture(0)
}

// Returns a card whose power was cut in writing p1, at each step in turn.
fn cut_in_second_picture() -> WornCard {
  with Card = WornCard.new(station_card()) {
    var volume = take_pictures("p", 1)
    Card.cut_power_after(each(0..12))
    expect volume.write("p1", picture(1), on_day(1)) fails Problem.card_failed
    Card.restart(0)
    Card.twin()
  }
}

test "a picture that a mount has shown, or not shown, stays so even if the first 4 kB go bad"
    with Card = cut_in_second_picture() {
  shown = Volume.mount().files()
  lost = each<List<Size>>(
    [station.first_copy],
    [station.first_copy + 1],
    [station.first_copy + 2],
    [station.second_copy + 2],
    first_page,
  )
  for sector in lost { Card.wear(sector, :garbled) }

  expect Volume.mount().files() == shown
}

test "a card that refuses every write still mounts" with Card = cut_in_second_picture() {
  Card.refuses_every_write = true
  expect Volume.mount().read("p0") == picture(0)
}
