// Cards with a sector outside the blocks that stays bad.

import thinfs { Problem, Tags, Usage, Volume }
import thinfs/card { Card }
import thinfs/simulated { SimulatedCard }
import ./camera
import ./helpers { block, layers_of, on_day, picture, station_block, station_card, take_pictures }
import ./worn_card { Fault, WornCard }

with Card = WornCard.new(station_card())

test "the camera records around a sector of the catalog that refuses writes" {
  expected = with Card = station_card() { take_pictures("p", 100).files() }
  var volume = Volume.format(station_block)
  Card.wear(each(10, 0, 1, 2, 117, 130), :refuses_writes)
  camera.record(edit volume, 100)
  camera.expect_pictures(volume, 100)
  expect volume.files() == expected and Volume.mount().files() == expected
  expect volume.usage()
    == Usage { block_size: station_block, total: 459, free: 15, sheddable: 344, bad: 0 }
}

// Returns how many sectors were written.
fn record_small_files(fault: Fault?) -> Int {
  with Card = WornCard.new(SimulatedCard.new(100_000_000)) {
    var volume = Volume.format(block)
    if fault is some(kind) { Card.wear(2, kind) }
    layers = layers_of(1, [300, 600, 1000, 2100])
    for number in 0..10_000 {
      camera.store(edit volume, "{number}", layers, Tags { taken: Moment.epoch() + number * 30s })
    }

    volume = Volume.mount()
    for number in 0..10_000 { expect volume.read("{number}") == layers }
    Card.sectors_written()
  }
}

test "a sector that always reads wrong doesn't make each write save the whole catalog" {
  set_time_limit(120s)
  expect record_small_files(:reads_wrong) <= 2 * record_small_files(none)
}

fn record_with_mounts(fault: Fault?) -> Int {
  with Card = WornCard.new(station_card()) {
    _ = Volume.format(station_block)
    if fault is some(kind) { Card.wear(2, kind) }
    for day in 0..100 {
      var volume = Volume.mount()
      camera.store(edit volume, "p{day}", picture(day), on_day(day))
    }

    camera.expect_pictures(Volume.mount(), 100)
    Card.sectors_written()
  }
}

test "nor does it if the card is mounted for each picture" {
  expect record_with_mounts(each(Fault.reads_wrong, :never_reads)) <= 2 * record_with_mounts(none)
}
