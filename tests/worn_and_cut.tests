// Cards that have both a bad sector outside the blocks and a power cut.

import crc { crc64 }
import thinfs { Problem, Volume }
import thinfs/card { Card, sector_size }
import ./camera
import ./helpers { on_day, picture, station_block, station_card, take_pictures }
import ./places { station }
import ./power_cuts { cut_at_each_step, cut_change_at_each_step }
import ./worn_card { Fault, WornCard, distinct_faults }

with Card = WornCard.new(station_card())

// Expects that no cut in writing this day's picture costs an earlier one, or leaves half of it.
fn expect_cuts_to_cost_nothing(card: WornCard, day: Size, garbled: Size? = none) {
  cut_change_at_each_step(card, :write(day), garbled, check: (twin, has_returned) => {
    with Card = edit twin {
      volume = Volume.mount()
      camera.expect_pictures(volume, day)
      if has_returned or volume.files().size > day { expect volume.read("p{day}") == picture(day) }
    }
  })
}

test "a garbled sector and a power cut cost no picture, even if an earlier version wrote them" {
  set_time_limit(120s)
  _ = take_pictures("p", 67)

  // The last version that skipped no sectors left just these bytes after the same calls.
  expect crc64(0, Card.inner.bytes) == 10_923_027_814_322_172_324
  sector = each(
    station.second_copy + 13,
    station.first_label,
    station.first_copy,
    station.first_copy + 2,
    station.second_copy - 1,
    station.second_copy,
    station.second_copy + 1,
    station.end_of_copies - 1,
    station.last_label,
  )
  expect_cuts_to_cost_nothing(Card.twin(), 67, garbled: sector)
}

test "nor do a sector that ignores writes and a power cut" {
  var volume = Volume.format(station_block)
  Card.wear(station.first_copy, :ignores_writes)
  count = each(67, 100)
  camera.record(edit volume, count)
  expect_cuts_to_cost_nothing(Card.twin(), count)
}

test "nor do a sector that never reads, and a power cut in a mount or after it" {
  _ = take_pictures("p", 10)
  Card.wear(station.first_copy + 98, :never_reads)
  expect_cuts_to_cost_nothing(Card.twin(), 10)
  cut_at_each_step(Card.twin(), (twin, steps) => {
    var has_returned = true
    twin.cut_power_after(steps)
    _ = twin.mount() catch :card_failed { has_returned = false }
    twin.restart(u64(steps))
    with Card = edit twin {
      volume = Volume.mount()
      for day in 0..10 { expect volume.read("p{day}") == picture(day) }
    }

    has_returned
  })
}

const catalog_sectors = [
  station.first_label,
  station.first_copy,
  station.first_copy + 1,
  station.first_copy + 2,
  station.first_copy + 3,
  station.first_copy + 98,
  station.second_copy,
  station.second_copy + 1,
  station.second_copy + 2,
  station.second_copy + 3,
  station.end_of_copies - 1,
  station.last_label,
]

test "a layer that a mount has shown, or not shown, stays so when a sector goes bad" {
  var volume = Volume.format(station_block)
  volume.write("p0", picture(0)[..1], on_day(0))
  Card.cut_power_after(each(0..9))  // Adding the layer takes nine writes and flushes.
  expect volume.add_layer("p0", picture(0)[1]) fails Problem.card_failed
  Card.restart(0)
  shown = Volume.mount().files()
  Card.wear(each(catalog_sectors), each(Fault.garbled, :unreadable))
  volume = Volume.mount()
  expect volume.files() == shown
  for layer in picture(0)[shown[0].layers_given..] { volume.add_layer("p0", layer) }
  expect volume.read("p0") == picture(0)
}

// Returns a card whose power was cut in writing p1, at each step in turn.
fn cut_in_second_picture() -> WornCard {
  with Card = WornCard.new(station_card()) {
    var volume = take_pictures("p", 1)
    Card.cut_power_after(each(0..12))
    expect volume.write("p1", picture(1), on_day(1)) fails Problem.card_failed
    Card.restart(0)
    Card.twin()
  }
}

test "so does a picture, even if the first 4 kB go bad" with Card = cut_in_second_picture() {
  shown = Volume.mount().files()
  first_page = List.filled_by(4096 / sector_size, sector => Size(sector))
  lost = each<List<Size>>(
    [station.first_copy],
    [station.first_copy + 1],
    [station.first_copy + 2],
    [station.second_copy + 2],
    first_page,
  )
  for sector in lost { Card.wear(sector, :garbled) }

  expect Volume.mount().files() == shown
}

test "a card that refuses every write still mounts" with Card = cut_in_second_picture() {
  Card.refuses_every_write = true
  expect Volume.mount().read("p0") == picture(0)
}

test "a card that another mount has repaired still carries on" {
  var first = take_pictures("p", 10)
  Card.wear(
    each(
      station.first_copy + 2,
      station.first_copy,
      station.first_copy + 10,
      station.second_copy + 2,
    ),
    each(distinct_faults),
  )
  camera.expect_pictures(Volume.mount(), 10)
  first.write("p10", picture(10), on_day(10))
  camera.expect_pictures(Volume.mount(), 11)
}
