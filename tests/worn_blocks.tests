// Cards with sectors that refuse writes.

import thinfs { Problem, Shortfall, Volume }
import thinfs/card { Card }
import ./helpers { on_day, picture, station_block, station_card }

with Card = station_card()

// Takes 100 pictures. If the card fails, as it may once, it's mounted and the call is repeated.
fn record_season(edit volume: Volume) {
  var failures = 0
  for day in 0..100 {
    _ = volume.write_what_fits("{day}", picture(day), on_day(day)) catch :card_failed {
      failures += 1
      volume = Volume.mount()
      volume.write_what_fits("{day}", picture(day), on_day(day))
    }
  }

  expect failures <= 1
}

test "the camera records around a sector that can't be written" {
  var volume = Volume.format(station_block)
  Card.make_unwritable(1000)
  record_season(edit volume)
  if each(false, true) { volume = Volume.mount() }
  expect volume.files().size == 100
  for day in 0..100 {
    layers = volume.read("{day}")
    expect layers == picture(day)[..layers.size]
  }
}

test "a worn block costs just its own room" {
  var volume = Volume.format(station_block)
  Card.make_unwritable(1000)
  record_season(edit volume)
  for day in 0..100 { volume.remove("{day}") }
  total = volume.usage().total
  expect volume.usage().free == total - 1

  writes = Card.writes
  layer = List.filled(total * station_block, u8(1))
  short = Shortfall { needed: total, available: total - 1 }
  expect volume.write("all", [layer], on_day(100)) fails Problem.no_room(short)
  expect Card.writes == writes
  volume.write("all", [copy layer[station_block..]], on_day(100))
  expect Volume.mount().read("all") == [copy layer[station_block..]]
}
