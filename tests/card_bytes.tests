// The very bytes that the calls leave on a card, which cards in the field rely on.

import crc { crc32c }
import thinfs { Volume }
import thinfs/card { Card }
import ./helpers { at_day, on_day, station_block, station_card }
import ./places { station }

fn patterned_picture(day: Size) -> List<List<u8>> {
  List.filled_by(3, number => {
    List.filled_by([4_000, 16_000, 64_000][number], i => u8((day + 7 * number + i) % 251))
  })
}

test "every kind of change, beside a bad sector, leaves just the bytes that it always has"
    with Card = station_card() {
  var volume = Volume.format(station_block)
  Card.make_unwritable(station.first_copy + 8)
  volume.record_storm("s", at_day(5), at_day(6), 5)
  for day in 0..100 { volume.write("p{day}", patterned_picture(day), on_day(day)) }
  volume.set_pinned("p99", true)
  volume.set_storm("p98", 7)
  volume.remove("p97")
  volume.write("p100", patterned_picture(100)[..1], on_day(100))
  volume.add_layer("p100", patterned_picture(100)[1])
  volume.forget_storm("s")
  expect volume.usage().free == 11 and volume.usage().sheddable == 328
  expect Card.sectors_written == 17_605 and crc32c(0, Card.bytes) == 3_151_713_974
}
