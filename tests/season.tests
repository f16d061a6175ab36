// What a scientist would hate to find after a season, worded without looking at the policy.

import thinfs { FileInfo, Tags, Volume }
import thinfs/card { Card }
import ./helpers { at_day, block, card_of, on_day }

// This holds about a quarter of the season's pictures in full.
with Card = card_of(4000)

const per_day = 4

fn record_season(storm_day: Int? = none) -> List<FileInfo> {
  var volume = Volume.format(block)
  layers = [1, 2, 6, 16].map(count => List.filled(count * block, u8(1)))
  for number in 0..180 * per_day {
    taken = on_day(0).taken + number * (24h / per_day)
    storm: u8 = if number / per_day == storm_day { 10 } else { 0 }
    volume.write("{number}", layers, Tags { taken, storm })
  }

  volume.files()
}

fn is_whole(file: FileInfo) -> Bool { file.layer_sizes.size == 4 }

test "no fortnight is left without a fully detailed survey, and the last two days have no loss" {
  files = record_season()
  for day in 0..=166 {
    expect files[day * per_day..(day + 14) * per_day].any(is_whole)
  }

  expect files.last_items(2 * per_day).all(is_whole)
}

test "a great storm is still whole after four months of calm" {
  expect record_season(storm_day: 60).filter(file => file.tags.storm > 0).all(is_whole)
}

test "the pictures on either side of even a mild storm are whole when the season ends" {
  var volume = Volume.format(block)
  layers = [1, 2, 6, 16].map(count => List.filled(count * block, u8(1)))
  for number in 0..180 * per_day {
    if number == 61 * per_day { volume.record_storm("june", at_day(60), none, 0) }
    if number == 65 * per_day { volume.record_storm("june", at_day(60), at_day(64), 0) }
    volume.write("{number}", layers, Tags { taken: at_day(0) + number * (24h / per_day) })
  }

  files = volume.files()
  expect is_whole(files[60 * per_day - 1]) and is_whole(files[64 * per_day + 1])
}
