// Recording, forgetting and listing storms, and what they keep.

import crc { crc64 }
import thinfs { Problem, Shortfall, StormInfo, Tags, Volume }
import thinfs/card { Card, sector_size }
import ./helpers {
  at_day, block, blocks, card_of, layers_of, on_day, picture, shed_in, station_block, station_card,
  take_pictures,
}
import ./places { station }

with Card = station_card()

test "storms are listed by start and then by their names' bytes, as they were last recorded" {
  var volume = take_pictures("p", 1)
  for name in ["é", "p0", "a", "Z", "", "gone", "early"] {
    volume.record_storm(name, at_day(2), at_day(2), 0)
  }

  volume.record_storm("early", at_day(2) - 1us, none, 255)
  volume.forget_storm("gone")
  volume.remove("p0")
  storms = volume.storms()
  expect storms.map(storm => storm.name) == ["early", "", "Z", "a", "p0", "é"]
  expect storms[0].start == at_day(2) - 1us and storms[0].end is none and storms[0].rating == 255
  expect Volume.mount().storms() == storms
}

test "a full card from before there were storms takes 57, and a refusal writes nothing" {
  var volume = Volume.format(station_block)
  for day in 0..459 {
    volume.write(day.zero_pad(64), layers_of(day, [station_block]), on_day(day))
  }

  // A card from before storms has just these bytes after the same calls.
  expect crc64(0, Card.bytes) == 17_493_542_922_265_500_707
  files = volume.files()
  volume = Volume.mount()
  expect volume.storms().is_empty() and volume.usage().total == 459 and volume.usage().free == 0
  for day in 0..57 {
    volume.record_storm(day.zero_pad(64), at_day(day), at_day(day + 1), 1)
  }

  writes = Card.writes
  extra = "x".repeat(64)
  expect volume.record_storm(extra, at_day(1), at_day(2), 1) fails Problem.too_many_storms
  expect volume.record_storm(extra, at_day(2), at_day(1), 1) fails Problem.ends_before_start
  expect volume.record_storm(extra + "x", at_day(2), at_day(1), 1) fails Problem.name_too_long
  expect volume.forget_storm(files[57].name) fails Problem.no_such_storm
  expect Card.writes == writes

  volume.record_storm(files[0].name, at_day(0), none, 7)
  storms = volume.storms()
  expect storms.size == 57 and storms[0].rating == 7
  volume = Volume.mount()
  expect volume.files() == files and volume.storms() == storms
  expect Volume.format(station_block).storms().is_empty() and Volume.mount().storms().is_empty()
}

test "a card holds a storm for each whole 8 blocks, up to 256" {
  (count, limit) = each((7, 0), (8, 1), (15, 1), (2047, 255), (2056, 256))
  with Card = card_of(count) {
    var volume = Volume.format(block)
    for number in 0..limit { volume.record_storm("{number}", at_day(0), none, 1) }
    expect volume.record_storm("extra", at_day(0), none, 1) fails Problem.too_many_storms
    if limit > 0 {
      volume.forget_storm("0")
      volume.record_storm("extra", at_day(0), none, 1)
    }

    expect Volume.mount().storms().size == limit
  }
}

test "a storm that's recorded through a second mount puts the first out of date" {
  var first = Volume.format(station_block), second = Volume.mount()
  second.record_storm("a", at_day(1), at_day(2), 1)
  writes = Card.writes
  expect first.write("p0", picture(0), on_day(0)) fails Problem.needs_mount
  expect first.record_storm("b", at_day(2), at_day(1), 1) fails Problem.needs_mount
  expect first.forget_storm("a") fails Problem.needs_mount
  expect Card.writes == writes and first.storms().is_empty()
}

// Each storm's "before" and "after", with a dash for one that's missing.
fn pairs_of(volume: Volume) -> List<Text> {
  volume.storms().map(storm => "{storm.before else "-"} {storm.after else "-"}")
}

test "a pair follows the storm's times and the files, to the microsecond" {
  var volume = take_pictures("p", 7)
  volume.record_storm("a", at_day(3), none, 1)
  expect pairs_of(volume) == ["p2 -"]
  volume.record_storm("a", at_day(3), at_day(4), 1)
  expect pairs_of(volume) == ["p2 p5"]
  volume.write("q2", picture(2), Tags { ..on_day(2), is_pinned: true })
  volume.write("q5", picture(5), on_day(5))
  expect pairs_of(volume) == ["q2 p5"]
  volume.remove("p5")
  expect pairs_of(volume) == ["q2 q5"]
  volume.record_storm("a", at_day(3) + 1us, at_day(4) - 1us, 1)
  expect pairs_of(volume) == ["p3 p4"]
}

fn week_with_two_storms() -> Volume {
  var volume = take_pictures("p", 7)
  volume.record_storm("a", at_day(1), at_day(1), 5)
  volume.record_storm("b", at_day(5), at_day(5), 2)
  volume
}

test "a power cut leaves a storm as it was, or wholly replaced" {
  var volume = week_with_two_storms()
  was = volume.storms()

  // With a copy of the catalog damaged, the change is saved in a snapshot.
  if each(false, true) { Card.damage(station.first_copy * sector_size) }
  steps = each(0..=20)
  Card.cut_power_after(steps)
  var has_returned = true
  volume.record_storm("b", at_day(0), at_day(3), 9) catch :card_failed { has_returned = false }
  expect has_returned or steps < 20

  Card.restart(u64(each(0..3)))
  volume = Volume.mount()
  for day in 0..7 { expect volume.read("p{day}") == picture(day) }
  replaced = StormInfo {
    name: "b",
    start: at_day(0),
    end: at_day(3),
    rating: 9,
    before: none,
    after: "p4",
  }

  expect volume.storms() == [replaced, was[0]] or (not has_returned and volume.storms() == was)
}

test "a storm that's recorded in advance still has its pair after 200 days" {
  var volume = Volume.format(station_block)
  volume.record_storm("june", at_day(30), at_day(33), 4)
  expect pairs_of(volume) == ["- -"]
  mounts_again = each(false, true)
  for day in 0..200 {
    volume.write("p{day}", picture(day), on_day(day))
    if mounts_again { volume = Volume.mount() }
  }

  expect pairs_of(volume) == ["p29 p34"]
  expect volume.files().filter(file => file.layer_sizes.size == 3).map(file => file.name).join(" ")
    == "p0 p29 p34 p53 p79 p99 p126 p147 p161 p175 p198 p199"
  expect volume.files().all(file => file.tags.storm == 0)
}

test "a storm that's recorded late gets the nearest surveys that are left" {
  var volume = take_pictures("p", 200)
  volume.record_storm("june", at_day(30), at_day(33), 4)
  expect pairs_of(volume) == ["p0 p48"]
}

// Writes a file with one layer of this many blocks, and returns what was shed for it.
fn log(edit volume: Volume, count: Size) -> Text {
  shed_in(volume.write("log{count}", [blocks(count)], on_day(7)))
}

test "a pair sheds last, and a survey that loses a layer hands over to the next nearest" {
  var volume = week_with_two_storms()
  expect pairs_of(volume) == ["p0 p2", "p4 p6"]
  expect volume.usage().free == 312 and volume.usage().sheddable == 140
  expect log(edit volume, 372) == "p3:2 p3:1 p5:2 p5:1 p1:2 p1:1"
  expect log(edit volume, 1) == "p4:2"
  expect pairs_of(volume) == ["p0 p2", "p2 p6"]
  expect log(edit volume, 16) == "p4:1"
}

test "a pair's layers are room for a write, and pairs move between one layer and the next" {
  var volume = week_with_two_storms()
  writes = Card.writes
  expect log(edit volume, 453) fails Problem.no_room(Shortfall { needed: 453, available: 452 })
  expect Card.writes == writes
  expect log(edit volume, 452)
    == "p3:2 p3:1 p5:2 p5:1 p1:2 p1:1 p4:2 p4:1 p2:2 p2:1 p0:2 p0:1 p6:2 p6:1"
  expect pairs_of(volume) == ["- -", "- -"]
}

test "a file's rating is the highest of its tag and the storms that it was taken in" {
  var volume = Volume.format(station_block)
  for day in 0..5 {
    tags = Tags { ..on_day(day), storm: if day == 3 { 4 } else { 0 }, is_survey: false }
    volume.write("p{day}", picture(day), tags)
  }

  volume.record_storm("a", at_day(0), at_day(1), 3)
  volume.record_storm("b", at_day(1), at_day(3), 2)
  expect pairs_of(volume) == ["- -", "- -"]
  if each(false, true) {
    volume.forget_storm("a")
    expect log(edit volume, 454) == "p0:2 p4:2 p0:1 p4:1 p1:2 p2:2 p1:1 p2:1 p3:2 p3:1"
  } else {
    expect log(edit volume, 454) == "p4:2 p4:1 p2:2 p2:1 p0:2 p1:2 p0:1 p1:1 p3:2 p3:1"
  }
}

test "a damaged picture can be in a storm's pair" {
  var volume = Volume.format(station_block)
  volume.record_storm("s", at_day(5), at_day(6), 5)
  for day in 0..100 {
    volume.write("p{day}", picture(day), on_day(day))
    if day == 4 { Card.damage(station.block(89) * sector_size) }  // This is in p4's finest layer.
  }

  volume = Volume.mount()
  expect pairs_of(volume) == ["p4 p7"]
  expect volume.info("p4")?.layer_sizes.size == 3 and volume.info("p3")?.layer_sizes.size == 1
  expect volume.read("p4") fails Problem.damaged_layer
  expect volume.read_layer("p4", 2) fails Problem.damaged_layer
  for number in 0..2 { expect volume.read_layer("p4", number) == picture(4)[number] }
}
