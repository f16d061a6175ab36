// A volume whose card was swapped, formatted or changed through another mount.

import thinfs { Problem, Tags, Volume }
import thinfs/card { Card, sector_size }
import thinfs/simulated { SimulatedCard }
import ./helpers {
  at_day, block, blocks_of, card_of, old_card_a, on_day, picture, station_block, station_card,
  take_pictures,
}
import ./places { small, station }
import ./worn_card { WornCard }

with Card = station_card()

type Change = write | write_what_fits | add_layer | set_pinned | set_storm | remove | record_storm

// Adds a small file or a storm, or changes the file with this name.
fn make(change: Change, edit volume: Volume, name: Str) {
  match change {
    :write => _ = volume.write("new", blocks_of(1, [1, 1]), on_day(99))
    :write_what_fits => _ = volume.write_what_fits("new", blocks_of(1, [1, 1]), on_day(99))
    :add_layer => _ = volume.add_layer(name, "finer")
    :set_pinned => volume.set_pinned(name, true)
    :set_storm => volume.set_storm(name, 9)
    :remove => volume.remove(name)
    :record_storm => volume.record_storm(name, at_day(1), none, 9)
  }
}

test "each change is refused after a swap, and a mount then carries on with the new card" {
  var volume = with Card = station_card() { take_pictures("a", 5) }
  _ = take_pictures("b", 10)
  before = copy Card.bytes
  expect make(each(Change.all), edit volume, each("a0", "b0")) fails Problem.needs_mount
  expect Card.bytes == before

  volume = Volume.mount()
  volume.write("b10", picture(10), on_day(10))
  for day in 0..=10 { expect volume.read("b{day}") == picture(day) }
}

test "a swap is noticed if only the bytes of the first picture differ" {
  var volume = with Card = station_card() { take_pictures("a", 5) }
  var other = Volume.format(station_block)
  for day in 0..5 {
    other.write("a{day}", picture(if day == 0 { 99 } else { day }), on_day(day))
  }

  expect other.files() == volume.files()
  expect volume.write("a5", picture(5), on_day(5)) fails Problem.needs_mount
}

test "a write through a second mount puts the first out of date" {
  var first = take_pictures("a", 5), second = Volume.mount()
  second.write("x", picture(5), on_day(5))
  expect first.write("y", picture(6), on_day(6)) fails Problem.needs_mount
  found = Volume.mount()
  expect found.read("x") == picture(5) and found.info("y") is none
}

test "a second mount that only reads doesn't put the first out of date" {
  var first = take_pictures("a", 5)
  expect Volume.mount().read("a0") == picture(0)
  first.write("y", picture(6), on_day(6))
  expect Volume.mount().read("y") == picture(6)
}

test "a full station doesn't say no_room to an empty card, or to a blank one" {
  var volume = Volume.format(station_block)
  for day in 0..21 {
    volume.write("{day}", picture(day), Tags { ..on_day(day), is_pinned: true })
  }

  expect volume.write("21", picture(21), on_day(21)) fails Problem.no_room(_)
  with Card = station_card() {
    if each(false, true) { _ = Volume.format(station_block) }
    before = copy Card.bytes
    expect volume.write("21", picture(21), on_day(21)) fails Problem.needs_mount
    expect Card.bytes == before
  }
}

test "a card that's put back carries on, even after a refusal while it was out" {
  var volume = take_pictures("a", 5)
  with Card = SimulatedCard.new(each(0, 512, 2_000_000)) {
    expect volume.remove("a0") fails Problem.needs_mount
  }

  make(each(Change.all), edit volume, "a0")
  expect Volume.mount().files() == volume.files()
}

test "a card that can't be read fails the change, and isn't written to" {
  var volume = take_pictures("a", 5)
  writes = Card.writes
  heads: List<Size> = [station.first_copy, station.second_copy, station.last_label]
  for sector in each(station.labels(), heads) { Card.make_unreadable(sector) }
  expect make(each(Change.all), edit volume, "a0") fails Problem.card_failed
  expect Card.writes == writes
  expect volume.files() fails Problem.needs_mount
}

test "a copy of the catalog that the check finds damaged is replaced" with Card = card_of(20) {
  var volume = Volume.format(block)
  volume.write("a", blocks_of(1, [1]), on_day(0))
  (lost, kept) = each((small.first_copy, small.second_copy), (small.second_copy, small.first_copy))
  if each(false, true) { Card.damage(lost * sector_size) } else { Card.make_unreadable(lost) }
  make(each(Change.all), edit volume, "a")
  Card.damage(kept * sector_size)
  expect Volume.mount().files() == volume.files()
}

test "in steady use, a change or a refusal reads just a few sectors" {
  is_old = each(false, true)
  with Card =
      WornCard.new(if is_old { SimulatedCard.of_image(copy old_card_a) } else { card_of(300) }) {
    if not is_old { _ = Volume.format(block) }
    if each<Size?>(none, small.first_label, small.first_copy) is some(sector) {
      Card.wear(sector, :never_reads)
    }

    var volume = Volume.mount()
    volume.write("first", blocks_of(0, [1]), on_day(0))
    var whole_saves = 0
    for day in 0..400 {
      (read_before, written_before) = (Card.sectors_read, Card.sectors_written())
      _ = volume.write(day.zero_pad(64), blocks_of(day, [1]), on_day(day)) catch :no_room(_) {}

      // Any other change writes its block, two frames in each copy, and perhaps a label.
      written = Card.sectors_written() - written_before
      is_whole_save = written > 6
      whole_saves += Int(is_whole_save)
      expect Card.sectors_read - read_before <= 20 + if is_whole_save { 3 * written } else { 0 }
    }

    expect whole_saves <= 6
  }
}
