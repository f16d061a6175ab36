// Calls that fail because the whole card does, or its power.

import thinfs { Problem, Volume }
import thinfs/card { Card, sector_size }
import ./helpers {
  at_day, block, blocks_of, card_of, on_day, station_block, station_card, take_pictures,
}
import ./places { small }
import ./worn_card { WornCard }

with Card = card_of(20)

test "after the card fails in a change, every call needs a new mount" {
  var volume = Volume.format(block)
  volume.write("a", blocks_of(1, [1, 19]), on_day(0))
  Card.write.answer_next(each(:failed, :canceled, :malformed))
  expect volume.write("b", blocks_of(2, [1]), on_day(1)) fails Problem.card_failed
  expect volume.write("b", blocks_of(2, [1]), on_day(1)) fails Problem.needs_mount
  expect volume.write_what_fits("b", blocks_of(2, [1]), on_day(1)) fails Problem.needs_mount
  expect volume.add_layer("a", []) fails Problem.needs_mount
  expect volume.set_pinned("a", true) fails Problem.needs_mount
  expect volume.set_storm("a", 1) fails Problem.needs_mount
  expect volume.remove("a") fails Problem.needs_mount
  expect volume.record_storm("a", at_day(0), none, 1) fails Problem.needs_mount
  expect volume.forget_storm("a") fails Problem.needs_mount
  expect volume.storms() fails Problem.needs_mount
  expect volume.read("a") fails Problem.needs_mount
  expect volume.info("a") fails Problem.needs_mount
  expect volume.usage() fails Problem.needs_mount
  expect Volume.mount().read("a") == blocks_of(1, [1, 19])
}

test "a failed read can be tried again" {
  var volume = Volume.format(block)
  volume.write("a", blocks_of(1, [1]), on_day(0))
  Card.read.answer_next(:failed)
  expect volume.read("a") fails Problem.card_failed
  expect volume.read("a") == blocks_of(1, [1])
}

test "what a mount finds after a failed flush survives a later power cut" {
  var volume = Volume.format(block)
  volume.write("a", blocks_of(1, [1]), on_day(0))
  Card.flush.answer_next(:done)
  Card.flush.answer_next(:failed)
  expect volume.remove("a") fails Problem.card_failed
  expect Volume.mount().files().is_empty()
  Card.restart(u64(each(0..6)))
  expect Volume.mount().files().is_empty()
}

test "a format that's cut short leaves the old volume, no volume or an empty one" {
  var volume = Volume.format(block)
  for day in 0..9 { volume.write("{day}", blocks_of(day, [1, 1]), on_day(day)) }
  Card.cut_power_after(each(0..28))  // Formatting takes 28 writes and flushes.
  expect Volume.format(2 * block) fails Problem.card_failed
  Card.restart(u64(each(0..4)))
  found = Volume.mount() catch e {
    expect e is :not_formatted
    return
  }

  expect (found.files().size, found.usage().block_size) is (9, 512) | (0, 1024)

  // Whichever it is, it's as safe as any other volume.
  Card.damage(each(small.first_label, small.second_label) * sector_size)
  expect Volume.mount().files() == found.files()
}

test "a format fails on a card that takes no writes" with Card = WornCard.new(station_card()) {
  if each(false, true) { _ = take_pictures("p", each(0, 1)) }
  Card.refuses_every_write = true
  expect Volume.format(station_block) fails Problem.card_failed
}

test "a card whose every flush fails doesn't mount" with Card = WornCard.new(station_card()) {
  _ = take_pictures("p", 10)
  Card.fails_every_flush = true
  expect Volume.mount() fails Problem.card_failed
}
