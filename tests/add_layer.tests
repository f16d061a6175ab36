// Adding a finer layer to a file that's stored already.

import crc { crc64 }
import thinfs { Problem, Receipt, Shortfall, Tags, Volume }
import thinfs/card { Card, sector_size }
import thinfs/simulated { SimulatedCard }
import ./helpers {
  at_day, block, blocks, card_of, layers_of, on_day, picture, shed_in, station_block, station_card,
  take_pictures,
}
import ./places { station }
import ./power_cuts { cut_change_at_each_step }
import ./worn_card { WornCard }

with Card = station_card()

fn free_and_sheddable(volume: Volume) -> (Int, Int) {
  usage = volume.usage()
  (usage.free, usage.sheddable)
}

// Formats the card, and takes whole pictures up to this day, whose own has only its first layers.
fn start_picture(day: Size, layer_count: Size) -> Volume {
  var volume = take_pictures("p", day)
  volume.write("p{day}", picture(day)[..layer_count], on_day(day))
  volume
}

test "a picture is stored a layer at a time, even on a card from before that was possible" {
  var volume = start_picture(0, layer_count: 1)

  // A card from before `add_layer` has just these bytes after the same calls.
  expect crc64(0, Card.bytes) == 12_935_053_348_949_592_218
  mounts_again = each(false, true)
  if mounts_again { volume = Volume.mount() }
  layers = picture(0) + [blocks(0)]
  for (number, free, sheddable) in [(1, 454, 4), (2, 438, 20), (3, 437, 21)] {
    expect volume.add_layer("p0", layers[number]) == Receipt { layers_stored: number + 1, shed: [] }
    if mounts_again { volume = Volume.mount() }
    expect volume.read("p0") == layers[..number + 1]
    expect volume.read_layer("p0", number) == layers[number]
    expect volume.info("p0")?.layers_given == number + 1 and volume.info("p0")?.tags == on_day(0)
    expect free_and_sheddable(volume) == (free, sheddable)
  }
}

test "a picture joins a storm's pair with its new layer, and keeps its place in the order" {
  var volume = Volume.format(station_block)
  volume.record_storm("a", at_day(2), at_day(3), 1)
  for (day, count) in [(0, 3), (1, 1), (4, 3)] {
    volume.write("p{day}", picture(day)[..count], on_day(day))
  }

  expect volume.storms()[0].before == "p0" and volume.storms()[0].after == "p4"
  volume.add_layer("p1", picture(1)[1])
  if each(false, true) { volume = Volume.mount() }
  expect volume.storms()[0].before == "p1" and volume.storms()[0].after == "p4"
  expect volume.files().map(file => file.name) == ["p0", "p1", "p4"]
}

test "room is made for a layer as for a write" {
  var volume = start_picture(21, layer_count: 2)
  expect volume.usage().free == 13
  (has_storm, shed) = each((false, "p1:2"), (true, "p4:2"))
  if has_storm { volume.record_storm("a", at_day(2), at_day(2), 3) }
  expect shed_in(volume.add_layer("p21", picture(21)[2])) == shed
  expect free_and_sheddable(volume) == (13, 424)
}

test "a pinned file's new layer is pinned with it" {
  var volume = Volume.format(station_block)
  volume.write("p0", picture(0)[..2], Tags { ..on_day(0), is_pinned: true })
  volume.add_layer("p0", picture(0)[2])
  expect free_and_sheddable(volume) == (438, 0)
  expect volume.write("log", [blocks(439)], on_day(1)) fails Problem.no_room(_)
  volume.set_pinned("p0", false)
  expect shed_in(volume.write("log", [blocks(439)], on_day(1))) == "p0:2"
}

test "a layer that's one block too large sheds nothing, and one that just fits sheds everything" {
  var volume = start_picture(3, layer_count: 1)
  writes = Card.writes
  short = Shortfall { needed: 456, available: 455 }
  expect volume.add_layer("p3", blocks(456)) fails Problem.no_room(short)
  expect Card.writes == writes
  expect shed_in(volume.add_layer("p3", blocks(455))) == "p1:2 p1:1 p0:2 p0:1 p2:2 p2:1"
  expect free_and_sheddable(volume) == (0, 455)
}

test "a volume that's out of date says so, before it looks for the file" {
  var first = Volume.format(station_block), writes = Card.writes
  expect first.add_layer("p9", blocks(1)) fails Problem.no_such_file
  expect Card.writes == writes
  var second = Volume.mount()
  second.write("p0", picture(0), on_day(0))
  writes = Card.writes
  for name in ["p0", "p9"] {
    expect first.add_layer(name, blocks(1)) fails Problem.needs_mount
  }

  expect Card.writes == writes
}

test "a power cut leaves the whole new layer, or none of it" {
  _ = start_picture(21, layer_count: 2)

  // With a copy of the catalog damaged, the shedding is saved in a snapshot.
  garbled = each<Size?>(none, station.first_copy)
  seed = u64(each(0..3))
  card = WornCard.new(SimulatedCard.of_image(copy Card.bytes))
  steps = cut_change_at_each_step(card, :add_layer(21), garbled, seed, (twin, has_returned) => {
    with Card = edit twin {
      volume = Volume.mount()
      info = volume.files()[21]
      expect info.layers_given == 3 or (info.layers_given == 2 and not has_returned)
      expect volume.read("p21") == picture(21)[..info.layers_given] and info.tags == on_day(21)
      for day in 0..21 {
        layers = volume.read("p{day}")
        expect layers == picture(day) or (day == 1 and layers == picture(1)[..2])
      }

      expect volume.usage().bad == 0
    }
  })

  expect steps > 12
}

test "a worn block fails the call once, and is retired" {
  var volume = start_picture(0, layer_count: 1)
  essential = Card.bytes.find_bytes(picture(0)[0]) else panic("the layer is on the card")
  Card.make_unwritable((essential + station_block) / sector_size + each(0, 13, 31))
  expect volume.add_layer("p0", picture(0)[1]) fails Problem.card_failed
  volume = Volume.mount()
  expect volume.usage().bad == 1
  expect volume.read("p0") == picture(0)[..1] and volume.info("p0")?.layers_given == 1
  volume.add_layer("p0", picture(0)[1])
  expect volume.read("p0") == picture(0)[..2] and volume.info("p0")?.layers_given == 2
}

test "a file that has shed a layer, or had one left out, takes no more" {
  var volume = Volume.format(station_block)
  is_shed = each(false, true)
  if is_shed { volume.write("p0", picture(0), on_day(0)) }
  volume.write("log", [blocks(450)], on_day(0))
  if not is_shed { volume.write_what_fits("p0", picture(0), on_day(0)) }
  writes = Card.writes
  expect volume.add_layer("p0", blocks(each(0, 1, 500))) fails Problem.missing_layers
  expect Card.writes == writes
  expect volume.read("p0") == picture(0)[..2] and volume.info("p0")?.layers_given == 3
}

test "a file never sheds for its own new layer, even if it's worth least or the rest are a pair" {
  var volume = take_pictures("p", 3)
  if each(false, true) { volume.record_storm("a", at_day(1), at_day(1), 0) }
  writes = Card.writes
  short = Shortfall { needed: 437, available: 436 }
  expect volume.add_layer("p1", blocks(437)) fails Problem.no_room(short)
  expect Card.writes == writes
  expect shed_in(volume.add_layer("p1", blocks(397))) == "p0:2"
  if each(false, true) { volume = Volume.mount() }
  expect volume.read("p1") == picture(1) + [blocks(397)]

  // It's only spared during that call.
  expect shed_in(volume.write("log", [blocks(413)], on_day(3))) == "p0:1 p1:3"
}

test "one file with the longest name can grow to fill every block" with Card = card_of(300) {
  var volume = Volume.format(block)
  name = "x".repeat(64)
  layers = layers_of(1, List.filled(300, 9))
  volume.write(name, layers[..1], on_day(0))
  for layer in layers[1..] { volume.add_layer(name, layer) }
  expect volume.add_layer(name, []) fails Problem.no_room(Shortfall { needed: 1, available: 0 })
  expect Volume.mount().read(name) == layers
}

test "the README's way of trying again adds the layer just once, whichever flush fails" {
  var volume = start_picture(0, layer_count: 1)
  for _ in 0..each(0..4) { Card.flush.answer_next(:done) }
  Card.flush.answer_next(:failed)
  _ = volume.add_layer("p0", picture(0)[1]) catch :card_failed {
    volume = Volume.mount()
    if volume.info("p0")?.layers_given == 1 { volume.add_layer("p0", picture(0)[1]) }
  }

  expect volume.read("p0") == picture(0)[..2]
}
