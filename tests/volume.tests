import thinfs { FileInfo, Policy, Problem, Shed, Shortfall, Tags, Usage, Volume }
import thinfs/card { Card }
import thinfs/simulated { SimulatedCard }
import ./helpers {
  at_day, block, blocks_of, card_of, layers_of, on_day, picture, shed_in, station_block,
  station_card, take_pictures,
}
import ./places { small }

with Card = card_of(20)

test "a file reads back, before and after a mount" {
  var volume = Volume.format(each(512, 1536))
  layers = layers_of(1, [0, 1, 512, 1537])
  expect volume.write("côte", layers, on_day(3)).shed.is_empty()
  if each(false, true) { volume = Volume.mount() }
  expect volume.read("côte") == layers and volume.read_layer("côte", 3) == layers[3]

  info = FileInfo { name: "côte", tags: on_day(3), layer_sizes: [0, 1, 512, 1537], layers_given: 4 }
  expect volume.info("côte") == info and volume.files() == [info]
  expect volume.info("other") is none
  expect volume.read("other") fails Problem.no_such_file
  expect volume.read_layer("côte", each(-1, 4)) fails Problem.no_such_layer
}

test "a full card sheds old detail for a new file" {
  var volume = Volume.format(block)
  volume.write("old", blocks_of(1, [1, 2, 4]), on_day(0))
  volume.write("newer", blocks_of(2, [1, 2, 4]), on_day(30))
  expect volume.write("new", blocks_of(3, [1, 2, 4]), on_day(60)).shed
    == [Shed { name: "old", layer: 2 }]
  if each(false, true) { volume = Volume.mount() }
  expect volume.read("old") == blocks_of(1, [1, 2])
  expect volume.read("new") == blocks_of(3, [1, 2, 4])
  expect volume.usage() == Usage { block_size: block, total: 20, free: 3, sheddable: 14 }
}

test "a write that's one block too large sheds nothing, and one that just fits sheds everything" {
  var volume = Volume.format(block)
  volume.write("pinned", blocks_of(1, [1, 2]), Tags { ..on_day(0), is_pinned: true })
  volume.write("plain", blocks_of(2, [1, 2, 4]), on_day(1))
  before = copy Card.bytes
  expect volume.write(
    "big",
    layers_of(3, [block, 15 * block + 1]),
    on_day(2),
  ) fails Problem.no_room(Shortfall { needed: 17, available: 16 })

  expect Card.bytes == before and volume.read("plain").size == 3
  expect volume.write("big", blocks_of(3, [1, 15]), on_day(2)).shed.size == 2
  expect volume.read("pinned") == blocks_of(1, [1, 2]) and volume.read("plain") == blocks_of(2, [1])
}

test "a bad name or an empty list of layers is refused before anything is shed" {
  var volume = Volume.format(block)
  volume.write("a", blocks_of(1, [1, 19]), on_day(0))
  expect volume.write("a", blocks_of(2, [1]), on_day(1)) fails Problem.name_taken
  expect volume.write("b".repeat(65), blocks_of(2, [1]), on_day(1)) fails Problem.name_too_long
  expect volume.write("b", [], on_day(1)) fails Problem.no_layers
  expect volume.read("a").size == 2
}

test "every block can be a file with the longest name" with Card = card_of(300) {
  var volume = Volume.format(block)
  for i in 0..300 {
    volume.write(i.zero_pad(64), layers_of(i, [9]), on_day(-1 << 40))
  }

  expect Volume.mount().files().size == 300 and volume.usage().free == 0
}

test "a damaged layer is reported, and the others can still be read" {
  var volume = Volume.format(block)
  layers = blocks_of(1, [1, 2])
  volume.write("a", layers, on_day(0))
  Card.damage(Card.bytes.find_bytes(layers[1]) else panic("the layer is on the card"))
  expect volume.read("a") fails Problem.damaged_layer
  expect volume.read_layer("a", 0) == layers[0]
}

test "a blank card doesn't mount, and formatting empties a used one" {
  expect Volume.mount() fails Problem.not_formatted
  var volume = Volume.format(block)
  volume.write("a", blocks_of(1, [1]), on_day(0))
  expect Volume.format(block).files().is_empty() and Volume.mount().files().is_empty()
}

test "a card with no sectors is refused" with Card = SimulatedCard.new(0) {
  expect Volume.format() fails Problem.card_too_small
  expect Volume.mount() fails Problem.not_formatted
}

test "the camera keeps recording until essential layers fill the card" {
  var volume = Volume.format(block), stored = List<Int>()
  for day in 0..10 {
    stored.push(
      volume.write_what_fits("{day}", blocks_of(day, [2, 3, 5]), on_day(day)).layers_stored
    )
  }

  expect stored == [3, 3, 3, 3, 3, 3, 2, 2, 1, 1]
  expect volume.write_what_fits("10", blocks_of(10, [2, 3, 5]), on_day(10)) fails Problem.no_room(
    Shortfall { needed: 2, available: 0 }
  )

  volume = Volume.mount()
  for day in 0..10 { expect volume.read("{day}") == blocks_of(day, [2]) }
  expect volume.info("9")?.layers_given == 3
}

test "nothing is shed for a layer that could never fit, and a pinned file isn't cut down" {
  var volume = Volume.format(block)
  volume.write("a", blocks_of(1, [1, 9]), on_day(0))
  layers = blocks_of(2, [1, 2, 30, 1])
  expect volume.write_what_fits("b", layers, Tags {
    ..on_day(1),
    is_pinned: true,
  }) fails Problem.no_room(Shortfall { needed: 34, available: 19 })

  expect volume.write_what_fits("b", layers, on_day(1)).shed.is_empty()
  expect volume.read("b") == layers[..2]
}

test "pinning protects what a file has left, and unpinning lets it thin again" {
  var volume = Volume.format(block)
  volume.write("a", blocks_of(1, [1, 4, 15]), on_day(0))
  volume.write("b", blocks_of(2, [1]), on_day(1))
  volume.set_pinned("a", true)
  if each(false, true) { volume = Volume.mount() }
  expect volume.write("c", blocks_of(3, [15]), on_day(2)) fails Problem.no_room(_)
  volume.set_pinned("a", false)
  expect volume.write("c", blocks_of(3, [15]), on_day(2)).shed == [Shed { name: "a", layer: 1 }]
}

test "a storm that's rated afterward is kept over newer calm weather" {
  var volume = Volume.format(block)
  volume.write("storm", blocks_of(1, [1, 9]), on_day(0))
  volume.write("calm", blocks_of(2, [1, 9]), on_day(30))
  volume.set_storm("storm", 5)
  if each(false, true) { volume = Volume.mount() }
  expect volume.write("new", blocks_of(3, [1]), on_day(31)).shed
    == [Shed { name: "calm", layer: 1 }]
}

test "removing a file frees its blocks and its name" {
  var volume = Volume.format(block)
  volume.write("a", blocks_of(1, [1, 19]), Tags { ..on_day(0), is_pinned: each(false, true) })
  volume.remove("a")
  expect volume.usage() == Usage { block_size: block, total: 20, free: 20, sheddable: 0 }
  expect volume.remove("a") fails Problem.no_such_file
  expect volume.set_pinned("a", true) fails Problem.no_such_file
  expect volume.set_storm("a", 1) fails Problem.no_such_file
  volume.write("a", blocks_of(2, [20]), on_day(1))
  expect Volume.mount().read("a") == blocks_of(2, [20])
}

test "making room writes nothing to the blocks but the new file's own bytes" {
  var volume = Volume.format(block), shed = 0
  for day in 0..12 {
    layers = blocks_of(day, [1, 1 + day % 3, 4])
    earlier = Card.write.calls.size
    shed += volume.write("{day}", layers, on_day(day)).shed.size
    in_blocks =
      Card.write.calls[earlier..].filter(call => call.args.first_sector >= small.first_block)
    expect in_blocks.flat_map(call => copy call.args.bytes) == layers.flat_map(layer => copy layer)
  }

  expect shed > 15
}

// Writes two files that aren't surveys, and returns the one that sheds first.
fn first_to_shed(a: Tags, b: Tags, policy: Policy = Policy {}) -> Text {
  var volume = Volume.format(block, policy)
  volume.write("a", blocks_of(1, [1, 9]), Tags { ..a, is_survey: false })
  volume.write("b", blocks_of(2, [1, 9]), Tags { ..b, is_survey: false })
  volume.write("c", blocks_of(3, [1]), on_day(1)).shed[0].name
}

fn at(time: Duration) -> Tags { Tags { taken: Moment.epoch() + time } }

test "times in the same second tie, even before 1970, and those in different seconds don't" {
  second = each(-1s, 0s, 1s)
  expect first_to_shed(at(second + 999_999us), at(second)) == "a"
  expect first_to_shed(at(second), at(second - 1us)) == "b"
}

test "a policy's fraction of a second counts for nothing" {
  stormy = Tags { ..at(0s), storm: 255 }
  expect first_to_shed(stormy, at(0s), Policy { storm_credit: 999_999us }) == "a"
  expect first_to_shed(stormy, at(0s), Policy { storm_credit: 1s }) == "b"
}

test "a card that's formatted without a block size gets blocks of 32 KiB"
    with Card = station_card() {
  var volume = Volume.format()
  for day in 0..15 { volume.write("p{day}", picture(day), on_day(day)) }
  expect volume.usage() == Usage { block_size: 32_768, total: 60, free: 0, sheddable: 45 }
  expect shed_in(volume.write("p15", picture(15), on_day(15))) == "p1:2 p1:1 p3:2"
  expect volume.usage() == Usage { block_size: 32_768, total: 60, free: 1, sheddable: 43 }
  for number in 0..7 { volume.record_storm("{number}", at_day(0), none, 1) }
  expect volume.record_storm("7", at_day(0), none, 1) fails Problem.too_many_storms
}

test "a name is measured in bytes, and a write's refusals have an order"
    with Card = station_card() {
  var volume = Volume.format(station_block)
  (longest, too_long) = ("é".repeat(32), "é".repeat(33))
  volume.write(longest, layers_of(1, [1]), on_day(0))
  expect volume.read(longest) == layers_of(1, [1])
  expect volume.write(too_long, layers_of(1, [1]), on_day(0)) fails Problem.name_too_long
  expect volume.write(each(longest, too_long), [], on_day(0)) fails Problem.no_layers
  too_large = List.filled(2_000_000, u8(1))
  expect volume.write(longest, [too_large], on_day(0)) fails Problem.name_taken
  expect volume.write(too_long, [too_large], on_day(0)) fails Problem.name_too_long
}

test "an image of a card mounts as the card does" {
  var volume = Volume.format(block)
  volume.write("a", blocks_of(1, [1, 2]), on_day(0))
  image = copy Card.bytes
  with Card = SimulatedCard.of_image(image) {
    expect Volume.mount().read("a") == blocks_of(1, [1, 2])
  }
}

test "an image that has lost some of its blocks doesn't mount" with Card = station_card() {
  _ = take_pictures("p", 10)
  with Card = SimulatedCard.of_image(copy Card.bytes[..Card.bytes.size - 8192]) {
    expect Volume.mount() fails Problem.damaged_catalog
  }
}

test "an image on a larger card mounts, with the blocks that it had" with Card = station_card() {
  _ = take_pictures("p", 10)
  with Card = SimulatedCard.of_image(Card.bytes + List.filled(1_000_000, u8(0))) {
    var volume = Volume.mount()
    expect volume.usage()
      == Usage { block_size: station_block, total: 459, free: 249, sheddable: 200 }
    expect volume.read("p9") == picture(9)
    volume.write("p10", picture(10), on_day(10))
    expect Volume.mount().read("p10") == picture(10)
  }
}
