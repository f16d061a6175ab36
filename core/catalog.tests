import ./file { File, Layer, Tags }
import ./policy { Policy }

fn empty_catalog(block_count: u32) -> Catalog {
  Catalog.of([], [], block_count, Policy {}) else panic("no files can clash")
}

// Adds a file whose layers have these numbers of blocks.
fn Catalog.add_blocks(edit self, name: Str, tags: Tags, counts: [Size]) {
  var layers = List<Layer>()
  for count in counts {
    layers.push(Layer { size: 0, checksum: 0, extents: @allocate(count) })
  }

  @add(File.new(name, tags, layers.size, layers))
}

fn on_day(day: Int) -> Tags { Tags { taken: Moment.epoch() + day * 24h } }

test "shedding goes from the lowest value up, and stops once there's room" {
  var catalog = empty_catalog(20)
  catalog.add_blocks("old", on_day(0), [1, 2, 4])
  catalog.add_blocks("new", on_day(30), [1, 2, 4])
  expect catalog.make_room(6).is_empty()
  expect catalog.make_room(7) == [Shed { name: "old", layer: 2 }]
  expect catalog.make_room(13) == [Shed { name: "old", layer: 1 }, Shed { name: "new", layer: 2 }]
  expect catalog.space.blocks == 16 and catalog.available_blocks() == 18
}

test "making all the room there is leaves essential layers and pinned files" {
  var catalog = empty_catalog(20)
  catalog.add_blocks("pinned", Tags { ..on_day(0), is_pinned: true }, [1, 2, 4])
  catalog.add_blocks("plain", on_day(1), [1, 2, 4])
  expect catalog.available_blocks() == 12
  expect catalog.make_room(12).size == 2
  expect catalog.find("pinned")?.layers.size == 3 and catalog.find("plain")?.layers.size == 1
}

test "a catalog is rebuilt from its files, unless they clash or don't fit" {
  var catalog = empty_catalog(20)
  catalog.add_blocks("a", on_day(0), [1, 2])
  files = catalog.files.values()
  expect Catalog.of(files, [], 20, Policy {})?.available_blocks() == 19
  expect Catalog.of(files, [], 2, Policy {}) is none
  expect Catalog.of(files + [File.new("b", on_day(0), 2, files[0].layers)], [], 20, Policy {})
    is none
}
