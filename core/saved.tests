import ./file { File, Layer, Tags }
import ./layout { Layout }
import ./policy { Policy }
import ./problem { Problem }
import ./records
import ./space { Extent }
import ./storm { Storm }

const small = Layout { block_size: 512, block_count: 8 }

// The record of a file whose layers have one block each, and start at these blocks.
fn record_of(name: Str, starts: [u32]) -> List<u8> {
  layers =
    starts.map(start => Layer { size: 1, checksum: 0, extents: [Extent { start, count: 1 }] })
  var out = List<u8>()
  records.put_add(edit out, File.new(name, Tags { taken: Moment.epoch() }, layers.size, layers))
  out
}

test "files that share a block, or have one past the end, don't load" {
  bytes = record_of("a", [0, 1]) + record_of("b", [2, each(0, 1, 2, 8)])
  expect load(bytes, small, Policy {}) fails Problem.damaged_catalog
}

test "a block can be used again once its layer was shed or its file removed" {
  var bytes = record_of("a", [0, 1])
  if each(false, true) {
    records.put_shed(edit bytes, "a")
  } else {
    records.put_remove(edit bytes, "a")
  }

  expect load(bytes + record_of("b", [1]), small, Policy {}).find("b") is not none
}

test "a snapshot keeps the order of writing, which breaks ties, even after a removal" {
  bytes = record_of("c", [0]) + record_of("b", [1]) + record_of("a", [2])
  var loaded = load(bytes, small, Policy {})
  loaded.remove("c")
  expect snapshot_of(loaded) == record_of("b", [1]) + record_of("a", [2])
}

test "records with any byte changed are refused, or load as a catalog that works" (
  at: u8,
  byte: u8,
) {
  var bytes = record_of("a", [0, 1, 2]) + record_of("b", [3, 4])
  records.put_shed(edit bytes, "a")
  records.put_mark(edit bytes, "b", Tags { taken: Moment.epoch(), storm: 3 })
  bytes[Int(at) % bytes.size] = byte
  var loaded = load(bytes, small, Policy {}) catch e {
    expect e is :damaged_catalog
    return
  }

  _ = loaded.make_room(loaded.available_blocks())
  expect loaded.sheddable_blocks == 0
  expect load(snapshot_of(loaded), small, Policy {}).files.values() == loaded.files.values()
}

test "a retired block that's in a file, past the end or retired already doesn't load" {
  var bytes = record_of("a", [0, 1])
  for start in [u32(2), each(1, 2, 8)] {
    records.put_retire(edit bytes, Extent { start, count: 1 })
  }

  expect load(bytes, small, Policy {}) fails Problem.damaged_catalog
}

test "more storms than the blocks allow don't load" {
  calm = Storm { start: Moment.epoch(), end: none, rating: 0 }
  var bytes = List<u8>()
  records.put_storm(edit bytes, "a", calm)
  expect snapshot_of(load(bytes, small, Policy {})) == bytes
  records.put_storm(edit bytes, "b", calm)
  expect load(bytes, small, Policy {}) fails Problem.damaged_catalog
}
