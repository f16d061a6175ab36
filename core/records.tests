import ./file { File, Layer, Tags }
import ./layout { Layout, catalog_bytes_per_block }
import ./problem { Problem }
import ./space { Extent }
import ./storm { Storm, max_storms }

const small = Layout { block_size: 512, block_count: 40 }

fn sample(name: Str, tags: Tags = Tags { taken: Moment.epoch() }) -> File {
  scattered = [Extent { start: 9, count: 2 }, Extent { start: 4, count: 1 }]
  File.new(name, tags, 3, [
    Layer { size: 0, checksum: 0, extents: [Extent { start: 0, count: 1 }] },
    Layer { size: 1025, checksum: 0xdead_beef, extents: scattered },
  ])
}

fn added(files: [File]) -> List<u8> {
  var out = List<u8>()
  for file in files { put_add(edit out, file) }
  out
}

test "files read back as they were added" (tags: Tags) {
  files = [sample("côte", tags), sample("")]
  expect replay(added(files), small).files == files
}

test "the bytes of a record stay the same, so that old cards can be read" {
  expect added([sample("a", Tags { taken: Moment.epoch() + 1us, storm: 7 })])
    == [1, 1, 'a', 2, 7, 2, 3, 2, 0, 0, 0, 0, 0, 0, 1, 0x81, 8, 0xef, 0xbe, 0xad, 0xde, 9, 2, 4, 1]
}

test "a shed record drops the finest layer, but never an essential one" {
  var bytes = added([sample("a"), sample("b")])
  put_shed(edit bytes, "b")
  expect replay(bytes, small).files.map(file => file.layers.size) == [2, 1]
  put_shed(edit bytes, each("b", "missing"))
  expect replay(bytes, small) fails Problem.damaged_catalog
}

test "records that make no sense are refused" {
  bytes = added([sample("a")])
  expect replay(bytes[..each(1..bytes.size)], small) fails Problem.damaged_catalog
  expect replay(bytes + bytes, small) fails Problem.damaged_catalog
  expect replay(added([sample("a".repeat(65))]), small) fails Problem.damaged_catalog
}

test "the largest records fit in their blocks' share of the catalog" {
  layer = Layer { size: 1 << 32, checksum: 0, extents: [Extent { start: 0xffff_ffff, count: 1 }] }
  tags = Tags { taken: Moment.epoch() + (1 << 40) * 1h }
  blocks = each(1, 2, 200)
  file = File.new("a".repeat(max_name_size), tags, 1 << 56, List.filled(blocks, layer))
  expect added([file]).size <= blocks * catalog_bytes_per_block

  // So they do beside as many of the largest storms as those blocks allow.
  var bytes = added(List.filled(8, file))
  for _ in 0..max_storms(u32(8 * blocks)) {
    put_storm(edit bytes, file.name, Storm { start: tags.taken, end: tags.taken, rating: 255 })
  }

  expect bytes.size <= 8 * blocks * catalog_bytes_per_block
}

test "marks and removals are replayed, and a name that's used again goes last" {
  stormy = Tags { taken: Moment.epoch(), storm: 9, is_pinned: true }
  var bytes = added([sample("a"), sample("b")])
  put_mark(edit bytes, "b", stormy)
  put_remove(edit bytes, "a")
  put_add(edit bytes, sample("a"))
  expect replay(bytes, small).files == [sample("b", stormy), sample("a")]
}

test "a record with one bad field is refused" {
  var bytes = added([sample("a")])
  (at, byte) = each(
    (0, u8(9)),  // An unknown kind.
    (2, 0xff),   // A name that isn't UTF-8.
    (5, 4),      // An unknown flag.
    (6, 1),      // Fewer layers given than kept.
    (7, 0),      // No layers.
    (14, 0),     // An extent with no blocks.
    (14, 2),     // An extent with more blocks than its layer.
  )

  bytes[at] = byte
  expect replay(bytes, small) fails Problem.damaged_catalog
}

test "a change to a file is refused if it's unknown, or sheds a pinned layer" {
  var bytes = added([sample("a", Tags { taken: Moment.epoch(), is_pinned: true })])
  bytes.extend([each(shed_kind, retire_kind, storm_kind, grow_kind, 0, 9), 1, 'a'])
  expect replay(bytes, small) fails Problem.damaged_catalog
}

test "retired blocks are replayed, and leave a file with an empty name alone" {
  extent = Extent { start: 300, count: 1 }
  var bytes = added([sample("")])
  size = bytes.size
  put_retire(edit bytes, extent)
  expect bytes[size..] == [5, 0, 0xac, 2, 1]
  expect replay(bytes, small) == Replayed { files: [sample("")], retired: [extent] }
}

test "a storm is replayed as it was last recorded, apart from a file with its name" (
  first: Storm,
  last: Storm,
) {
  var bytes = added([sample("a")])
  for name in ["a", ""] { put_storm(edit bytes, name, first) }
  put_storm(edit bytes, "", last)
  expect replay(bytes, small).storms == Map.of_pairs([("a", first), ("", last)])
  put_forget(edit bytes, "a")
  expect replay(bytes, small)
    == Replayed { files: [sample("a")], retired: [], storms: Map.of_pairs([("", last)]) }
}

test "the bytes of a storm's records stay the same" {
  var bytes = List<u8>()
  start = Moment.epoch() + 1us
  put_storm(edit bytes, "a", Storm { start, end: start + 1us, rating: 9 })
  put_storm(edit bytes, "a", Storm { start, end: none, rating: 9 })
  put_forget(edit bytes, "a")
  expect bytes == [6, 1, 'a', 9, 2, 1, 4, 6, 1, 'a', 9, 2, 0, 7, 1, 'a']
}

test "a storm that ends before its start, or has an unknown flag or a long name, is refused" {
  expect replay([6, 1, 'a', 9, 2, 1, 0], small) fails Problem.damaged_catalog
  expect replay([6, 1, 'a', 9, 2, 2, 4], small) fails Problem.damaged_catalog
  var bytes = List<u8>()
  put_storm(edit bytes, "a".repeat(65), Storm { start: Moment.epoch(), end: none, rating: 0 })
  expect replay(bytes, small) fails Problem.damaged_catalog
}

const finer = Layer { size: 3, checksum: 7, extents: [Extent { start: 20, count: 1 }] }

test "a file that grows is replayed as if it had been added whole, and keeps its place" {
  tags = Tags { taken: Moment.epoch() }
  layers = sample("a").layers
  var bytes = added([File.new("a", tags, 2, layers), sample("b")])
  size = bytes.size
  put_grow(edit bytes, "a", finer)
  expect bytes[size..] == [8, 1, 'a', 3, 7, 0, 0, 0, 20, 1]
  expect replay(bytes, small).files == [File.new("a", tags, 3, layers + [finer]), sample("b")]
}

test "a file can't grow if it isn't there, or is missing a layer" {
  var bytes = added([sample("a")])
  put_grow(edit bytes, each("a", "missing"), finer)
  expect replay(bytes, small) fails Problem.damaged_catalog
}
