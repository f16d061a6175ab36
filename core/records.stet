// The bytes of the catalog. A change is a series of records, and so is a snapshot, which just adds
// every file. A record is a kind, a file's name with its size in front, and then:
//
//     add    taken (microseconds, zigzag), storm (1 byte), flags (1 byte), layers given, layers kept,
//            and for each layer its size, its CRC-32C (4 bytes) and enough (start, count) extents
//     shed   nothing
//
// Numbers with no size here are LEB128.

import cursor { Cursor }
import leb128
import ./file { File, Layer, Tags }
import ./layout { Layout }
import ./problem { Problem }
import ./space { Extent }

// With a name this long, a file of one block takes at most 102 bytes, and each further block at
// most
// 16. Both have to stay within layout.catalog_bytes_per_block.
pub const max_name_size = 64

const add_kind: u8 = 1
const shed_kind: u8 = 2

const pinned_flag: u8 = 1
const survey_flag: u8 = 2

pub fn put_add(edit out: List<u8>, file: File) {
  put_start(edit out, add_kind, file.name)
  leb128.put_zigzag(edit out, file.tags.taken.micros())
  put_marks(edit out, file.tags)
  leb128.put(edit out, u64(file.layers_given))
  leb128.put(edit out, u64(file.layers.size))
  for layer in file.layers {
    leb128.put(edit out, u64(layer.size))
    out.put_le32(layer.checksum)
    for extent in layer.extents {
      leb128.put(edit out, extent.start)
      leb128.put(edit out, extent.count)
    }
  }
}

pub fn put_shed(edit out: List<u8>, name: Str) { put_start(edit out, shed_kind, name) }

fn put_start(edit out: List<u8>, kind: u8, name: Str) {
  out.push(kind)
  cursor.put_length_prefixed(edit out, name)
}

// The tags other than `taken`.
fn put_marks(edit out: List<u8>, tags: Tags) {
  out.push(tags.storm)
  out.push(
    (if tags.is_pinned { pinned_flag } else { 0 }) | (if tags.is_survey { survey_flag } else { 0 })
  )
}

// Returns the files that a series of records leaves, in the order that they were added.
pub fn replay(bytes: [u8], layout: Layout) -> List<File> {
  var input = cursor.new(bytes), files = List<File>(), positions = Map<Text, Size>()
  while not input.is_at_end() {
    {
      kind = input.u8()
      name = input.length_prefixed().utf8() else fail Problem.damaged_catalog
      if kind == add_kind {
        if positions.put(name, files.size) is not none { fail Problem.damaged_catalog }
        files.push(read_file(edit input, name, layout))
      } else if kind == shed_kind {
        at = positions.get(name) else fail Problem.damaged_catalog
        if files[at].shed() is none { fail Problem.damaged_catalog }
      } else {
        fail Problem.damaged_catalog
      }
    } catch cursor.Error(_) {
      fail Problem.damaged_catalog
    }
  }

  files
}

fn read_file(edit input: Cursor, name: Str, layout: Layout) -> File {
  taken = Moment.checked_from_micros(input.zigzag_varint()) else fail Problem.damaged_catalog
  tags = read_marks(edit input, taken)
  given = input.varint_size()
  kept = input.varint_size()
  if name.size > max_name_size or not (1 <= kept <= given) { fail Problem.damaged_catalog }

  var layers = List<Layer>()
  for _ in 0..kept { layers.push(read_layer(edit input, layout)) }
  File.new(name, tags, given, layers)
}

fn read_marks(edit input: Cursor, taken: Moment) -> Tags {
  storm = input.u8()
  flags = input.u8()
  if flags > (pinned_flag | survey_flag) { fail Problem.damaged_catalog }
  Tags {
    taken,
    storm,
    is_pinned: (flags & pinned_flag) != 0,
    is_survey: (flags & survey_flag) != 0,
  }
}

fn read_layer(edit input: Cursor, layout: Layout) -> Layer {
  size = input.varint_size()
  checksum = input.le32()
  var extents = List<Extent>(), left = layout.blocks_for(size)
  while left > 0 {
    decreases left

    start = u32.of(input.varint()) else fail Problem.damaged_catalog
    count = u32.of(input.varint()) else fail Problem.damaged_catalog
    if not (1 <= count <= left) { fail Problem.damaged_catalog }
    extents.push(Extent { start, count })
    left -= count
  }

  Layer { size, checksum, extents }
}
