// The bytes of the catalog. A change is a series of records, and so is a snapshot, which just adds
// every file and storm, and retires every bad block. A record is a kind, the name of a file or a
// storm with its size in front, and then:
//
//     add     taken (microseconds, zigzag), marks, layers given, layers kept, and for each layer
//             its size, its CRC-32C (4 bytes) and as many (start, count) extents as it needs
//     shed    nothing
//     mark    marks, which are a byte for the storm and a byte of flags
//     remove  nothing
//     retire  an extent. This is about no file, so its name is empty
//     storm   a byte for the rating, the start (like taken), and a byte 0, or a byte 1 and the end
//     forget  nothing
//     grow    one more layer for the file, as in add
//
// Numbers with no size here are LEB128.

import cursor { Cursor }
import leb128
import ./file { File, Layer, Tags }
import ./history {
  History, Record, bytes_of, file_after, can_save, can_save_layer, extent_bytes, file_bytes,
  file_head_bytes, layer_bytes, layer_head_bytes, marks_bytes, name_bytes, retired_by, end_bytes,
  moment_bytes, storm_after, storm_bytes,
}
import ./layout { Layout }
import ./problem { Problem }
import ./space { Extent, blocks_in }
import ./storm { Storm, Storms }

// With a name this long, a file takes at most 102 bytes for its first block and 16 for each other.
// A retired block takes 12. A storm takes 86, which is 11 for each of the blocks that allow it. A
// block's total has to stay within layout.catalog_bytes_per_block.
pub const max_name_size = 64

const add_kind: u8 = 1
const shed_kind: u8 = 2
const mark_kind: u8 = 3
const remove_kind: u8 = 4
const retire_kind: u8 = 5
const storm_kind: u8 = 6
const forget_kind: u8 = 7
const grow_kind: u8 = 8

const pinned_flag: u8 = 1
const survey_flag: u8 = 2

pub fn put_add(edit out: List<u8>, file: File) {
  claim out == old out + Record.add(file).bytes()

  put_start(edit out, add_kind, file.name)
  put_moment(edit out, file.tags.taken)
  put_marks(edit out, file.tags)
  leb128.put(edit out, u64(file.layers_given))
  leb128.put(edit out, u64(file.layers.size))
  spec head = out
  for done, layer in file.layers {
    invariant out == head + file.layers[..done].flat_map(layer_bytes)

    put_layer(edit out, layer)
  }
}

pub fn put_grow(edit out: List<u8>, name: Str, layer: Layer) {
  claim out == old out + Record.grow(name, layer).bytes()

  put_start(edit out, grow_kind, name)
  put_layer(edit out, layer)
}

pub fn put_shed(edit out: List<u8>, name: Str) {
  claim out == old out + Record.shed(name).bytes()

  put_start(edit out, shed_kind, name)
}

pub fn put_mark(edit out: List<u8>, name: Str, tags: Tags) {
  claim out == old out + Record.mark(name, tags).bytes()

  put_start(edit out, mark_kind, name)
  put_marks(edit out, tags)
}

pub fn put_remove(edit out: List<u8>, name: Str) {
  claim out == old out + Record.remove(name).bytes()

  put_start(edit out, remove_kind, name)
}

pub fn put_retire(edit out: List<u8>, extent: Extent) {
  claim out == old out + Record.retire(extent).bytes()

  put_start(edit out, retire_kind, "")
  put_extent(edit out, extent)
}

pub fn put_storm(edit out: List<u8>, name: Str, storm: Storm) {
  claim out == old out + Record.storm(name, storm).bytes()

  put_start(edit out, storm_kind, name)
  out.push(storm.rating)
  put_moment(edit out, storm.start)
  out.push(u8(storm.end is not none))
  if storm.end is some(end) { put_moment(edit out, end) }
}

pub fn put_forget(edit out: List<u8>, name: Str) {
  claim out == old out + Record.forget(name).bytes()

  put_start(edit out, forget_kind, name)
}

fn put_start(edit out: List<u8>, kind: u8, name: Str) {
  claim out == old out + [kind] + name_bytes(name)

  out.push(kind)
  cursor.put_length_prefixed(edit out, name)
}

fn put_moment(edit out: List<u8>, moment: Moment) {
  claim out == old out + moment_bytes(moment)

  leb128.put_zigzag(edit out, moment.micros())
}

// The tags other than `taken`.
fn put_marks(edit out: List<u8>, tags: Tags) {
  claim out == old out + marks_bytes(tags)

  out.push(tags.storm)
  var flags: u8 = 0
  if tags.is_pinned { flags |= pinned_flag }
  if tags.is_survey { flags |= survey_flag }
  out.push(flags)
}

fn put_layer(edit out: List<u8>, layer: Layer) {
  claim out == old out + layer_bytes(layer)

  leb128.put(edit out, u64(layer.size))
  out.put_le32(layer.checksum)
  for done, extent in layer.extents {
    invariant out
      == old out + layer_head_bytes(layer) + layer.extents[..done].flat_map(extent_bytes)

    put_extent(edit out, extent)
  }
}

fn put_extent(edit out: List<u8>, extent: Extent) {
  claim out == old out + extent_bytes(extent)

  leb128.put(edit out, extent.start)
  leb128.put(edit out, extent.count)
}

// The files so far, in the order that they were added, with a gap for each that was removed.
type Replay {
  files: List<File?> = [],
  positions: Map<Text, Size> = Map(),
  retired: List<Extent> = [],
  storms: Storms = Map(),
}
  claim every name, at in @positions { @files.get(at) is some(some(file)) and file.name == name }
  claim every at, slot in @files {
    if slot is some(file) { @positions.get(file.name) == at }
  }

spec fn Replay.find(self, name: Str) -> File? { try @files.get(try @positions.get(name)) }

// Whether these are the files, retired blocks and storms that the first `done` records leave.
spec fn Replay.has_followed(self, saved: History, done: Int) -> Bool {
  0 <= done <= saved.records.size
    and @retired == retired_by(saved.records[..done])
    and (every name: Text { @find(name) == file_after(saved.records[..done], name) })
    and every name: Text {
      @storms.get(name) == storm_after(saved.records[..done], name)
    }
}

// What a series of records leaves. The files are in the order that they were added.
pub data Replayed { files: List<File>, retired: List<Extent>, storms: Storms = Map() }

pub fn replay(bytes: [u8], layout: Layout) -> Replayed {
  claim every saved: History {
    if saved.is_saved_as(bytes, layout) {
      succeeds
        and saved.leaves(result.files)
        and result.retired == retired_by(saved.records)
        and saved.leaves_storms(result.storms)
    }
  }

  claim if succeeds { result.files.all_distinct(file => file.name) }

  var input = cursor.new(bytes), state = Replay {}
  spec var done = 0
  while not input.is_at_end() {
    invariant every saved: History {
      if saved.is_saved_as(bytes, layout) {
        state.has_followed(saved, done) and input.rest == bytes_of(saved.records[done..])
      }
    }

    prove every saved: History {
      if saved.is_saved_as(bytes, layout) {
        done < saved.records.size
          and input.rest == saved.records[done].bytes() + bytes_of(saved.records[done + 1..])
          and saved.records[done].can_follow(state.find(saved.records[done].name()), layout)
      }
    }

    state.apply_next(edit input, layout) catch cursor.Error(_) { fail Problem.damaged_catalog }
    spec done += 1
  }

  Replayed { retired: state.retired, storms: state.storms, files: state.into_files() }
}

fn Replay.into_files(take self) -> List<File> {
  claim every file in result { @find(file.name) == file }
  claim every name: Text {
    if @find(name) is some(file) { result.has(file) }
  }

  claim result.all_distinct(file => file.name)

  var files = List<File>()
  spec was = self
  for at, slot in take @files {
    invariant every file in files {
      was.positions.get(file.name) is some(found) and found < at and was.files[found] == file
    }

    if take slot is some(file) { files.push(file) }
  }

  files
}

fn Replay.apply_next(edit self, edit input: Cursor, layout: Layout) {
  claim every record: Record {
    was = (old self).find(record.name())
    if (old input.rest).starts_with(record.bytes()) and record.can_follow(was, layout) {
      succeeds
        and old input.rest == record.bytes() + input.rest
        and @retired == old @retired + record.retired()
        and (every name: Text {
          @storms.get(name) == record.applied_to_storm(name, (old @storms).get(name))
        })
        and every name: Text {
          @find(name)
            == if name == record.name() { record.applied_to(was) } else { (old self).find(name) }
        }
    }
  }

  kind = input.u8()
  name = input.length_prefixed().utf8() else fail Problem.damaged_catalog
  match kind {
    records.add_kind if not @positions.has(name) => {
      added = read_file(edit input, name, layout)
      @positions[name] = @files.size
      @files.push(added)
    }
    records.shed_kind => {
      edit file = @file_named(name) else fail Problem.damaged_catalog
      if file.shed() is none { fail Problem.damaged_catalog }
    }
    records.mark_kind => {
      edit file = @file_named(name) else fail Problem.damaged_catalog
      file.tags = read_marks(edit input, file.tags.taken)
    }
    records.remove_kind => {
      at = @positions.swap_remove(name) else fail Problem.damaged_catalog
      @files[at] = none
    }
    records.retire_kind if name.is_empty() => @retired.push(read_extent(edit input))
    records.storm_kind if name.size <= max_name_size => @storms[name] = read_storm(edit input)
    records.forget_kind => _ = @storms.swap_remove(name)
    records.grow_kind => {
      edit file = @file_named(name) else fail Problem.damaged_catalog
      if not file.is_whole() { fail Problem.damaged_catalog }
      file.add_layer(read_layer(edit input, layout))
    }
    else => fail Problem.damaged_catalog
  }
}

fn Replay.file_named(self, name: Str) -> edit File? { @files[try @positions.get(name)] }

fn read_file(edit input: Cursor, name: Str, layout: Layout) -> File {
  claim if succeeds { result.name == name }
  claim every file: File {
    if file.name == name
        and can_save(file, layout)
        and (old input.rest).starts_with(file_bytes(file)) {
      succeeds and result == file and old input.rest == file_bytes(file) + input.rest
    }
  }

  taken = read_moment(edit input)
  tags = read_marks(edit input, taken)
  given = input.varint_size()
  kept = input.varint_size()
  if name.size > max_name_size or not (1 <= kept <= given) { fail Problem.damaged_catalog }

  var layers = List<Layer>()
  for done in 0..kept {
    invariant every file: File {
      if can_save(file, layout) and (old input.rest).starts_with(file_bytes(file)) {
        kept == file.layers.size
          and layers == file.layers[..done]
          and old input.rest
            == file_head_bytes(file) + file.layers[..done].flat_map(layer_bytes) + input.rest
      }
    }

    layers.push(read_layer(edit input, layout))
  }

  File.new(name, tags, given, layers)
}

fn read_storm(edit input: Cursor) -> Storm {
  claim every storm: Storm {
    if (old input.rest).starts_with(storm_bytes(storm)) {
      succeeds and result == storm and old input.rest == storm_bytes(storm) + input.rest
    }
  }

  rating = input.u8()
  start = read_moment(edit input)
  end = read_end(edit input)
  if (end else start) < start { fail Problem.damaged_catalog }
  Storm { start, end, rating }
}

fn read_end(edit input: Cursor) -> Moment? {
  claim every end: Moment? {
    if (old input.rest).starts_with(end_bytes(end)) {
      succeeds and result == end and old input.rest == end_bytes(end) + input.rest
    }
  }

  match input.u8() {
    0 => none
    1 => read_moment(edit input)
    else => fail Problem.damaged_catalog
  }
}

fn read_moment(edit input: Cursor) -> Moment {
  claim every moment: Moment {
    if (old input.rest).starts_with(moment_bytes(moment)) {
      succeeds and result == moment and old input.rest == moment_bytes(moment) + input.rest
    }
  }

  Moment.checked_from_micros(input.zigzag_varint()) else fail Problem.damaged_catalog
}

fn read_marks(edit input: Cursor, taken: Moment) -> Tags {
  claim every tags: Tags {
    if (old input.rest).starts_with(marks_bytes(tags)) {
      succeeds
        and result == Tags { ..tags, taken }
        and old input.rest == marks_bytes(tags) + input.rest
    }
  }

  storm = input.u8()
  flags = input.u8()
  if flags > (pinned_flag | survey_flag) { fail Problem.damaged_catalog }
  Tags {
    taken,
    storm,
    is_pinned: (flags & pinned_flag) != 0,
    is_survey: (flags & survey_flag) != 0,
  }
}

fn read_layer(edit input: Cursor, layout: Layout) -> Layer {
  claim every layer: Layer {
    if can_save_layer(layer, layout) and (old input.rest).starts_with(layer_bytes(layer)) {
      succeeds and result == layer and old input.rest == layer_bytes(layer) + input.rest
    }
  }

  size = input.varint_size()
  checksum = input.le32()
  Layer { size, checksum, extents: read_extents(edit input, layout.blocks_for(size)) }
}

fn read_extents(edit input: Cursor, blocks: Size) -> List<Extent> {
  claim every all: List<Extent> {
    if blocks_in(all) == blocks and (old input.rest).starts_with(all.flat_map(extent_bytes)) {
      succeeds and result == all and old input.rest == all.flat_map(extent_bytes) + input.rest
    }
  }

  var extents = List<Extent>(), left = blocks
  while left > 0 {
    decreases left
    invariant every all: List<Extent> {
      if blocks_in(all) == blocks and (old input.rest).starts_with(all.flat_map(extent_bytes)) {
        extents.size <= all.size
          and extents == all[..extents.size]
          and left == blocks_in(all[extents.size..])
          and old input.rest == all[..extents.size].flat_map(extent_bytes) + input.rest
      }
    }

    extent = read_extent(edit input)
    if extent.count > left { fail Problem.damaged_catalog }
    extents.push(extent)
    left -= extent.count
  }

  extents
}

fn read_extent(edit input: Cursor) -> Extent {
  claim every extent: Extent {
    if (old input.rest).starts_with(extent_bytes(extent)) {
      succeeds and result == extent and old input.rest == extent_bytes(extent) + input.rest
    }
  }

  start = u32.of(input.varint()) else fail Problem.damaged_catalog
  count = u32.of(input.varint()) else fail Problem.damaged_catalog
  if count == 0 { fail Problem.damaged_catalog }
  Extent { start, count }
}
