// For proofs: the records that a catalog is saved as, their bytes, and what they leave.

import leb128
import ./file { File, Layer, Tags }
import ./layout { Layout }
import ./space { Extent, blocks_in }
import ./storm { Storm, Storms }

pub spec type Record =
  | add(File)
  | shed(Text)
  | mark(Text, Tags)
  | remove(Text)
  | retire(Extent)
  | storm(Text, Storm)
  | forget(Text)
  | grow(Text, Layer)

pub spec fn Record.bytes(self) -> [u8] {
  match self {
    :add(file) => [1] + name_bytes(file.name) + file_bytes(file)
    :shed(name) => [2] + name_bytes(name)
    :mark(name, tags) => [3] + name_bytes(name) + marks_bytes(tags)
    :remove(name) => [4] + name_bytes(name)
    :retire(extent) => [5] + name_bytes("") + extent_bytes(extent)
    :storm(name, storm) => [6] + name_bytes(name) + storm_bytes(storm)
    :forget(name) => [7] + name_bytes(name)
    :grow(name, layer) => [8] + name_bytes(name) + layer_bytes(layer)
  }
}

pub spec fn name_bytes(name: Str) -> [u8] { leb128.encoding(name.size) + name.bytes }

pub spec fn file_bytes(file: File) -> [u8] {
  file_head_bytes(file) + file.layers.flat_map(layer_bytes)
}

pub spec fn file_head_bytes(file: File) -> [u8] {
  moment_bytes(file.tags.taken)
    + marks_bytes(file.tags)
    + leb128.encoding(file.layers_given)
    + leb128.encoding(file.layers.size)
}

pub spec fn marks_bytes(tags: Tags) -> [u8] {
  [tags.storm, u8(Int(tags.is_pinned) + 2 * Int(tags.is_survey))]
}

pub spec fn layer_bytes(layer: Layer) -> [u8] {
  layer_head_bytes(layer) + layer.extents.flat_map(extent_bytes)
}

pub spec fn layer_head_bytes(layer: Layer) -> [u8] {
  leb128.encoding(layer.size) + layer.checksum.le_bytes()
}

pub spec fn extent_bytes(extent: Extent) -> [u8] {
  leb128.encoding(extent.start) + leb128.encoding(extent.count)
}

pub spec fn storm_bytes(storm: Storm) -> [u8] {
  [storm.rating] + moment_bytes(storm.start) + end_bytes(storm.end)
}

pub spec fn end_bytes(end: Moment?) -> [u8] {
  if end is some(moment) { [1] + moment_bytes(moment) } else { [0] }
}

pub spec fn moment_bytes(moment: Moment) -> [u8] { leb128.encoding(leb128.zigzag(moment.micros())) }

// A record has no count of extents, so a layer has to have just the blocks that its size needs.
pub spec fn can_save_layer(layer: Layer, layout: Layout) -> Bool {
  blocks_in(layer.extents) == max(layer.size.ceil_div(layout.block_size), 1)
}

pub spec fn can_save(file: File, layout: Layout) -> Bool {
  file.name.size <= 64 and every layer in file.layers { can_save_layer(layer, layout) }
}

// The name of the file that it's about.
pub spec fn Record.name(self) -> Text {
  match self {
    :add(file) => file.name
    :shed(name) | :mark(name, _) | :remove(name) | :grow(name, _) => name
    :retire(_) | :storm(_, _) | :forget(_) => ""
  }
}

// Whether the record makes sense, if the file with its name is `was`.
pub spec fn Record.can_follow(self, was: File?, layout: Layout) -> Bool {
  match self {
    :add(file) => was is none and can_save(file, layout)
    :shed(_) => was is some(file) and not file.tags.is_pinned and file.layers.size > 1
    :mark(_, _) | :remove(_) => was is not none
    :retire(_) | :forget(_) => true
    :storm(name, _) => name.size <= 64
    :grow(_, layer) =>
      was is some(file) and file.with_layer(layer) is not none and can_save_layer(layer, layout)
  }
}

// What the record makes of the file with its name.
pub spec fn Record.applied_to(self, was: File?) -> File? {
  match self {
    :add(file) => file
    :shed(_) => (try was).without_finest_layer()
    :mark(_, tags) => (try was).with_marks(tags)
    :grow(_, layer) => (try was).with_layer(layer)
    :remove(_) => none
    :retire(_) | :storm(_, _) | :forget(_) => was
  }
}

// What the record makes of the storm with this name.
pub spec fn Record.applied_to_storm(self, name: Str, was: Storm?) -> Storm? {
  match self {
    :storm(own, storm) if own == name => storm
    :forget(own) if own == name => none
    else => was
  }
}

pub spec fn Record.retired(self) -> [Extent] {
  if self is :retire(extent) { [extent] } else { [] }
}

pub spec fn retired_by(records: [Record]) -> [Extent] {
  records.flat_map(record => record.retired())
}

// Records, in the order that they were saved.
pub spec data History { records: List<Record> }

pub spec fn bytes_of(records: [Record]) -> [u8] { records.flat_map(record => record.bytes()) }

pub spec fn file_after(records: [Record], name: Str) -> File? {
  claim if result is some(file) { file.name == name }

  last = records.last() else return none
  was = file_after(records[..records.size - 1], name)
  if last.name() == name { last.applied_to(was) } else { was }
}

pub spec fn storm_after(records: [Record], name: Str) -> Storm? {
  last = records.last() else return none
  last.applied_to_storm(name, storm_after(records[..records.size - 1], name))
}

// Whether these are the history's bytes, and each of its records makes sense where it stands.
pub spec fn History.is_saved_as(self, bytes: [u8], layout: Layout) -> Bool {
  bytes == bytes_of(@records) and every i, record in @records {
    record.can_follow(file_after(@records[..i], record.name()), layout)
  }
}

// Whether `files` has each file that the history leaves, and no other.
pub spec fn History.leaves(self, files: [File]) -> Bool {
  (every file in files { file_after(@records, file.name) == file }) and every name: Text {
    if file_after(@records, name) is some(file) { files.has(file) }
  }
}

pub spec fn History.leaves_storms(self, storms: Storms) -> Bool {
  every name: Text { storms.get(name) == storm_after(@records, name) }
}

pub spec fn History.then(self, record: Record) -> History {
  History { records: @records + [record] }
}

pub proof fn History.grows(self, record: Record, bytes: [u8], layout: Layout) {
  require @is_saved_as(bytes, layout),
    record.can_follow(file_after(@records, record.name()), layout)
  claim @then(record).is_saved_as(bytes + record.bytes(), layout)
}

pub proof fn History.leaves_what_can_be_saved(
  self,
  done: Int,
  name: Str,
  bytes: [u8],
  layout: Layout,
) {
  require @is_saved_as(bytes, layout), 0 <= done <= @records.size
  decreases done
  claim if file_after(@records[..done], name) is some(file) { can_save(file, layout) }
  claim storm_after(@records[..done], name) is none or name.size <= 64

  if done > 0 { @leaves_what_can_be_saved(done - 1, name, bytes, layout) }
}
