// A file's layers, and the only ways that it can gain or lose one.

import crc { crc32c }
import ./space { Extent, blocks_in }

// Files are numbered in the order that they were written.
pub type FileId = distinct Int

// What the caller says about a file.
pub data Tags {
  // When the picture was taken. A file's age counts from here.
  taken: Moment,

  // How much the storm in it matters, from 0 for calm weather. The default policy suits 0 to 10.
  storm: u8 = 0,

  // A pinned file keeps all its layers.
  is_pinned: Bool = false,

  // Set this to false for a file, such as a log, whose detail is no substitute for its neighbors'.
  is_survey: Bool = true,
}

// A layer starts on a block of its own, so it can be freed without touching any other.
pub data Layer { size: Size, checksum: u32, extents: List<Extent> }

pub fn Layer.blocks(self) -> Int {
  claim result == blocks_in(@extents)

  @extents.sum(extent => Int(extent.count))
}

pub spec fn Layer.matches(self, bytes: [u8]) -> Bool {
  @size == bytes.size and @checksum == crc32c(0, bytes)
}

pub spec fn extents_of(layers: [Layer]) -> [Extent] { layers.flat_map(layer => layer.extents) }

pub type File {
  pub readonly name: Text,
  pub tags: Tags,

  // How many layers the caller gave, including any that have gone since.
  pub readonly layers_given: Size,

  // The essential layer, and then the optional ones from coarsest to finest.
  pub readonly layers: List<Layer>,
} where 1 <= layers.size <= layers_given

pub fn File.new(take name: Text, tags: Tags, layers_given: Size, take layers: List<Layer>) -> File {
  require 1 <= layers.size <= layers_given

  File { name, tags, layers_given, layers }
}

pub fn File.can_shed(self) -> Bool { not @tags.is_pinned and @layers.size > 1 }

pub fn File.is_whole(self) -> Bool { @layers.size == @layers_given }

// A file that never had optional layers has no detail to stand in for a neighbor's.
pub fn File.is_full_survey(self) -> Bool { @tags.is_survey and @layers_given > 1 and @is_whole() }

// The blocks that shedding could free.
pub fn File.sheddable_blocks(self) -> Int {
  claim result == @total_blocks() - @protected_blocks()

  if @tags.is_pinned { 0 } else { @layers[1..].sum(layer => layer.blocks()) }
}

pub spec fn File.total_blocks(self) -> Int { blocks_in(extents_of(@layers)) }

// The blocks of the essential layer, or of every layer if the file is pinned.
pub spec fn File.protected_blocks(self) -> Int {
  claim 0 <= result <= @total_blocks()

  prove extents_of(@layers) == @layers[0].extents + extents_of(@layers[1..])

  if @tags.is_pinned { @total_blocks() } else { blocks_in(@layers[0].extents) }
}

// Removes and returns the finest layer, unless it's essential or the file is pinned.
pub fn File.shed(edit self) -> Layer? {
  claim (result is none) == (old @tags.is_pinned or old @layers.size == 1)
  claim if result is some(layer) {
    old @layers == @layers + [layer]
  } else {
    @layers == old @layers
  }

  claim @is_thinned_from(old self)

  if not @can_shed() { return none }
  @layers.pop()
}

// Only a whole file can take a layer, since in any other it would come after a gap.
pub fn File.add_layer(edit self, take layer: Layer) {
  require @is_whole()
  claim self == (old self).with_layer(layer)

  @layers_given += 1
  @layers.push(layer)
}

// The file with one more layer, if it can take one.
pub spec fn File.with_layer(self, layer: Layer) -> File? {
  if @layers.size != @layers_given or @layers.size >= Size.max_items() { return none }
  File { ..self, layers_given: @layers_given + 1, layers: @layers + [layer] }
}

pub spec fn File.without_finest_layer(self) -> File {
  if @layers.size == 1 { self } else { File { ..self, layers: @layers[..@layers.size - 1] } }
}

// The file with these tags, apart from `taken`.
pub spec fn File.with_marks(self, tags: Tags) -> File {
  File { ..self, tags: Tags { ..tags, taken: @tags.taken } }
}

// Whether this is `before` with nothing lost but optional layers from its end, and none if pinned.
pub spec fn File.is_thinned_from(self, before: File) -> Bool {
  @name == before.name
    and @tags == before.tags
    and @layers_given == before.layers_given
    and 1 <= @layers.size <= before.layers.size
    and @layers == before.layers[..@layers.size]
    and (not before.tags.is_pinned or @layers.size == before.layers.size)
}

// Whether this is `before`, with any new layers after all those that it had.
pub spec fn File.is_grown_from(self, before: File) -> Bool {
  @name == before.name and @tags == before.tags and before.layers.is_prefix_of(@layers)
}
