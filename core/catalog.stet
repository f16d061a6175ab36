// Every file and storm, with the free space and the ranking that follow from them. It never touches
// the card.

import ./file { File, FileId, Layer, Tags, extents_of }
import ./pairs { Pair }
import ./policy { Policy }
import ./ranking { Ranking }
import ./space { Extent, FreeSpace, are_apart_within, blocks_in, times_covered, without_block }
import ./storm { Storm, Storms, max_storms }
import ./value { goes_first, is_in_pair, is_paired }

// A layer that was dropped to make room. The essential layer would be number 0.
pub data Shed { name: Text, layer: Size }

pub type Catalog {
  pub readonly files: Map<FileId, File> = Map(),
  ids: Map<Text, FileId> = Map(),
  next_id: Int = 0,
  pub readonly storms: Storms,
  pub readonly space: FreeSpace,
  ranking: Ranking,
  pub readonly sheddable_blocks: Int = 0,

  // Blocks that refuse writes, and are never used again.
  pub readonly retired: List<Extent>,
  pub readonly block_count: u32,

  // What has been allocated for files or layers that are still to be added.
  pub readonly reserved: ProofOnly<List<Extent>>,
}
  // So a new file never takes the place of another.
  claim every id, _ in @files { Int(id) < @next_id }
  // A name finds its own file, and no other.
  claim every id, file in @files { @ids.get(file.name) == id }
  claim every name, id in @ids { @files.get(id) is some(file) and file.name == name }
  // Each block of the card is in exactly one place: a layer, the free space, the reserve or the
  // retired blocks.
  claim every block: Int {
    times_held(@files, block)
        + @space.times_free(block)
        + times_covered(@reserved, block)
        + times_covered(@retired, block)
      == Int(0 <= block < @block_count)
  }
  // The running counts agree with the files.
  claim @space.blocks + total_blocks(@files) + blocks_in(@reserved) + blocks_in(@retired)
    == @block_count
  claim @sheddable_blocks == total_blocks(@files) - protected_blocks(@files)
  claim @storms.size <= max_storms(@block_count)
  // The ranking is never out of date.
  claim @ranking.is_up_to_date(@files, @storms)
  claim every method {
    @policy() == (old self).policy() and @block_count == old @block_count
  }
  claim every method except [retire] { @retired == old @retired }
  claim every method except [record_storm, forget_storm] { identical(@storms, old @storms) }

pub spec fn Catalog.policy(self) -> Policy { @ranking.policy }

// The number of extents, in all the files, that have this block.
pub spec fn times_held(files: Map<FileId, File>, block: Int) -> Int {
  claim result >= 0
  claim every _, file in files { times_covered(extents_of(file.layers), block) <= result }

  files.values().sum(file => times_covered(extents_of(file.layers), block))
}

spec fn layer_count(files: Map<FileId, File>) -> Int {
  claim result >= 0

  files.values().sum(file => file.layers.size)
}

spec fn total_blocks(files: Map<FileId, File>) -> Int {
  files.values().sum(file => file.total_blocks())
}

pub spec fn protected_blocks(files: Map<FileId, File>) -> Int {
  claim 0 <= result <= total_blocks(files)

  files.values().sum(file => file.protected_blocks())
}

// Takes files with different names, in the order that they were written. Returns none if they share
// a block, or use one that's retired or isn't there, or if there are too many storms.
pub fn Catalog.of(
  take files: List<File>,
  retired: [Extent],
  block_count: u32,
  policy: Policy,
  storms: Storms = Map(),
) -> Catalog? {
  claim if result is some(catalog) {
    catalog.block_count == block_count
      and catalog.reserved.is_empty()
      and catalog.retired == retired
      and identical(catalog.storms, storms)
      and catalog.policy() == policy
  }

  claim if result is some(catalog) { catalog.has_just(files) }
  claim if storms.size <= max_storms(block_count)
      and are_apart_within(retired + files.flat_map(file => extents_of(file.layers)), block_count) {
    result is not none
  }

  if storms.size > max_storms(block_count) { return none }
  var used = copy retired
  for done, file in files {
    invariant used == retired + files[..done].flat_map(each => extents_of(each.layers))

    for layer in file.layers { used.extend(layer.extents) }
  }

  space = try FreeSpace.around(used, block_count)
  var catalog = Catalog {
    storms,
    space,
    ranking: Ranking.new(policy),
    retired,
    block_count,
    reserved: proof_only(files.flat_map(file => extents_of(file.layers))),
  }

  catalog.files.reserve(files.size)
  catalog.ids.reserve(files.size)
  for done, file in take files {
    invariant catalog.block_count == block_count
      and catalog.policy() == policy
      and catalog.retired == retired
      and identical(catalog.storms, storms)
    invariant catalog.has_just((old files)[..done])
    invariant catalog.reserved == (old files)[done..].flat_map(each => extents_of(each.layers))

    catalog.add(file)
  }

  catalog
}

pub fn Catalog.find(self, name: Str) -> read File? { @files.get(try @ids.get(name)) }

pub spec fn Catalog.id_of(self, name: Str) -> FileId? { @ids.get(name) }

// The files' ids, in the order that they were written.
pub fn Catalog.ids_in_order(self) -> List<FileId> {
  claim every id: FileId { result.has(id) == @files.has(id) }
  claim result.all_distinct(id => id)

  var ids = @files.keys()
  ids.sort_by_int(id => Int(id))
  ids
}

pub fn Catalog.pair_of(self, storm: Storm) -> Pair {
  claim result.is_of(storm, @files)

  pairs.pair_of(@ranking, storm)
}

// The blocks that would be free if everything that may be shed were.
pub fn Catalog.available_blocks(self) -> Int {
  claim result
    == @block_count - protected_blocks(@files) - blocks_in(@reserved) - blocks_in(@retired)

  @space.blocks + @sheddable_blocks
}

// Sheds the lowest-valued layer until `blocks` are free, and returns what went, in order.
pub fn Catalog.make_room(edit self, blocks: Int) -> List<Shed> {
  require blocks <= @available_blocks()
  claim @space.blocks >= blocks
  claim if old @space.blocks >= blocks { result.is_empty() and identical(self, old self) }
  claim @is_thinned_from(old self)
  claim @made_room(blocks, old self, result)
  claim terminates

  var shed = List<Shed>()
  spec var stages = Stages { all: [self] }
  while @space.blocks < blocks {
    invariant stages.lead(old self, self, shed, blocks)
    decreases layer_count(@files)

    shed.push(@shed_lowest())
    spec stages = Stages { all: stages.all + [self] }
  }

  shed
}

// Like `make_room`, but this file counts as pinned meanwhile. So it sheds nothing, and still has
// its part in other files' values and in the pairs.
pub fn Catalog.make_room_beside(edit self, name: Str, blocks: Int) -> List<Shed> {
  proved require @find(name) is some(file)
    and blocks <= @available_blocks() - file.sheddable_blocks()
  claim @space.blocks >= blocks
  claim @is_thinned_from(old self) and @find(name) == (old self).find(name)
  claim @made_room_beside(name, blocks, old self, result)

  tags = @files[@ids[name]].tags
  @mark(name, Tags { ..tags, is_pinned: true })
  spec pinned = self

  // The pin takes just the file's own layers out of the room, so `make_room` accepts this call.
  prove blocks <= @available_blocks()
  shed = @make_room(blocks)
  spec thinned = self
  @mark(name, tags)
  prove pinned.pins(name, old self)
    and thinned.made_room(blocks, pinned, shed)
    and thinned.pins(name, self)
  shed
}

fn Catalog.shed_lowest(edit self) -> Shed {
  proved require @sheddable_blocks > 0
  claim @is_thinned_from(old self)
  claim @shed_one(old self, result)
  claim layer_count(@files) < layer_count(old @files)
    and @available_blocks() == (old self).available_blocks()

  // Neither panic can be reached, which would turn away a write that fits.
  prove @ranking.lowest() is some(lowest)
      and @files.get(lowest) is some(found)
      and found.can_shed() by {
    if every _, each in @files { not each.can_shed() } {
      sum_same(@files.values(), each => each.total_blocks(), each => each.protected_blocks())
    }
  }

  id = @ranking.lowest() else panic("a sheddable block is in some ranked layer")
  edit file = @files[id]
  layer = file.shed() else panic("the ranking only offers a file that can shed")
  @sheddable_blocks -= layer.blocks()
  prove extents_of((old @files)[id].layers) == extents_of(file.layers) + layer.extents
  prove every block: Int {
    times_covered(layer.extents, block) <= times_held(old @files, block)
  }

  @space.release_all(layer.extents)
  gone = Shed { name: file.name, layer: file.layers.size }
  taken = file.tags.taken
  pairs.rank_again(edit @ranking, (taken, id), @files, @storms, proof_only(old @files))
  gone
}

// Takes free blocks for a layer that's about to be added.
pub fn Catalog.allocate(edit self, blocks: Size) -> List<Extent> {
  require blocks <= @space.blocks
  claim terminates
  claim blocks_in(result) == blocks and @reserved == old @reserved + result

  extents = @space.allocate(blocks)
  @reserved = proof_only(@reserved + extents)
  extents
}

// Gives up a block that was allocated, for good.
pub fn Catalog.retire(edit self, block: u32) -> Extent {
  proved require times_covered(@reserved, block) > 0
  claim result == Extent { start: block, count: 1 } and @retired == old @retired + [result]
  claim every other: Int {
    other == block or times_covered(@reserved, other) == times_covered(old @reserved, other)
  }

  extent = Extent { start: block, count: 1 }
  @retired.push(extent)
  @reserved = proof_only(without_block(@reserved, block))
  extent
}

// Adds a file whose blocks have been allocated.
pub fn Catalog.add(edit self, take file: File) {
  require not @ids.has(file.name)
  proved require extents_of(file.layers).is_prefix_of(@reserved)
  claim old @reserved == extents_of(file.layers) + @reserved
  claim every id, kept in old @files { @files.get(id) == kept }
  claim @find(file.name) == file and (old self).find(file.name) is none
  claim @differs_only_in(file.name, old self)

  id = FileId(@next_id)
  @next_id += 1
  @ids[file.name] = id
  @sheddable_blocks += file.sheddable_blocks()
  @reserved = proof_only(@reserved[extents_of(file.layers).size..])
  taken = file.tags.taken
  @files[id] = file
  pairs.rank_again(edit @ranking, (taken, id), @files, @storms, proof_only(old @files))
}

// Gives a layer whose blocks have been allocated to a whole file that's here.
pub fn Catalog.add_layer(edit self, name: Str, take layer: Layer) {
  proved require @reserved == layer.extents
  claim @reserved.is_empty() and @differs_only_in(name, old self)
  claim (old self).find(name) is some(was)
    and was.is_whole()
    and @find(name) == was.with_layer(layer)
  claim @is_grown_from(name, old self)

  id = @ids[name]
  edit file = @files[id]
  if not file.tags.is_pinned { @sheddable_blocks += layer.blocks() }
  @reserved = proof_only([])
  file.add_layer(layer)
  taken = file.tags.taken
  pairs.rank_again(edit @ranking, (taken, id), @files, @storms, proof_only(old @files))
}

// Changes the tags of a file that's here, apart from `taken`.
pub fn Catalog.mark(edit self, name: Str, tags: Tags) {
  claim @differs_only_in(name, old self) and @keeps_layers_of(old self)
  claim (old self).find(name) is some(was) and @find(name) == was.with_marks(tags)
  claim @find(name)?.tags == tags

  id = @ids[name]
  edit file = @files[id]
  if tags.taken != file.tags.taken { panic("a file keeps its place in time") }
  @sheddable_blocks -= file.sheddable_blocks()
  file.tags = tags
  @sheddable_blocks += file.sheddable_blocks()
  pairs.rank_again(edit @ranking, (tags.taken, id), @files, @storms, proof_only(old @files))
}

// Removes a file that's here, and frees its blocks.
pub fn Catalog.remove(edit self, name: Str) {
  require @ids.has(name)
  claim @differs_only_in(name, old self) and @find(name) is none

  id = @ids.swap_remove(name) else panic("the caller found the file")
  file = @files.swap_remove(id) else panic("every name's id has a file")
  @sheddable_blocks -= file.sheddable_blocks()
  pairs.rank_again(edit @ranking, (file.tags.taken, id), @files, @storms, proof_only(old @files))
  prove every block: Int {
    @space.times_free(block) + times_covered(extents_of(file.layers), block) <= 1
  }

  for done, layer in file.layers {
    invariant @space.blocks == old @space.blocks + blocks_in(extents_of(file.layers[..done]))
    invariant every block: Int {
      @space.times_free(block)
        == (old @space).times_free(block) + times_covered(extents_of(file.layers[..done]), block)
    }

    prove extents_of(file.layers)
      == extents_of(file.layers[..done]) + layer.extents + extents_of(file.layers[done + 1..])
    @space.release_all(layer.extents)
  }
}

pub fn Catalog.has_room_for_storm(self, name: Str) -> Bool {
  @storms.has(name) or @storms.size < max_storms(@block_count)
}

// Adds a storm, or replaces the one with this name.
pub fn Catalog.record_storm(edit self, name: Str, storm: Storm) {
  require @has_room_for_storm(name)
  claim @storms.get(name) == storm and @differs_only_in_storm(name, old self)

  @forget_storm(name)
  spec others = @storms
  @storms[name] = storm
  pairs.rate_for_storm(edit @ranking, storm, @files, @storms, proof_only(others))
}

// Drops the storm with this name, if there is one.
pub fn Catalog.forget_storm(edit self, name: Str) {
  claim not @storms.has(name) and @differs_only_in_storm(name, old self)

  storm = @storms.swap_remove(name) else return
  pairs.rate_for_storm(edit @ranking, storm, @files, @storms, proof_only(old @storms))
}

// Whether this is what `before` becomes by losing the layers in `shed`, in order. Each was the
// first to go at the time, and went while fewer than `blocks` were free.
pub spec fn Catalog.made_room(self, blocks: Int, before: Catalog, shed: [Shed]) -> Bool {
  opaque

  any stages: Stages { stages.lead(before, self, shed, blocks) }
}

// Whether `shed` went just as it would have if this file were pinned, and the file is as it was.
pub spec fn Catalog.made_room_beside(
  self,
  name: Str,
  blocks: Int,
  before: Catalog,
  shed: [Shed],
) -> Bool {
  opaque

  @find(name) == before.find(name) and any pinned: Catalog {
    any thinned: Catalog {
      pinned.pins(name, before)
        and thinned.made_room(blocks, pinned, shed)
        and thinned.pins(name, self)
    }
  }
}

// Whether this is `other` with one file pinned.
pub spec fn Catalog.pins(self, name: Str, other: Catalog) -> Bool {
  other.find(name) is some(file)
    and @find(name) == file.with_marks(Tags { ..file.tags, is_pinned: true })
    and @differs_only_in(name, other)
    and @ids == other.ids
    and @space.blocks == other.space.blocks
    and @retired == other.retired
    and identical(@storms, other.storms)
    and @policy() == other.policy()
}

// A catalog before it sheds anything, and after each layer.
pub spec data Stages { all: List<Catalog> }

pub spec fn Stages.lead(self, from: Catalog, to: Catalog, shed: [Shed], blocks: Int) -> Bool {
  @all.size == shed.size + 1
    and identical(@all[0], from)
    and identical(@all[shed.size], to)
    and every i in 0..shed.size {
      @all[i].space.blocks < blocks and @all[i + 1].shed_one(@all[i], shed[i])
    }
}

// Whether this is `before` without one layer, which is `gone` and was the first to go.
pub spec fn Catalog.shed_one(self, before: Catalog, gone: Shed) -> Bool {
  opaque

  before.ids.get(gone.name) is some(id)
    and goes_first(before.files, before.storms, id, before.policy())
    and before.files.get(id) is some(was)
    and @files.get(id) is some(now)
    and now.is_thinned_from(was)
    and now.layers.size == gone.layer == was.layers.size - 1
    and @differs_only_in(gone.name, before)
    and @ids == before.ids
    and @reserved == before.reserved
    and @retired == before.retired
    and identical(@storms, before.storms)
    and @block_count == before.block_count
    and @policy() == before.policy()
}

// However the storms are rated, a "before" or an "after" only loses a layer once each file that's
// in no pair is pinned, or down to its essential layer.
pub proof fn Catalog.spares_pairs(self, before: Catalog, gone: Shed, id: FileId, storm_name: Text) {
  require @shed_one(before, gone)
  claim if before.storms.get(storm_name) is some(storm)
      and before.files.get(id) is some(survey)
      and is_in_pair(before.files, storm, id, survey)
      and @find(survey.name) != survey {
    every other_id, other in before.files {
      is_paired(before.files, before.storms, other_id, other)
        or other.tags.is_pinned
        or other.layers.size == 1
    }
  }

  unfold @shed_one(before, gone)
}

// Whether every file of `before` is still here, having lost only what File.shed may take.
pub spec fn Catalog.is_thinned_from(self, before: Catalog) -> Bool {
  every id, file in before.files { @files.get(id) is some(now) and now.is_thinned_from(file) }
}

// Like `is_thinned_from`, except that this file has lost no layer, and may have gained some.
pub spec fn Catalog.is_grown_from(self, name: Str, before: Catalog) -> Bool {
  every id, file in before.files {
    @files.get(id) is some(now)
      and if file.name == name { now.is_grown_from(file) } else { now.is_thinned_from(file) }
  }
}

// Whether every file of `before` is still here, with all the layers that it had.
pub spec fn Catalog.keeps_layers_of(self, before: Catalog) -> Bool {
  every id, file in before.files { @files.get(id) is some(now) and now.layers == file.layers }
}

// Whether every file of `before` still has its essential layer, and a pinned one all of its layers.
pub spec fn Catalog.keeps_protected_layers_of(self, before: Catalog) -> Bool {
  every _, file in before.files {
    @find(file.name) is some(now)
      and now.layers[0] == file.layers[0]
      and (not file.tags.is_pinned or file.layers.is_prefix_of(now.layers))
  }
}

// Whether every other name has the same file as before, or still has none.
pub spec fn Catalog.differs_only_in(self, name: Str, before: Catalog) -> Bool {
  every other: Text { other == name or @find(other) == before.find(other) }
}

// Whether the files, the room for more and every other storm are as they were before.
pub spec fn Catalog.differs_only_in_storm(self, name: Str, before: Catalog) -> Bool {
  identical(@files, before.files)
    and @has_same_files_as(before)
    and @space.blocks == before.space.blocks
    and @sheddable_blocks == before.sheddable_blocks
    and every other: Text {
      other == name or @storms.get(other) == before.storms.get(other)
    }
}

// Whether this block is in a layer of a file that had it in `before` too.
pub spec fn Catalog.still_holds(self, block: Int, before: Catalog) -> Bool {
  any id, file in @files {
    before.files.get(id) is some(was)
      and times_covered(extents_of(was.layers), block) > 0
      and times_covered(extents_of(file.layers), block) > 0
  }
}

pub spec fn Catalog.has_same_files_as(self, other: Catalog) -> Bool {
  every name: Text { @find(name) == other.find(name) }
}

// Whether it has each of these files, and no other.
pub spec fn Catalog.has_just(self, files: [File]) -> Bool {
  (every file in files { @find(file.name) == file }) and every name: Text {
    if @find(name) is some(file) { files.has(file) }
  }
}
