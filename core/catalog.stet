// Every file, with the free space and the ranking that follow from them. It never touches the card.

import ./file { File, Tags }
import ./policy { Policy }
import ./ranking { FileId, Ranking }
import ./space { Extent, FreeSpace }

// A layer that was dropped to make room. The essential layer would be number 0.
pub data Shed { name: Text, layer: Size }

pub type Catalog {
  pub readonly files: Map<FileId, File> = Map(),
  ids: Map<Text, FileId> = Map(),
  next_id: Int = 0,
  pub readonly space: FreeSpace,
  ranking: Ranking,
  pub readonly sheddable_blocks: Int = 0,
}
  // So a new file never takes the place of another.
  claim every id, _ in @files { Int(id) < @next_id }

// Takes files with different names, in the order that they were written. Returns none if they share
// a block, or use one that isn't there.
pub fn Catalog.of(take files: List<File>, block_count: u32, policy: Policy) -> Catalog? {
  var used = List<Extent>()
  for file in files {
    for layer in file.layers { used.extend(layer.extents) }
  }

  space = try FreeSpace.around(used, block_count)
  var catalog = Catalog { space, ranking: Ranking.new(policy) }
  for file in take files { catalog.add(file) }
  catalog
}

pub fn Catalog.find(self, name: Str) -> read File? { @files.get(try @ids.get(name)) }

// The files' ids, in the order that they were written.
pub fn Catalog.ids_in_order(self) -> List<FileId> {
  var ids = @files.keys()
  ids.sort_by_int(id => Int(id))
  ids
}

// The blocks that would be free if everything that may be shed were.
pub fn Catalog.available_blocks(self) -> Int { @space.blocks + @sheddable_blocks }

// Sheds the lowest-valued layer until `blocks` are free, and returns what went, in order.
pub fn Catalog.make_room(edit self, blocks: Int) -> List<Shed> {
  require blocks <= @available_blocks()
  claim @space.blocks >= blocks
  claim if old @space.blocks >= blocks { result.is_empty() and identical(self, old self) }
  claim @is_thinned_from(old self)

  var shed = List<Shed>()
  while @space.blocks < blocks { shed.push(@shed_lowest()) }

  shed
}

fn Catalog.shed_lowest(edit self) -> Shed {
  claim @is_thinned_from(old self)

  id = @ranking.lowest() else panic("a sheddable block is in some ranked layer")
  edit file = @files[id]
  layer = file.shed() else panic("the ranking only offers a file that can shed")
  @ranking.update(id, file)
  @sheddable_blocks -= layer.blocks()
  for extent in layer.extents { @space.release(extent) }
  Shed { name: file.name, layer: file.layers.size }
}

// Takes free blocks for a layer of a file that's about to be added.
pub fn Catalog.allocate(edit self, blocks: Size) -> List<Extent> {
  require blocks <= @space.blocks

  @space.allocate(blocks)
}

// Adds a file whose blocks have been allocated.
pub fn Catalog.add(edit self, take file: File) {
  require not @ids.has(file.name)
  claim every id, kept in old @files { @files.get(id) == kept }

  id = FileId(@next_id)
  @next_id += 1
  @ids[file.name] = id
  @sheddable_blocks += file.sheddable_blocks()
  @ranking.update(id, file)
  @files[id] = file
}

// Changes the tags of a file that's here, apart from `taken`.
pub fn Catalog.mark(edit self, name: Str, tags: Tags) {
  id = @ids[name]
  edit file = @files[id]
  if tags.taken != file.tags.taken { panic("a file keeps its place in time") }
  @sheddable_blocks -= file.sheddable_blocks()
  file.tags = tags
  @sheddable_blocks += file.sheddable_blocks()
  @ranking.update(id, file)
}

// Removes a file that's here, and frees its blocks.
pub fn Catalog.remove(edit self, name: Str) {
  id = @ids.swap_remove(name) else panic("the caller found the file")
  file = @files.swap_remove(id) else panic("every name's id has a file")
  @sheddable_blocks -= file.sheddable_blocks()
  @ranking.remove(id, file)
  for layer in file.layers {
    for extent in layer.extents { @space.release(extent) }
  }
}

// Whether every file of `before` is still here, having lost only what File.shed may take.
pub spec fn Catalog.is_thinned_from(self, before: Catalog) -> Bool {
  every id, file in before.files { @files.get(id) is some(now) and now.is_thinned_from(file) }
}

// Whether every file of `before` is still here, with all the layers that it had.
pub spec fn Catalog.keeps_layers_of(self, before: Catalog) -> Bool {
  every id, file in before.files { @files.get(id) is some(now) and now.layers == file.layers }
}
