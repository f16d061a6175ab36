// A file system whose files thin with age. A file is an essential layer and then optional layers of
// finer detail, and a full card makes room by dropping the optional layers that are worth least.
//
// Each call works on the nearest provider of `card.Card`, which has to be the card that the volume
// was mounted from. A change checks that first. A call that returns has been saved, whenever the
// power fails afterward.

pub module

import ./card { Card }
import ./core/catalog { Catalog, times_held }
import ./core/contents
import ./core/file { File, FileId, Layer, extents_of }
import ./core/history { Record }
import ./core/journal { Journal, has_card_failed }
import ./core/layout { Layout }
import ./core/pairs { Pair }
import ./core/policy
import ./core/problem
import ./core/records
import ./core/saved { is_saved_in }
import ./core/sectors { has_card_refused }
import ./core/space { Extent, blocks_in, times_covered }
import ./core/storm { Storm }

pub type BlockSize = layout.BlockSize
pub type Policy = policy.Policy
pub type Problem = problem.Problem
pub type Shed = catalog.Shed
pub type Shortfall = problem.Shortfall
pub type Span = policy.Span
pub type Tags = file.Tags

// In bytes.
pub const max_name_size = records.max_name_size

pub data FileInfo {
  name: Text,
  tags: Tags,

  // The size in bytes of each layer that's left, starting with the essential one.
  layer_sizes: List<Size>,

  // How many layers the file was given, in its write and since.
  layers_given: Size,
}

pub data StormInfo {
  name: Text,
  start: Moment,

  // It has none while it's still going on.
  end: Moment?,
  rating: u8,

  // The names of the last fully detailed survey before its start, and the first after its end.
  before: Text?,
  after: Text?,
}

// What a write or `add_layer` did. `layers_stored` is how many layers the file now has, and `shed`
// has those that other files lost, in the order that they went.
pub data Receipt { layers_stored: Size, shed: List<Shed> }

// Counts of blocks. The bad ones were retired for refusing writes. The rest, if they're neither
// free nor sheddable, are essential or pinned.
pub data Usage { block_size: BlockSize, total: Int, free: Int, sheddable: Int, bad: Int = 0 }

// A mounted card. It can't be copied, since two would give out the same blocks. It needs no
// closing.
pub unique type Volume {
  layout: Layout,
  catalog: Catalog,
  journal: Journal,

  // True from the start of a change until it's saved, so it stays true if the card fails.
  is_unsaved: Bool = false,
}
  claim @catalog.block_count == @layout.block_count and @journal.layout == @layout
  // No block is lost between one call and the next.
  claim @is_unsaved or @catalog.reserved.is_empty()
  // No call but `remove` costs a file its essential layer, or a pinned file any layer. Like the
  // claims below, this covers each call that changes a volume, including any that's added later.
  claim every pub method except [remove] { @catalog.keeps_protected_layers_of(old @catalog) }
  // No call writes over the layers that a file keeps, even if the card fails partway through it.
  claim every pub method { @layout == old @layout and @spared_files_of(old @catalog) }
  // A retired block stays so, and is never written again. Only a failure of the card retires one.
  claim every pub method { (old @catalog.retired).is_prefix_of(@catalog.retired) }
  claim every pub method { (old self).spared_retired_blocks() }
  claim every pub method {
    @catalog.retired == old @catalog.retired or has_card_refused()
  }
  // A storm lasts until it's replaced or forgotten.
  claim every pub method except [record_storm, forget_storm] {
    identical(@catalog.storms, old @catalog.storms)
  }
  // A call that succeeds leaves the volume ready for the next, with the policy that it had.
  claim every pub method {
    if succeeds { not @is_unsaved }
  }
  claim every pub method { @catalog.policy() == (old @catalog).policy() }
  // The journal is given records that describe just the files and storms in memory.
  claim every pub method {
    if succeeds and (old self).is_in_step() { @is_in_step() }
  }
  // A call that's refused changes nothing.
  claim every pub method {
    if fails and not fails :card_failed { Card.write never called and identical(self, old self) }
  }
  // Nothing is written until the card is found to be the one that the volume knows.
  claim every pub method {
    before Card.write { knows_the_card() }
  }
  // Until then, nothing is refused for any other reason.
  claim every pub method { knows_the_card() or fails :needs_mount or fails :card_failed }

// Makes an empty volume, discarding whatever the card held. Each layer takes whole blocks, and the
// catalog takes 256 bytes of the card for each block.
pub fn Volume.format(block_size: BlockSize = 32 * 1024, policy: Policy = Policy {}) -> Volume
    fails Problem uses Card {
  claim if succeeds { result.catalog.policy() == policy and not result.is_unsaved }

  plan = Layout.plan(Card.sector_count(), block_size)
  plan.erase_old_label()
  _ = Journal.create(plan)
  plan.write_label()
  Volume.mount(policy)
}

// Opens the volume on the card. The policy isn't saved, and can differ from one mount to the next.
pub fn Volume.mount(policy: Policy = Policy {}) -> Volume fails Problem uses Card {
  claim if succeeds { result.catalog.policy() == policy and not result.is_unsaved }

  // It writes nothing until it has loaded a catalog, and nothing in that catalog's blocks.
  claim if succeeds { result.layout.has_spared_every_block() }
  claim before Card.write { saved.load returned _ }
  claim every Layout.read_label returned label { label.has_spared_every_block() }
  claim if fails and not fails :card_failed { Card.write never called }

  // If the journal has the records of an earlier volume, this one has just the same files,
  // retired blocks and storms.
  claim every earlier: Catalog {
    if succeeds and is_saved_in(earlier, result.journal.contents, result.layout) {
      result.catalog.has_same_files_as(earlier)
        and result.catalog.retired == earlier.retired
        and result.catalog.storms == earlier.storms
        and result.is_in_step()
    }
  }

  // If it has none, as after a format, there are none of those.
  claim if succeeds and result.journal.contents.is_empty() {
    result.catalog.files.is_empty()
      and result.catalog.retired.is_empty()
      and result.catalog.storms.is_empty()
      and result.is_in_step()
  }

  found = Layout.read_label()
  var (opened, bytes) = Journal.open(found)
  loaded = saved.load(bytes, found, policy)

  // These come last, since a card that now has another file system may still end with our label.
  found.repair_label()
  opened.repair(bytes)
  Volume { layout: found, catalog: loaded, journal: opened }
}

// Stores a new file with all its layers, of which the first is the essential one. If the card is
// full, other files shed layers to make room. If that couldn't make enough, nothing changes.
pub fn Volume.write(edit self, name: Str, layers: [List<u8>], tags: Tags) -> ignorable Receipt
    fails Problem uses Card {
  claim @catalog.is_thinned_from(old @catalog)

  // A write that can fit is accepted, unless the card fails. One that can't is refused.
  claim not knows_the_card()
    or if (old self).takes_new_file(name, layers) {
      if (old self).could_fit(layers) { succeeds or has_card_failed() } else { fails :no_room(_) }
    } else {
      fails
    }

  claim if succeeds {
    result.layers_stored == layers.size and @holds(name, layers, layers.size, tags)
  }

  claim if succeeds { @shed_for(name, layers, old self, result.shed) }

  on_card = @check_card()
  @check_new_file(name, layers)
  @store(name, layers, layers.size, tags, on_card)
}

// Like `write`, but leaves out the optional layers that couldn't fit whatever was shed, so a camera
// can go on until there's no room for an essential layer. A pinned file is still all or nothing.
pub fn Volume.write_what_fits(
  edit self,
  name: Str,
  layers: [List<u8>],
  tags: Tags,
) -> ignorable Receipt fails Problem uses Card {
  claim @catalog.is_thinned_from(old @catalog)
  claim not knows_the_card()
    or if (old self).takes_new_file(name, layers) {
      least = if tags.is_pinned { layers } else { layers[..1] }
      if (old self).could_fit(least) { succeeds or has_card_failed() } else { fails :no_room(_) }
    } else {
      fails
    }

  // It stores as many layers as could fit.
  claim if succeeds {
    count = result.layers_stored
    count <= layers.size
      and @holds(name, layers[..count], layers.size, tags)
      and (count == layers.size
        or (not tags.is_pinned and not (old self).could_fit(layers[..count + 1])))
  }

  claim if succeeds {
    @shed_for(name, layers[..result.layers_stored], old self, result.shed)
  }

  on_card = @check_card()
  @check_new_file(name, layers)
  count = if tags.is_pinned { layers.size } else { max(@count_that_fit(layers), 1) }
  @store(name, layers[..count], layers.size, tags, on_card)
}

// Adds a finer layer to a file, which has to have every layer that it was given so far. If the card
// is full, other files shed layers to make room. If that couldn't make enough, nothing changes.
// After `card_failed`, mount again: the layer was added if the file's `layers_given` has gone up.
pub fn Volume.add_layer(edit self, name: Str, bytes: [u8]) -> ignorable Receipt fails Problem
    uses Card {
  // A layer that can fit, and would leave no gap, is accepted unless the card fails.
  claim not knows_the_card()
    or if (old @catalog).find(name) is some(was) {
      blocks = max(bytes.size.ceil_div(@layout.block_size), 1)
      room = (old self).room_beside(was)
      if was.layers.size < was.layers_given {
        fails :missing_layers
      } else if blocks <= room {
        succeeds or has_card_failed()
      } else {
        fails :no_room(short) and short.needed == blocks and short.available == room
      }
    } else {
      fails :no_such_file
    }

  // The file keeps its tags and every layer that it had, even if the card fails.
  claim @catalog.is_grown_from(name, old @catalog)

  // The new layer takes the next number, and all those before it are there.
  claim if succeeds {
    (old @catalog).find(name) is some(was)
      and @holds_one_more(name, was, bytes)
      and result.layers_stored == was.layers_given + 1
  }

  claim if succeeds { @shed_for_layer(name, bytes, old self, result.shed) }

  // Both copies of the journal have to forget a layer before its blocks are reused.
  claim before Volume.grow_file(volume, _, _) {
    volume.journal.has_both_copies() and if (old self).is_in_step() { volume.is_in_step() }
  }

  on_card = @check_card()
  found = @file_named(name)
  if not found.is_whole() { fail Problem.missing_layers }
  layers_stored = found.layers.size + 1

  // Shedding one of the file's own layers would leave a gap before the new one.
  needed = @layout.blocks_for(bytes.size)
  available = @catalog.available_blocks() - found.sheddable_blocks()
  if needed > available { fail Problem.no_room(Shortfall { needed, available }) }

  @begin_change(on_card)
  shed = @catalog.make_room_beside(name, needed)
  spec thinned = @catalog
  proof saved.shedding_beside_stays_saved(
    old @catalog,
    thinned,
    name,
    needed,
    shed,
    @journal.contents,
    @layout,
  )
  @save_shedding(shed)
  @grow_file(name, bytes)
  @is_unsaved = false
  prove thinned.made_room_beside(name, @layout.blocks_for(bytes.size), old @catalog, shed)
    and @catalog.differs_only_in(name, thinned)

  Receipt { layers_stored, shed }
}

// Pinning protects the layers that a file still has. It can't bring any back.
pub fn Volume.set_pinned(edit self, name: Str, is_pinned: Bool) fails Problem uses Card {
  claim @catalog.keeps_layers_of(old @catalog)
  claim @catalog.differs_only_in(name, old @catalog)
  claim if (old self).can_change(name) { succeeds or has_card_failed() or not knows_the_card() }
  claim if succeeds {
    (old @catalog).find(name) is some(was)
      and @catalog.find(name)?.tags == Tags { ..was.tags, is_pinned }
  }

  on_card = @check_card()
  @mark(name, Tags { ..@file_named(name).tags, is_pinned }, on_card)
}

// A storm's importance is often only known once it has passed.
pub fn Volume.set_storm(edit self, name: Str, storm: u8) fails Problem uses Card {
  claim @catalog.keeps_layers_of(old @catalog)
  claim @catalog.differs_only_in(name, old @catalog)
  claim if (old self).can_change(name) { succeeds or has_card_failed() or not knows_the_card() }
  claim if succeeds {
    (old @catalog).find(name) is some(was)
      and @catalog.find(name)?.tags == Tags { ..was.tags, storm }
  }

  on_card = @check_card()
  @mark(name, Tags { ..@file_named(name).tags, storm }, on_card)
}

// Removes a whole file, even a pinned one, as after a visit has copied it.
pub fn Volume.remove(edit self, name: Str) fails Problem uses Card {
  claim @catalog.differs_only_in(name, old @catalog)
  claim if (old self).can_change(name) { succeeds or has_card_failed() or not knows_the_card() }
  claim if succeeds { @catalog.find(name) is none }

  on_card = @check_card()
  var change = List<u8>()
  records.put_remove(edit change, @file_named(name).name)
  @begin_change(on_card)
  @catalog.remove(name)
  proof saved.stays_saved(old @catalog, @catalog, :remove(name), @journal.contents, @layout)
  @commit(change)
  @is_unsaved = false
}

// Records a storm, or replaces the one with this name. Its end is none while it's still going on.
// The files that were taken in it get its rating. So do the fully detailed surveys just before and
// after it, which only shed when nothing else can.
pub fn Volume.record_storm(edit self, name: Str, start: Moment, end: Moment?, rating: u8)
    fails Problem uses Card {
  claim @catalog.differs_only_in_storm(name, old @catalog)
  claim not knows_the_card()
    or if name.size > 64 {
      fails :name_too_long
    } else if end is some(last) and last < start {
      fails :ends_before_start
    } else if (old self).takes_storm(name) {
      succeeds or has_card_failed()
    } else {
      fails :too_many_storms
    }

  claim if succeeds {
    @catalog.storms.get(name) is some(found)
      and (found.start, found.end, found.rating) == (start, end, rating)
  }

  on_card = @check_card()
  if name.size > max_name_size { fail Problem.name_too_long }
  if (end else start) < start { fail Problem.ends_before_start }
  if not @catalog.has_room_for_storm(name) { fail Problem.too_many_storms }

  recorded = Storm { start, end, rating }
  var change = List<u8>()
  records.put_storm(edit change, name, recorded)
  @begin_change(on_card)
  @catalog.record_storm(name, recorded)
  spec record = Record.storm(name, recorded)
  proof saved.stays_saved(old @catalog, @catalog, record, @journal.contents, @layout)
  @commit(change)
  @is_unsaved = false
}

pub fn Volume.forget_storm(edit self, name: Str) fails Problem uses Card {
  claim @catalog.differs_only_in_storm(name, old @catalog)
  claim not knows_the_card()
    or if (old @catalog.storms).has(name) {
      succeeds or has_card_failed()
    } else {
      fails :no_such_storm
    }

  claim if succeeds { not @catalog.storms.has(name) }

  on_card = @check_card()
  if not @catalog.storms.has(name) { fail Problem.no_such_storm }

  var change = List<u8>()
  records.put_forget(edit change, name)
  @begin_change(on_card)
  @catalog.forget_storm(name)
  proof saved.stays_saved(old @catalog, @catalog, :forget(name), @journal.contents, @layout)
  @commit(change)
  @is_unsaved = false
}

// Returns every layer that a file has left, starting with the essential one.
pub fn Volume.read(self, name: Str) -> List<List<u8>> fails Problem uses Card {
  claim Card.write never called
  claim if succeeds {
    @catalog.find(name) is some(found)
      and result.size == found.layers.size
      and every i in 0..result.size { found.layers[i].matches(result[i]) }
  }

  @file_named(name).layers.map(layer => contents.read(@layout, layer))
}

// Returns one layer, even if another is damaged. The essential layer is number 0.
pub fn Volume.read_layer(self, name: Str, number: Int) -> List<u8> fails Problem uses Card {
  claim Card.write never called
  claim if succeeds {
    @catalog.find(name) is some(found)
      and found.layers.get(number) is some(kept)
      and kept.matches(result)
  }

  layer = @file_named(name).layers.get(number) else fail Problem.no_such_layer
  contents.read(@layout, layer)
}

pub fn Volume.info(self, name: Str) -> FileInfo? fails Problem {
  @check_mounted()
  info_of(try @catalog.find(name))
}

// Lists the files in the order that they were written.
pub fn Volume.files(self) -> List<FileInfo> fails Problem {
  @check_mounted()
  @catalog.ids_in_order().map(id => info_of(@catalog.files[id]))
}

// Lists the storms in order of start, and then of name.
pub fn Volume.storms(self) -> List<StormInfo> fails Problem {
  claim fails == @is_unsaved
  claim if succeeds {
    result.size == @catalog.storms.size and every info in result { @has_storm(info) }
  }

  claim if succeeds {
    every name, _ in @catalog.storms {
      any info in result { info.name == name }
    }
  }

  @check_mounted()
  var listed = @catalog.storms.map((name, found) => @storm_info(name, found))
  listed.sort_by(info => (info.start, info.name[..]))
  listed
}

pub fn Volume.usage(self) -> Usage fails Problem {
  @check_mounted()
  Usage {
    block_size: @layout.block_size,
    total: @layout.block_count,
    free: @catalog.space.blocks,
    sheddable: @catalog.sheddable_blocks,
    bad: @catalog.retired.sum(extent => Int(extent.count)),
  }
}

fn Volume.check_mounted(self) {
  if @is_unsaved { fail Problem.needs_mount }
}

// Fails unless a mount would find what this volume knows. If a copy of the journal may have been
// damaged or replaced, it returns the journal as the card has it. That's left for `begin_change`,
// since the call may still be refused.
fn Volume.check_card(edit self) -> Journal? {
  claim Card.write never called
  claim if fails :card_failed {
    identical(self, Volume { ..old self, is_unsaved: true })
  } else {
    identical(self, old self)
  }

  claim if fails { fails :needs_mount or fails :card_failed } else { not @is_unsaved }

  @check_mounted()
  {
    if Layout.read_label() != @layout { fail Problem.needs_mount }
    @journal.check()
  } catch problem {
    if problem is not :card_failed { fail Problem.needs_mount }
    @is_unsaved = true
    fail problem
  }
}

fn Volume.begin_change(edit self, on_card: Journal?) {
  @layout.repair_label()
  @is_unsaved = true
  if on_card is some(found) { @journal.adopt(found) }
}

fn Volume.file_named(self, name: Str) -> read File {
  @check_mounted()
  @catalog.find(name) else fail Problem.no_such_file
}

fn Volume.check_new_file(self, name: Str, layers: [List<u8>]) {
  if layers.is_empty() { fail Problem.no_layers }
  if name.size > max_name_size { fail Problem.name_too_long }
  if @catalog.find(name) is not none { fail Problem.name_taken }
}

// How many of the first layers would fit, if everything that may be shed were.
fn Volume.count_that_fit(self, layers: [List<u8>]) -> Size {
  proved require not @is_unsaved
  claim result <= layers.size and @could_fit(layers[..result])
  claim result == layers.size or not @could_fit(layers[..result + 1])

  var room = @catalog.available_blocks()
  for number, layer in layers {
    invariant room >= 0
      and room == @catalog.available_blocks() - @layout.blocks_needed(layers[..number])

    room -= @layout.blocks_for(layer.size)
    if room < 0 { return number }
  }

  layers.size
}

fn Volume.store(
  edit self,
  name: Str,
  layers: [List<u8>],
  given: Size,
  tags: Tags,
  on_card: Journal?,
) -> Receipt {
  proved require not @is_unsaved and name.size <= max_name_size
  claim @catalog.is_thinned_from(old @catalog)
  claim if fails and not fails :card_failed {
    Card.write never called and identical(self, old self)
  }

  claim if (old self).could_fit(layers) { succeeds or has_card_failed() } else { fails :no_room(_) }
  claim if succeeds {
    not @is_unsaved and result.layers_stored == layers.size and @holds(name, layers, given, tags)
  }

  claim if succeeds { @shed_for(name, layers, old self, result.shed) }
  claim @spared_files_of(old @catalog) and (old self).spared_retired_blocks()
  claim (old @catalog.retired).is_prefix_of(@catalog.retired)
  claim @catalog.retired == old @catalog.retired or has_card_refused()
  claim if succeeds and (old self).is_in_step() { @is_in_step() }

  // Both copies of the journal have to forget a layer before its blocks are reused.
  claim before Volume.add_file(volume, _, _, _, _) {
    volume.journal.has_both_copies() and if (old self).is_in_step() { volume.is_in_step() }
  }

  needed = layers.sum(layer => @layout.blocks_for(layer.size))
  available = @catalog.available_blocks()
  if needed > available { fail Problem.no_room(Shortfall { needed, available }) }

  @begin_change(on_card)
  shed = @catalog.make_room(needed)
  spec thinned = @catalog
  proof saved.shedding_stays_saved(old @catalog, thinned, needed, shed, @journal.contents, @layout)
  @save_shedding(shed)
  @add_file(name, layers, given, tags)
  @is_unsaved = false
  prove thinned.made_room(@layout.blocks_needed(layers), old @catalog, shed)
    and @catalog.differs_only_in(name, thinned)

  Receipt { layers_stored: layers.size, shed }
}

// Saves the loss of these layers, which the catalog in memory has shed. Every free block can then
// be written.
fn Volume.save_shedding(edit self, shed: [Shed]) {
  claim every block: u32 { (old @layout).has_spared(block) }
  claim if fails { fails :card_failed and has_card_failed() } else { @journal.has_both_copies() }
  claim if succeeds
      and is_saved_in(@catalog, old @journal.contents + saved.shed_bytes(shed), @layout) {
    @is_in_step()
  }

  var change = List<u8>()
  for done, each in shed {
    invariant change == saved.shed_bytes(shed[..done])

    records.put_shed(edit change, each.name)
  }

  // A stale copy of the journal may still give the free blocks to some file.
  if not shed.is_empty() or not @journal.has_both_copies() { @commit(change) }
}

// Writes a file to blocks that are free already.
fn Volume.add_file(edit self, name: Str, layers: [List<u8>], given: Size, tags: Tags) {
  proved require @is_unsaved and @catalog.reserved.is_empty() and name.size <= max_name_size
  claim if succeeds and (old self).is_in_step() { @is_in_step() }
  claim @layout == old @layout and @is_unsaved and @catalog.policy() == (old @catalog).policy()
  claim every id, kept in old @catalog.files { @catalog.files.get(id) == kept }
  claim @catalog.differs_only_in(name, old @catalog)
  claim every earlier: Catalog {
    if (old @catalog).is_thinned_from(earlier) { @spared_files_of(earlier) }
  }

  claim (old self).spared_retired_blocks()
  claim (old @catalog.retired).is_prefix_of(@catalog.retired)
  claim (fails and has_card_refused()) or @catalog.retired == old @catalog.retired
  claim if succeeds {
    @catalog.reserved.is_empty() and @holds(name, layers, given, tags)
  }

  claim if fails { fails :card_failed and has_card_failed() }

  prove every block: u32 {
    times_held(@catalog.files, block) > 0 or not @catalog.still_holds(block, @catalog)
  }

  stored = @write_layers(layers)
  added = File.new(name, tags, given, stored)
  var change = List<u8>()
  records.put_add(edit change, added)
  spec record = Record.add(added)
  @catalog.add(added)
  proof saved.stays_saved(old @catalog, @catalog, record, @journal.contents, @layout)
  prove every block: u32 {
    times_held(old @catalog.files, block) > 0 or not @catalog.still_holds(block, old @catalog)
  }

  @commit(change)
}

// Writes one more layer of a file to blocks that are free already.
fn Volume.grow_file(edit self, name: Str, bytes: [u8]) {
  proved require @is_unsaved and @catalog.reserved.is_empty()
  claim if succeeds and (old self).is_in_step() { @is_in_step() }
  claim @layout == old @layout and @is_unsaved and @catalog.policy() == (old @catalog).policy()
  claim @catalog.is_grown_from(name, old @catalog) and @catalog.differs_only_in(name, old @catalog)
  claim every earlier: Catalog {
    if (old @catalog).is_thinned_from(earlier) and (old @catalog).find(name) == earlier.find(name) {
      @spared_files_of(earlier)
    }
  }

  claim (old self).spared_retired_blocks()
  claim (old @catalog.retired).is_prefix_of(@catalog.retired)
  claim (fails and has_card_refused()) or @catalog.retired == old @catalog.retired
  claim if succeeds {
    @catalog.reserved.is_empty()
      and (old @catalog).find(name) is some(was)
      and @holds_one_more(name, was, bytes)
  }

  claim if fails { fails :card_failed and has_card_failed() }

  layer = @write_layer(bytes)
  sectors.flush() catch problem {
    @retire_worn_blocks_of([copy bytes], [layer])
    fail problem
  }

  var change = List<u8>()
  records.put_grow(edit change, name, layer)
  spec record = Record.grow(name, layer)
  @catalog.add_layer(name, layer)
  proof saved.stays_saved(old @catalog, @catalog, record, @journal.contents, @layout)
  @commit(change)
}

fn Volume.write_layers(edit self, layers: [List<u8>]) -> List<Layer> {
  proved require @is_unsaved and @catalog.reserved.is_empty()
  claim @has_only_retired_since(old self)
  claim (old self).spared_held_blocks() and (old self).spared_retired_blocks()
  claim if fails { fails :card_failed and has_card_refused() }
  claim if succeeds and (old self).is_in_step() { @is_in_step() }
  claim if succeeds {
    @catalog.reserved == extents_of(result) and @catalog.retired == old @catalog.retired
  }

  claim if succeeds {
    result.size == layers.size
      and every i in 0..layers.size { is_layer_of(@layout, result[i], layers[i]) }
  }

  var stored = List<Layer>()
  for done, bytes in layers {
    invariant @has_only_retired_since(old self)
    invariant @catalog.reserved == extents_of(stored)
    invariant (old self).spared_held_blocks()
    invariant @catalog.retired == old @catalog.retired and (old self).spared_retired_blocks()

    invariant stored.size == done
      and every i in 0..done { is_layer_of(@layout, stored[i], layers[i]) }

    stored.push(@write_layer(bytes))
  }

  // A driver with a write cache only reports a worn block now.
  sectors.flush() catch problem {
    @retire_worn_blocks_of(layers, stored)
    fail problem
  }

  stored
}

// Writes a layer to free blocks, which stay reserved until the catalog gives them to a file.
fn Volume.write_layer(edit self, bytes: [u8]) -> Layer {
  proved require @is_unsaved
  claim @has_only_retired_since(old self)
  claim (old self).spared_held_blocks() and (old self).spared_retired_blocks()
  claim if fails { fails :card_failed and has_card_refused() }
  claim if succeeds and (old self).is_in_step() { @is_in_step() }
  claim if succeeds {
    is_layer_of(@layout, result, bytes)
      and @catalog.reserved == old @catalog.reserved + result.extents
      and @catalog.retired == old @catalog.retired
  }

  extents = @catalog.allocate(@layout.blocks_for(bytes.size))
  prove every block: u32 {
    times_held(old @catalog.files, block) == 0 or times_covered(extents, block) == 0
  }

  // A retired block is never allocated.
  prove every block: u32 {
    times_covered(old @catalog.retired, block) == 0 or times_covered(extents, block) == 0
  }

  contents.write(@layout, bytes, extents) catch problem {
    // Whatever the retries find, the card has failed in this call.
    prove problem is :card_failed and has_card_refused()
    @retire_worn_blocks(bytes, extents)
    fail problem
  }
}

// A failed flush names no block, so this tries those of every layer that was written before it.
fn Volume.retire_worn_blocks_of(edit self, layers: [List<u8>], stored: [Layer]) {
  proved require @is_unsaved and @catalog.reserved == extents_of(stored)
  claim @has_only_retired_since(old self)
  claim (old self).spared_held_blocks() and (old self).spared_retired_blocks()
  claim if fails { fails :card_failed }

  prove every block: u32 {
    times_covered(extents_of(stored), block) == 0
      or (times_held(@catalog.files, block) == 0 and times_covered(@catalog.retired, block) == 0)
  }

  for done, layer in stored {
    invariant @has_only_retired_since(old self)
    invariant (old self).spared_held_blocks() and (old self).spared_retired_blocks()
    invariant every block: Int {
      times_covered(extents_of(stored[done..]), block) <= times_covered(@catalog.reserved, block)
    }

    prove extents_of(stored[done..]) == layer.extents + extents_of(stored[done + 1..])
    prove extents_of(stored) == extents_of(stored[..done]) + extents_of(stored[done..])
    prove every block: Int { times_covered(@catalog.reserved, block) <= 1 }
    prove every block: Int {
      times_covered(extents_of(stored[done..]), block)
        == times_covered(layer.extents, block)
          + times_covered(extents_of(stored[done + 1..]), block)
    }

    prove every block: u32 {
      times_covered(layer.extents, block) <= times_covered(extents_of(stored), block)
    }

    @retire_worn_blocks(layers[done], layer.extents)
  }
}

// After the card has refused a layer, tries its blocks one by one, and retires those at fault.
fn Volume.retire_worn_blocks(edit self, bytes: [u8], extents: [Extent]) {
  proved require @is_unsaved
  proved require every block: Int {
    times_covered(extents, block) <= times_covered(@catalog.reserved, block)
  }

  claim @has_only_retired_since(old self)
  claim every block: Int {
    times_covered(extents, block) > 0
      or times_covered(@catalog.reserved, block) == times_covered(old @catalog.reserved, block)
  }

  claim every block: u32 {
    times_covered(extents, block) > 0 or (old @layout).has_spared(block)
  }

  claim if fails { fails :card_failed }
  claim if succeeds and (old self).is_in_step() { @is_in_step() }

  var rest = bytes
  for done, extent in extents {
    // The blocks that are still to be tried stay reserved, so none is retired twice.
    invariant every other: Int {
      times_covered(extents[done..], other) <= times_covered(@catalog.reserved, other)
    }

    for block in extent.start..extent.start + extent.count {
      invariant every other: Int {
        times_covered(extents[done + 1..], other) + Int(other >= block and extent.covers(other))
          <= times_covered(@catalog.reserved, other)
      }

      part = rest.first_items(@layout.block_size)
      rest = rest[part.size..]
      prove times_covered(extents, block) > 0 and times_covered(@catalog.reserved, block) == 1
      @retire_if_worn(block, part)
    }
  }
}

// A block is only at fault if the card takes another write between two that the block refuses. That
// one is an empty change, which fails the call if it's the power or the whole card that has gone.
fn Volume.retire_if_worn(edit self, block: u32, bytes: [u8]) {
  proved require @is_unsaved and times_covered(@catalog.reserved, block) > 0
  claim @has_only_retired_since(old self)
  claim every other: Int {
    other == block
      or times_covered(@catalog.reserved, other) == times_covered(old @catalog.reserved, other)
  }

  claim every other: u32 { other == block or (old @layout).has_spared(other) }
  claim if fails { fails :card_failed }
  claim if succeeds and (old self).is_in_step() { @is_in_step() }

  if contents.retry(@layout, block, bytes) { return }
  @commit([])
  if contents.retry(@layout, block, bytes) { return }

  extent = @catalog.retire(block)
  var change = List<u8>()
  records.put_retire(edit change, extent)
  proof saved.stays_saved(old @catalog, @catalog, :retire(extent), @journal.contents, @layout)
  @commit(change)
}

fn Volume.mark(edit self, name: Str, tags: Tags, on_card: Journal?) {
  proved require not @is_unsaved
  claim if succeeds and (old self).is_in_step() { @is_in_step() }

  var change = List<u8>()
  records.put_mark(edit change, name, tags)
  @begin_change(on_card)
  @catalog.mark(name, tags)
  proof saved.stays_saved(old @catalog, @catalog, :mark(name, tags), @journal.contents, @layout)
  @commit(change)
  @is_unsaved = false
}

// Saves a change that the catalog in memory already has.
fn Volume.commit(edit self, change: [u8]) {
  claim every block: u32 { (old @layout).has_spared(block) }
  claim if fails { fails :card_failed } else { @journal.has_both_copies() }
  claim succeeds or has_card_failed()
  claim if succeeds and is_saved_in(@catalog, old @journal.contents + change, @layout) {
    @is_in_step()
  }

  proof saved.saved_files_can_be_saved_again(@catalog, @journal.contents + change, @layout)
  @journal.commit(change, () => saved.snapshot_of(@catalog))
}

fn info_of(found: File) -> FileInfo {
  FileInfo {
    name: found.name,
    tags: found.tags,
    layer_sizes: found.layers.map(layer => layer.size),
    layers_given: found.layers_given,
  }
}

fn Volume.storm_info(self, name: Str, found: Storm) -> StormInfo {
  claim result.name == name and if @catalog.storms.get(name) == found { @has_storm(result) }

  pair = @catalog.pair_of(found)
  StormInfo {
    name,
    start: found.start,
    end: found.end,
    rating: found.rating,
    before: pair.before.map(id => copy @catalog.files[id].name),
    after: pair.after.map(id => copy @catalog.files[id].name),
  }
}

// ## The terms that the claims use

// Whether the call's check of the card has passed.
spec fn knows_the_card() -> Bool { Volume.check_card returned _ }

spec fn Volume.takes_new_file(self, name: Str, layers: [List<u8>]) -> Bool {
  not @is_unsaved
    and layers.size > 0
    and name.size <= 64
    and every _, other in @catalog.files { other.name != name }
}

spec fn Volume.takes_storm(self, name: Str) -> Bool {
  count = @catalog.storms.size + 1
  @catalog.storms.has(name) or (count <= 256 and 8 * count <= @layout.block_count)
}

// Whether it has a storm with this name, times, rating and pair.
spec fn Volume.has_storm(self, info: StormInfo) -> Bool {
  opaque

  @catalog.storms.get(info.name) is some(found)
    and (info.start, info.end, info.rating) == (found.start, found.end, found.rating)
    and any pair: Pair {
      pair.is_of(found, @catalog.files)
        and info.before == @name_of(pair.before)
        and info.after == @name_of(pair.after)
    }
}

spec fn Volume.name_of(self, id: FileId?) -> Text? { @catalog.files.get(try id)?.name }

// Whether the records that the journal was given leave just the files and storms in memory.
spec fn Volume.is_in_step(self) -> Bool { is_saved_in(@catalog, @journal.contents, @layout) }

spec fn Volume.can_change(self, name: Str) -> Bool {
  not @is_unsaved and any _, found in @catalog.files { found.name == name }
}

// Whether these layers have room beside the essential layers, pinned files and retired blocks.
spec fn Volume.could_fit(self, layers: [List<u8>]) -> Bool {
  catalog.protected_blocks(@catalog.files)
      + blocks_in(@catalog.retired)
      + @layout.blocks_needed(layers)
    <= @layout.block_count
}

// The blocks that all of this file leaves, beside the essential layers, pinned files and retired
// blocks.
spec fn Volume.room_beside(self, kept: File) -> Int {
  others = catalog.protected_blocks(@catalog.files) - kept.protected_blocks()
  @layout.block_count - kept.total_blocks() - others - blocks_in(@catalog.retired)
}

// Whether the file with this name is `was`, with these bytes as its next layer.
spec fn Volume.holds_one_more(self, name: Str, was: File, bytes: [u8]) -> Bool {
  @catalog.find(name) is some(found)
    and found.is_grown_from(was)
    and found.layers.size == found.layers_given == was.layers_given + 1
    and is_layer_of(@layout, found.layers[was.layers_given], bytes)
}

// Whether the file with this name has these layers and tags.
spec fn Volume.holds(self, name: Str, layers: [List<u8>], given: Int, tags: Tags) -> Bool {
  @catalog.find(name) is some(found)
    and found.tags == tags
    and found.layers_given == given
    and found.layers.size == layers.size
    and every i in 0..layers.size { is_layer_of(@layout, found.layers[i], layers[i]) }
}

// Whether all that happened to other files is that `shed` went, lowest value first, and only until
// these layers had room.
spec fn Volume.shed_for(self, name: Str, layers: [List<u8>], before: Volume, shed: [Shed]) -> Bool {
  any thinned: Catalog {
    thinned.made_room(@layout.blocks_needed(layers), before.catalog, shed)
      and @catalog.differs_only_in(name, thinned)
  }
}

// The same for a new layer of this file, whose own layers can't go.
spec fn Volume.shed_for_layer(self, name: Str, bytes: [u8], before: Volume, shed: [Shed]) -> Bool {
  any thinned: Catalog {
    thinned.made_room_beside(name, @layout.blocks_for(bytes.size), before.catalog, shed)
      and @catalog.differs_only_in(name, thinned)
  }
}

// Whether no write so far has touched a layer that was there before, and still is.
spec fn Volume.spared_files_of(self, before: Catalog) -> Bool {
  every block: u32 {
    @layout.has_spared(block) or not @catalog.still_holds(block, before)
  }
}

// Whether a change is still under way, and has done nothing since `before` but retire blocks.
spec fn Volume.has_only_retired_since(self, before: Volume) -> Bool {
  @is_unsaved
    and @layout == before.layout
    and @catalog.policy() == before.catalog.policy()
    and identical(@catalog.files, before.catalog.files)
    and @catalog.has_same_files_as(before.catalog)
    and before.catalog.retired.is_prefix_of(@catalog.retired)
}

spec fn Volume.spared_held_blocks(self) -> Bool {
  every block: u32 {
    times_held(@catalog.files, block) == 0 or @layout.has_spared(block)
  }
}

spec fn Volume.spared_retired_blocks(self) -> Bool {
  every block: u32 {
    times_covered(@catalog.retired, block) == 0 or @layout.has_spared(block)
  }
}

spec fn is_layer_of(plan: Layout, layer: Layer, bytes: [u8]) -> Bool {
  layer.matches(bytes) and blocks_in(layer.extents) == plan.blocks_for(bytes.size)
}
