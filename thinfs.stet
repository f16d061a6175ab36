// A file system whose files thin with age. A file is an essential layer and then optional layers of
// finer detail, and a full card makes room by dropping the optional layers that are worth least.
//
// Each call works on the nearest provider of `card.Card`, which has to be the card that the volume
// was mounted from. A change checks that first. A call that returns has been saved, whenever the
// power fails afterward.

pub module

part volume/changing, volume/retiring, volume/storing, volume/terms

import ./card { Card }
import ./core/blame { card_is_to_blame, write_was_refused }
import ./core/catalog { Catalog, times_held }
import ./core/change { Change }
import ./core/contents
import ./core/file { File, FileId, Layer, extents_of }
import ./core/history { Record }
import ./core/journal { Journal }
import ./core/layout { Layout }
import ./core/pairs { Pair }
import ./core/policy
import ./core/problem
import ./core/records
import ./core/saved { is_saved_in }
import ./core/sectors
import ./core/space { Extent, blocks_in, times_covered }
import ./core/storm { Storm }

pub type BlockSize = layout.BlockSize
pub type Policy = policy.Policy
pub type Problem = problem.Problem
pub type Shed = catalog.Shed
pub type Shortfall = problem.Shortfall
pub type Span = policy.Span
pub type Tags = file.Tags

// In bytes.
pub const max_name_size = records.max_name_size

pub data FileInfo {
  name: Text,
  tags: Tags,

  // The size in bytes of each layer that's left, starting with the essential one.
  layer_sizes: List<Size>,

  // How many layers the file was given, in its write and since.
  layers_given: Size,
}

pub data StormInfo {
  name: Text,
  start: Moment,

  // It has none while it's still going on.
  end: Moment?,
  rating: u8,

  // The names of the last fully detailed survey before its start, and the first after its end.
  before: Text?,
  after: Text?,
}

// What a write or `add_layer` did. `layers_stored` is how many layers the file now has, and `shed`
// has those that other files lost, in the order that they went.
pub data Receipt { layers_stored: Size, shed: List<Shed> }

// Counts of blocks. The bad ones were retired for refusing writes. The rest, if they're neither
// free nor sheddable, are essential or pinned.
pub data Usage { block_size: BlockSize, total: Int, free: Int, sheddable: Int, bad: Int = 0 }

// A mounted card. It can't be copied, since two would give out the same blocks. It needs no
// closing.
pub unique type Volume {
  layout: Layout,
  catalog: Catalog,
  journal: Journal,

  // True from the start of a change until it's saved, so it stays true if the card fails.
  is_unsaved: Bool = false,
}
  claim @catalog.block_count == @layout.block_count and @journal.layout == @layout
  // No block is lost between one call and the next.
  claim @is_unsaved or @catalog.reserved.is_empty()
  // No call but `remove` costs a file its essential layer, or a pinned file any layer. Like the
  // claims below, this covers each call that changes a volume, including any that's added later.
  claim every pub method except [remove] { @catalog.keeps_protected_layers_of(old @catalog) }
  // No call writes over the layers that a file keeps, even if the card fails partway through it.
  claim every pub method { @layout == old @layout and @spared_files_of(old @catalog) }
  // A retired block stays so, and is never written again. Only a failure of the card retires one.
  claim every pub method { (old @catalog.retired).is_prefix_of(@catalog.retired) }
  claim every pub method { (old self).spared_retired_blocks() }
  claim every pub method {
    @catalog.retired == old @catalog.retired or write_was_refused()
  }
  // A storm lasts until it's replaced or forgotten.
  claim every pub method except [record_storm, forget_storm] {
    identical(@catalog.storms, old @catalog.storms)
  }
  // A call that succeeds leaves the volume ready for the next, with the policy that it had.
  claim every pub method {
    if succeeds { not @is_unsaved }
  }
  claim every pub method { @catalog.policy() == (old @catalog).policy() }
  // The journal is given records that describe just the files and storms in memory.
  claim every pub method {
    if succeeds and (old self).is_in_step() { @is_in_step() }
  }
  // A call that's refused changes nothing.
  claim every pub method {
    if fails and not fails :card_failed { Card.write never called and identical(self, old self) }
  }
  // Nothing is written until the card is found to be the one that the volume knows.
  claim every pub method {
    before Card.write { knows_the_card() }
  }
  // Until then, nothing is refused for any other reason.
  claim every pub method { knows_the_card() or fails :needs_mount or fails :card_failed }

// Makes an empty volume, discarding whatever the card held. Each layer takes whole blocks, and the
// catalog takes 256 bytes of the card for each block.
pub fn Volume.format(block_size: BlockSize = 32 * 1024, policy: Policy = Policy {}) -> Volume
    fails Problem uses Card {
  claim if succeeds { result.catalog.policy() == policy and not result.is_unsaved }

  plan = Layout.plan(Card.sector_count(), block_size)
  plan.erase_old_label()
  _ = Journal.create(plan)
  plan.write_label()
  Volume.mount(policy)
}

// Opens the volume on the card. The policy isn't saved, and can differ from one mount to the next.
pub fn Volume.mount(policy: Policy = Policy {}) -> Volume fails Problem uses Card {
  claim if succeeds { result.catalog.policy() == policy and not result.is_unsaved }

  // It writes nothing until it has loaded a catalog, and nothing in that catalog's blocks.
  claim if succeeds { result.layout.has_spared_every_block() }
  claim before Card.write { saved.load returned _ }
  claim every Layout.read_label returned label { label.has_spared_every_block() }
  claim if fails and not fails :card_failed { Card.write never called }

  // If the journal has the records of an earlier volume, this one has just the same files,
  // retired blocks and storms.
  claim every earlier: Catalog {
    if succeeds and is_saved_in(earlier, result.journal.contents, result.layout) {
      result.catalog.has_same_files_as(earlier)
        and result.catalog.retired == earlier.retired
        and result.catalog.storms == earlier.storms
        and result.is_in_step()
    }
  }

  // If it has none, as after a format, there are none of those.
  claim if succeeds and result.journal.contents.is_empty() {
    result.catalog.files.is_empty()
      and result.catalog.retired.is_empty()
      and result.catalog.storms.is_empty()
      and result.is_in_step()
  }

  found = Layout.read_label()
  var (opened, bytes) = Journal.open(found)
  loaded = saved.load(bytes, found, policy)

  // These come last, since a card that now has another file system may still end with our label.
  found.repair_label()
  opened.repair(bytes)
  Volume { layout: found, catalog: loaded, journal: opened }
}

// Stores a new file with all its layers, of which the first is the essential one. If the card is
// full, other files shed layers to make room. If that couldn't make enough, nothing changes.
pub fn Volume.write(edit self, name: Str, layers: [List<u8>], tags: Tags) -> ignorable Receipt
    fails Problem uses Card {
  claim @catalog.is_thinned_from(old @catalog)

  // A write that can fit is accepted, unless the card fails. One that can't is refused.
  claim not knows_the_card()
    or if (old self).takes_new_file(name, layers) {
      if (old self).could_fit(layers) { succeeds or card_is_to_blame() } else { fails :no_room(_) }
    } else {
      fails
    }

  claim if succeeds {
    result.layers_stored == layers.size and @holds(name, layers, layers.size, tags)
  }

  claim if succeeds { @shed_for(name, layers, old self, result.shed) }

  on_card = @check_card()
  @check_new_file(name, layers)
  @store(name, layers, layers.size, tags, on_card)
}

// Like `write`, but leaves out the optional layers that couldn't fit whatever was shed, so a camera
// can go on until there's no room for an essential layer. A pinned file is still all or nothing.
pub fn Volume.write_what_fits(
  edit self,
  name: Str,
  layers: [List<u8>],
  tags: Tags,
) -> ignorable Receipt fails Problem uses Card {
  claim @catalog.is_thinned_from(old @catalog)
  claim not knows_the_card()
    or if (old self).takes_new_file(name, layers) {
      least = if tags.is_pinned { layers } else { layers[..1] }
      if (old self).could_fit(least) { succeeds or card_is_to_blame() } else { fails :no_room(_) }
    } else {
      fails
    }

  // It stores as many layers as could fit.
  claim if succeeds {
    count = result.layers_stored
    count <= layers.size
      and @holds(name, layers[..count], layers.size, tags)
      and (count == layers.size
        or (not tags.is_pinned and not (old self).could_fit(layers[..count + 1])))
  }

  claim if succeeds {
    @shed_for(name, layers[..result.layers_stored], old self, result.shed)
  }

  on_card = @check_card()
  @check_new_file(name, layers)
  count = if tags.is_pinned { layers.size } else { max(@count_that_fit(layers), 1) }
  @store(name, layers[..count], layers.size, tags, on_card)
}

// Adds a finer layer to a file, which has to have every layer that it was given so far. If the card
// is full, other files shed layers to make room. If that couldn't make enough, nothing changes.
// After `card_failed`, mount again: the layer was added if the file's `layers_given` has gone up.
pub fn Volume.add_layer(edit self, name: Str, bytes: [u8]) -> ignorable Receipt fails Problem
    uses Card {
  // A layer that can fit, and would leave no gap, is accepted unless the card fails.
  claim not knows_the_card()
    or if (old @catalog).find(name) is some(was) {
      blocks = max(bytes.size.ceil_div(@layout.block_size), 1)
      room = (old self).room_beside(was)
      if was.layers.size < was.layers_given {
        fails :missing_layers
      } else if blocks <= room {
        succeeds or card_is_to_blame()
      } else {
        fails :no_room(short) and short.needed == blocks and short.available == room
      }
    } else {
      fails :no_such_file
    }

  // The file keeps its tags and every layer that it had, even if the card fails.
  claim @catalog.is_grown_from(name, old @catalog)

  // The new layer takes the next number, and all those before it are there.
  claim if succeeds {
    (old @catalog).find(name) is some(was)
      and @holds_one_more(name, was, bytes)
      and result.layers_stored == was.layers_given + 1
  }

  claim if succeeds { @shed_for_layer(name, bytes, old self, result.shed) }

  on_card = @check_card()
  found = @file_named(name)
  if not found.is_whole() { fail Problem.missing_layers }
  layers_stored = found.layers.size + 1
  needed = @layout.blocks_for(bytes.size)
  check_room(needed, @catalog.available_blocks() - found.sheddable_blocks())
  var (stored, shed) = @place_layers([bytes], needed, growing: name, on_card)

  // Placing the layer and giving it to the file each keep the protected layers, so the call does.
  prove @catalog.is_grown_from(name, old @catalog)
    and @catalog.keeps_protected_layers_of(old @catalog)
  prove stored.size == 1 and is_layer_of(@layout, stored[0], bytes)
  prove @catalog.reserved == stored[0].extents
  @finish_change(:add_layer(name, stored.remove(0)))
  Receipt { layers_stored, shed }
}

// Pinning protects the layers that a file still has. It can't bring any back.
pub fn Volume.set_pinned(edit self, name: Str, is_pinned: Bool) fails Problem uses Card {
  claim @catalog.keeps_layers_of(old @catalog)
  claim @catalog.differs_only_in(name, old @catalog)
  claim if (old self).can_change(name) { succeeds or card_is_to_blame() or not knows_the_card() }
  claim if succeeds {
    (old @catalog).find(name) is some(was)
      and @catalog.find(name)?.tags == Tags { ..was.tags, is_pinned }
  }

  on_card = @check_card()
  @make_change(:mark(name, Tags { ..@file_named(name).tags, is_pinned }), on_card)
}

// A storm's importance is often only known once it has passed.
pub fn Volume.set_storm(edit self, name: Str, storm: u8) fails Problem uses Card {
  claim @catalog.keeps_layers_of(old @catalog)
  claim @catalog.differs_only_in(name, old @catalog)
  claim if (old self).can_change(name) { succeeds or card_is_to_blame() or not knows_the_card() }
  claim if succeeds {
    (old @catalog).find(name) is some(was)
      and @catalog.find(name)?.tags == Tags { ..was.tags, storm }
  }

  on_card = @check_card()
  @make_change(:mark(name, Tags { ..@file_named(name).tags, storm }), on_card)
}

// Removes a whole file, even a pinned one, as after a visit has copied it.
pub fn Volume.remove(edit self, name: Str) fails Problem uses Card {
  claim @catalog.differs_only_in(name, old @catalog)
  claim if (old self).can_change(name) { succeeds or card_is_to_blame() or not knows_the_card() }
  claim if succeeds { @catalog.find(name) is none }

  on_card = @check_card()
  if @catalog.find(name) is none { fail Problem.no_such_file }
  @make_change(:remove(name), on_card)
}

// Records a storm, or replaces the one with this name. Its end is none while it's still going on.
// The files that were taken in it get its rating. So do the fully detailed surveys just before and
// after it, which only shed when nothing else can.
pub fn Volume.record_storm(edit self, name: Str, start: Moment, end: Moment?, rating: u8)
    fails Problem uses Card {
  claim @catalog.differs_only_in_storm(name, old @catalog)
  claim not knows_the_card()
    or if name.size > 64 {
      fails :name_too_long
    } else if end is some(last) and last < start {
      fails :ends_before_start
    } else if (old self).takes_storm(name) {
      succeeds or card_is_to_blame()
    } else {
      fails :too_many_storms
    }

  claim if succeeds {
    @catalog.storms.get(name) is some(found)
      and (found.start, found.end, found.rating) == (start, end, rating)
  }

  on_card = @check_card()
  if name.size > max_name_size { fail Problem.name_too_long }
  if (end else start) < start { fail Problem.ends_before_start }
  if not @catalog.has_room_for_storm(name) { fail Problem.too_many_storms }
  @make_change(:record_storm(name, Storm { start, end, rating }), on_card)
}

pub fn Volume.forget_storm(edit self, name: Str) fails Problem uses Card {
  claim @catalog.differs_only_in_storm(name, old @catalog)
  claim not knows_the_card()
    or if (old @catalog.storms).has(name) {
      succeeds or card_is_to_blame()
    } else {
      fails :no_such_storm
    }

  claim if succeeds { not @catalog.storms.has(name) }

  on_card = @check_card()
  if not @catalog.storms.has(name) { fail Problem.no_such_storm }
  @make_change(:forget_storm(name), on_card)
}

// Returns every layer that a file has left, starting with the essential one.
pub fn Volume.read(self, name: Str) -> List<List<u8>> fails Problem uses Card {
  claim Card.write never called
  claim if succeeds {
    @catalog.find(name) is some(found)
      and result.size == found.layers.size
      and every i in 0..result.size { found.layers[i].matches(result[i]) }
  }

  @file_named(name).layers.map(layer => contents.read(@layout, layer))
}

// Returns one layer, even if another is damaged. The essential layer is number 0.
pub fn Volume.read_layer(self, name: Str, number: Int) -> List<u8> fails Problem uses Card {
  claim Card.write never called
  claim if succeeds {
    @catalog.find(name) is some(found)
      and found.layers.get(number) is some(kept)
      and kept.matches(result)
  }

  layer = @file_named(name).layers.get(number) else fail Problem.no_such_layer
  contents.read(@layout, layer)
}

pub fn Volume.info(self, name: Str) -> FileInfo? fails Problem {
  @check_mounted()
  info_of(try @catalog.find(name))
}

// Lists the files in the order that they were written.
pub fn Volume.files(self) -> List<FileInfo> fails Problem {
  @check_mounted()
  @catalog.ids_in_order().map(id => info_of(@catalog.files[id]))
}

// Lists the storms in order of start, and then of name.
pub fn Volume.storms(self) -> List<StormInfo> fails Problem {
  claim fails == @is_unsaved
  claim if succeeds {
    result.size == @catalog.storms.size and every info in result { @has_storm(info) }
  }

  claim if succeeds {
    every name, _ in @catalog.storms {
      any info in result { info.name == name }
    }
  }

  @check_mounted()
  var listed = @catalog.storms.map((name, found) => @storm_info(name, found))
  listed.sort_by(info => (info.start, info.name[..]))
  listed
}

pub fn Volume.usage(self) -> Usage fails Problem {
  @check_mounted()
  Usage {
    block_size: @layout.block_size,
    total: @layout.block_count,
    free: @catalog.space.blocks,
    sheddable: @catalog.sheddable_blocks,
    bad: @catalog.retired.sum(extent => Int(extent.count)),
  }
}

fn Volume.file_named(self, name: Str) -> read File {
  @check_mounted()
  @catalog.find(name) else fail Problem.no_such_file
}

fn info_of(found: File) -> FileInfo {
  FileInfo {
    name: found.name,
    tags: found.tags,
    layer_sizes: found.layers.map(layer => layer.size),
    layers_given: found.layers_given,
  }
}

fn Volume.storm_info(self, name: Str, found: Storm) -> StormInfo {
  claim result.name == name and if @catalog.storms.get(name) == found { @has_storm(result) }

  pair = @catalog.pair_of(found)
  StormInfo {
    name,
    start: found.start,
    end: found.end,
    rating: found.rating,
    before: pair.before.map(id => copy @catalog.files[id].name),
    after: pair.after.map(id => copy @catalog.files[id].name),
  }
}
