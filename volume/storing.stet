// Makes room for new layers, and writes them to the card.

part of thinfs

fn Volume.check_new_file(self, name: Str, layers: [List<u8>]) {
  if layers.is_empty() { fail Problem.no_layers }
  if name.size > max_name_size { fail Problem.name_too_long }
  if @catalog.find(name) is not none { fail Problem.name_taken }
}

// How many of the first layers would fit, if everything that may be shed were.
fn Volume.count_that_fit(self, layers: [List<u8>]) -> Size {
  proved require not @is_unsaved
  claim result <= layers.size and @could_fit(layers[..result])
  claim result == layers.size or not @could_fit(layers[..result + 1])

  var room = @catalog.available_blocks()
  for number, layer in layers {
    invariant room >= 0
      and room == @catalog.available_blocks() - @layout.blocks_needed(layers[..number])

    room -= @layout.blocks_for(layer.size)
    if room < 0 { return number }
  }

  layers.size
}

fn Volume.store(
  edit self,
  name: Str,
  layers: [List<u8>],
  given: Size,
  tags: Tags,
  on_card: Journal?,
) -> Receipt {
  proved require not @is_unsaved and name.size <= max_name_size
  claim @catalog.is_thinned_from(old @catalog)
  claim if fails and not fails :card_failed {
    Card.write never called and identical(self, old self)
  }

  claim if (old self).could_fit(layers) { succeeds or has_card_failed() } else { fails :no_room(_) }
  claim if succeeds {
    not @is_unsaved and result.layers_stored == layers.size and @holds(name, layers, given, tags)
  }

  claim if succeeds { @shed_for(name, layers, old self, result.shed) }
  claim @spared_files_of(old @catalog) and (old self).spared_retired_blocks()
  claim (old @catalog.retired).is_prefix_of(@catalog.retired)
  claim @catalog.retired == old @catalog.retired or has_card_refused()
  claim if succeeds and (old self).is_in_step() { @is_in_step() }

  // Both copies of the journal have to forget a layer before its blocks are reused.
  claim before Volume.add_file(volume, _, _, _, _) {
    volume.journal.has_both_copies() and if (old self).is_in_step() { volume.is_in_step() }
  }

  needed = layers.sum(layer => @layout.blocks_for(layer.size))
  available = @catalog.available_blocks()
  if needed > available { fail Problem.no_room(Shortfall { needed, available }) }

  @begin_change(on_card)
  shed = @catalog.make_room(needed)
  spec thinned = @catalog
  proof saved.shedding_stays_saved(old @catalog, thinned, needed, shed, @journal.contents, @layout)
  @save_shedding(shed)
  @add_file(name, layers, given, tags)
  @is_unsaved = false
  prove thinned.made_room(@layout.blocks_needed(layers), old @catalog, shed)
    and @catalog.differs_only_in(name, thinned)

  Receipt { layers_stored: layers.size, shed }
}

// Saves the loss of these layers, which the catalog in memory has shed. Every free block can then
// be written.
fn Volume.save_shedding(edit self, shed: [Shed]) {
  claim every block: u32 { (old @layout).has_spared(block) }
  claim if fails { fails :card_failed and has_card_failed() } else { @journal.has_both_copies() }
  claim if succeeds
      and is_saved_in(@catalog, old @journal.contents + saved.shed_bytes(shed), @layout) {
    @is_in_step()
  }

  var change = List<u8>()
  for done, each in shed {
    invariant change == saved.shed_bytes(shed[..done])

    records.put_shed(edit change, each.name)
  }

  // A stale copy of the journal may still give the free blocks to some file.
  if not shed.is_empty() or not @journal.has_both_copies() { @commit(change) }
}

// Writes a file to blocks that are free already.
fn Volume.add_file(edit self, name: Str, layers: [List<u8>], given: Size, tags: Tags) {
  proved require @is_unsaved and @catalog.reserved.is_empty() and name.size <= max_name_size
  claim if succeeds and (old self).is_in_step() { @is_in_step() }
  claim @layout == old @layout and @is_unsaved and @catalog.policy() == (old @catalog).policy()
  claim every id, kept in old @catalog.files { @catalog.files.get(id) == kept }
  claim @catalog.differs_only_in(name, old @catalog)
  claim every earlier: Catalog {
    if (old @catalog).is_thinned_from(earlier) { @spared_files_of(earlier) }
  }

  claim (old self).spared_retired_blocks()
  claim (old @catalog.retired).is_prefix_of(@catalog.retired)
  claim (fails and has_card_refused()) or @catalog.retired == old @catalog.retired
  claim if succeeds {
    @catalog.reserved.is_empty() and @holds(name, layers, given, tags)
  }

  claim if fails { fails :card_failed and has_card_failed() }

  prove every block: u32 {
    times_held(@catalog.files, block) > 0 or not @catalog.still_holds(block, @catalog)
  }

  stored = @write_layers(layers)
  added = File.new(name, tags, given, stored)
  var change = List<u8>()
  records.put_add(edit change, added)
  spec record = Record.add(added)
  @catalog.add(added)
  proof saved.stays_saved(old @catalog, @catalog, record, @journal.contents, @layout)
  prove every block: u32 {
    times_held(old @catalog.files, block) > 0 or not @catalog.still_holds(block, old @catalog)
  }

  @commit(change)
}

// Writes one more layer of a file to blocks that are free already.
fn Volume.grow_file(edit self, name: Str, bytes: [u8]) {
  proved require @is_unsaved and @catalog.reserved.is_empty()
  claim if succeeds and (old self).is_in_step() { @is_in_step() }
  claim @layout == old @layout and @is_unsaved and @catalog.policy() == (old @catalog).policy()
  claim @catalog.is_grown_from(name, old @catalog) and @catalog.differs_only_in(name, old @catalog)
  claim every earlier: Catalog {
    if (old @catalog).is_thinned_from(earlier) and (old @catalog).find(name) == earlier.find(name) {
      @spared_files_of(earlier)
    }
  }

  claim (old self).spared_retired_blocks()
  claim (old @catalog.retired).is_prefix_of(@catalog.retired)
  claim (fails and has_card_refused()) or @catalog.retired == old @catalog.retired
  claim if succeeds {
    @catalog.reserved.is_empty()
      and (old @catalog).find(name) is some(was)
      and @holds_one_more(name, was, bytes)
  }

  claim if fails { fails :card_failed and has_card_failed() }

  layer = @write_layer(bytes)
  sectors.flush() catch problem {
    @retire_worn_in_all_layers([copy bytes], [layer])
    fail problem
  }

  var change = List<u8>()
  records.put_grow(edit change, name, layer)
  spec record = Record.grow(name, layer)
  @catalog.add_layer(name, layer)
  proof saved.stays_saved(old @catalog, @catalog, record, @journal.contents, @layout)
  @commit(change)
}

fn Volume.write_layers(edit self, layers: [List<u8>]) -> List<Layer> {
  proved require @is_unsaved and @catalog.reserved.is_empty()
  claim @has_only_retired_since(old self)
  claim (old self).spared_held_blocks() and (old self).spared_retired_blocks()
  claim if fails { fails :card_failed and has_card_refused() }
  claim if succeeds and (old self).is_in_step() { @is_in_step() }
  claim if succeeds {
    @catalog.reserved == extents_of(result) and @catalog.retired == old @catalog.retired
  }

  claim if succeeds {
    result.size == layers.size
      and every i in 0..layers.size { is_layer_of(@layout, result[i], layers[i]) }
  }

  var stored = List<Layer>()
  for done, bytes in layers {
    invariant @has_only_retired_since(old self)
    invariant @catalog.reserved == extents_of(stored)
    invariant (old self).spared_held_blocks()
    invariant @catalog.retired == old @catalog.retired and (old self).spared_retired_blocks()

    invariant stored.size == done
      and every i in 0..done { is_layer_of(@layout, stored[i], layers[i]) }

    stored.push(@write_layer(bytes))
  }

  // A driver with a write cache only reports a worn block now.
  sectors.flush() catch problem {
    @retire_worn_in_all_layers(layers, stored)
    fail problem
  }

  stored
}

// Writes a layer to free blocks, which stay reserved until the catalog gives them to a file.
fn Volume.write_layer(edit self, bytes: [u8]) -> Layer {
  proved require @is_unsaved
  claim @has_only_retired_since(old self)
  claim (old self).spared_held_blocks() and (old self).spared_retired_blocks()
  claim if fails { fails :card_failed and has_card_refused() }
  claim if succeeds and (old self).is_in_step() { @is_in_step() }
  claim if succeeds {
    is_layer_of(@layout, result, bytes)
      and @catalog.reserved == old @catalog.reserved + result.extents
      and @catalog.retired == old @catalog.retired
  }

  extents = @catalog.allocate(@layout.blocks_for(bytes.size))
  prove every block: u32 {
    times_held(old @catalog.files, block) == 0 or times_covered(extents, block) == 0
  }

  // A retired block is never allocated.
  prove every block: u32 {
    times_covered(old @catalog.retired, block) == 0 or times_covered(extents, block) == 0
  }

  contents.write(@layout, bytes, extents) catch problem {
    // Whatever the retries find, the card has failed in this call.
    prove problem is :card_failed and has_card_refused()
    @retire_worn_in_layer(bytes, extents)
    fail problem
  }
}
