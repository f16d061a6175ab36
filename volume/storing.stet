// Makes room for new layers, and writes them to the card.

part of thinfs

fn Volume.check_new_file(self, name: Str, layers: [List<u8>]) {
  if layers.is_empty() { fail Problem.no_layers }
  if name.size > max_name_size { fail Problem.name_too_long }
  if @catalog.find(name) is not none { fail Problem.name_taken }
}

fn check_room(needed: Int, available: Int) {
  if needed > available { fail Problem.no_room(Shortfall { needed, available }) }
}

// How many of the first layers would fit, if everything that may be shed were.
fn Volume.count_that_fit(self, layers: [List<u8>]) -> Size {
  proved require not @is_unsaved
  claim result <= layers.size and @could_fit(layers[..result])
  claim result == layers.size or not @could_fit(layers[..result + 1])

  var room = @catalog.available_blocks()
  for number, layer in layers {
    invariant room >= 0
      and room == @catalog.available_blocks() - @layout.blocks_needed(layers[..number])

    room -= @layout.blocks_for(layer.size)
    if room < 0 { return number }
  }

  layers.size
}

// Stores a new file, which was `given` these layers and perhaps finer ones that were left out.
fn Volume.store(
  edit self,
  name: Str,
  layers: [List<u8>],
  given: Size,
  tags: Tags,
  on_card: Journal?,
) -> Receipt {
  proved require not @is_unsaved and name.size <= max_name_size
  claim @catalog.is_thinned_from(old @catalog)
  claim if fails and not fails :card_failed {
    Card.write never called and identical(self, old self)
  }

  claim if (old self).could_fit(layers) {
    succeeds or card_is_to_blame()
  } else {
    fails :no_room(_)
  }

  claim if succeeds {
    not @is_unsaved and result.layers_stored == layers.size and @holds(name, layers, given, tags)
  }

  claim if succeeds { @shed_for(name, layers, old self, result.shed) }
  claim @spared_files_of(old @catalog) and (old self).spared_retired_blocks()
  claim (old @catalog.retired).is_prefix_of(@catalog.retired)
  claim @catalog.retired == old @catalog.retired or write_was_refused()
  claim if succeeds and (old self).is_in_step() { @is_in_step() }

  needed = layers.sum(layer => @layout.blocks_for(layer.size))
  check_room(needed, @catalog.available_blocks())
  prove @could_fit(layers) and needed == @layout.blocks_needed(layers)
  (stored, shed) = @place_layers(borrow_each(layers), needed, growing: none, on_card)
  @finish_change(:add(File.new(name, tags, given, stored)))
  Receipt { layers_stored: layers.size, shed }
}

// Layers are written from borrows, so that `add_layer` needn't copy its bytes into a list.
fn borrow_each(layers: [List<u8>]) -> List<[u8]> {
  claim result.size == layers.size and every i in 0..layers.size { result[i] == layers[i] }

  layers.map(layer => layer[..])
}

// Begins a change, makes room for layers that take `needed` blocks, and writes them. Returns them,
// for `finish_change` to give to their file, and what was shed.
fn Volume.place_layers(
  edit self,
  layers: [[u8]],
  needed: Int,
  growing: Str?,
  on_card: Journal?,
) -> (List<Layer>, List<Shed>) {
  proved require not @is_unsaved and @can_spare(growing, needed)
  claim @layout == old @layout and @catalog.policy() == (old @catalog).policy()
  claim @catalog.is_thinned_from(old @catalog) and identical(@catalog.storms, old @catalog.storms)
  claim if growing is some(name) { @catalog.find(name) == (old @catalog).find(name) }
  claim @spared_held_blocks() and (old self).spared_retired_blocks()
  claim (old @catalog.retired).is_prefix_of(@catalog.retired)
  claim (fails and write_was_refused()) or @catalog.retired == old @catalog.retired
  claim if fails { fails :card_failed }
  claim succeeds or card_is_to_blame()
  claim if succeeds and (old self).is_in_step() { @is_in_step() }
  claim if succeeds { @is_unsaved and @has_reserved(result.0, layers) }
  claim if succeeds {
    any thinned: Catalog {
      made_room(thinned, needed, growing, old @catalog, result.1)
        and @catalog.has_same_files_as(thinned)
    }
  }

  // Both copies of the journal have to forget a layer before its blocks are reused.
  claim before Volume.write_layers(volume, _) {
    volume.journal.has_both_copies() and if (old self).is_in_step() { volume.is_in_step() }
  }

  @begin_change(on_card)
  shed = @make_room(needed, growing)
  spec thinned = @catalog
  stored = @write_layers(layers)
  prove made_room(thinned, needed, growing, old @catalog, shed)
    and @catalog.has_same_files_as(thinned)
  (stored, shed)
}

// Sheds layers until this many blocks are free, and saves that. A file that's `growing` by a layer
// keeps its own, or it would have a gap.
fn Volume.make_room(edit self, needed: Int, growing: Str?) -> List<Shed> {
  proved require @is_unsaved and @catalog.reserved.is_empty() and @can_spare(growing, needed)
  claim @layout == old @layout and @catalog.policy() == (old @catalog).policy()
  claim @catalog.is_thinned_from(old @catalog) and @catalog.retired == old @catalog.retired
  claim identical(@catalog.storms, old @catalog.storms)
  claim if growing is some(name) { @catalog.find(name) == (old @catalog).find(name) }
  claim every block: u32 { (old @layout).has_spared(block) }
  claim if fails { fails :card_failed }
  claim succeeds or card_is_to_blame()
  claim if succeeds { made_room(@catalog, needed, growing, old @catalog, result) }
  claim if succeeds {
    @is_unsaved and @catalog.reserved.is_empty() and @journal.has_both_copies()
  }

  claim if succeeds and (old self).is_in_step() { @is_in_step() }

  shed = if growing is some(name) {
    @catalog.make_room_beside(name, needed)
  } else {
    @catalog.make_room(needed)
  }

  spec bytes = @journal.contents
  prove if (old self).is_in_step() {
    is_saved_in(@catalog, bytes + saved.shed_bytes(shed), @layout)
  } by {
    if growing is some(name) {
      saved.shedding_beside_stays_saved(old @catalog, @catalog, name, needed, shed, bytes, @layout)
    } else {
      saved.shedding_stays_saved(old @catalog, @catalog, needed, shed, bytes, @layout, spared: none)
    }
  }

  @save_shedding(shed)
  shed
}

// Saves the loss of these layers, which the catalog in memory has shed. Every free block can then
// be written.
fn Volume.save_shedding(edit self, shed: [Shed]) {
  claim every block: u32 { (old @layout).has_spared(block) }
  claim if fails { fails :card_failed and card_is_to_blame() } else { @journal.has_both_copies() }
  claim if succeeds
      and is_saved_in(@catalog, old @journal.contents + saved.shed_bytes(shed), @layout) {
    @is_in_step()
  }

  var change = List<u8>()
  for done, each in shed {
    invariant change == saved.shed_bytes(shed[..done])

    records.put_shed(edit change, each.name)
  }

  // A stale copy of the journal may still give the free blocks to some file.
  if not shed.is_empty() or not @journal.has_both_copies() { @commit(change) }
}

// Writes layers to blocks that are free already, and returns once they'd survive a power cut.
fn Volume.write_layers(edit self, layers: [[u8]]) -> List<Layer> {
  proved require @is_unsaved and @catalog.reserved.is_empty()
  claim @has_only_retired_since(old self)
  claim (old self).spared_held_blocks() and (old self).spared_retired_blocks()
  claim if fails { fails :card_failed and write_was_refused() }
  claim if succeeds and (old self).is_in_step() { @is_in_step() }
  claim if succeeds {
    @has_reserved(result, layers) and @catalog.retired == old @catalog.retired
  }

  var stored = List<Layer>()
  for done, bytes in layers {
    invariant @has_only_retired_since(old self)
    invariant @catalog.reserved == extents_of(stored)
    invariant (old self).spared_held_blocks()
    invariant @catalog.retired == old @catalog.retired and (old self).spared_retired_blocks()

    invariant stored.size == done
      and every i in 0..done { is_layer_of(@layout, stored[i], layers[i]) }

    stored.push(@write_layer(bytes))
  }

  // A driver with a write cache only reports a worn block now.
  sectors.flush() catch problem {
    @retire_worn_in_all_layers(layers, stored)
    fail problem
  }

  stored
}

// Writes a layer to free blocks, which stay reserved until the catalog gives them to a file.
fn Volume.write_layer(edit self, bytes: [u8]) -> Layer {
  proved require @is_unsaved
  claim @has_only_retired_since(old self)
  claim (old self).spared_held_blocks() and (old self).spared_retired_blocks()
  claim if fails { fails :card_failed and write_was_refused() }
  claim if succeeds and (old self).is_in_step() { @is_in_step() }
  claim if succeeds {
    is_layer_of(@layout, result, bytes)
      and @catalog.reserved == old @catalog.reserved + result.extents
      and @catalog.retired == old @catalog.retired
  }

  extents = @catalog.allocate(@layout.blocks_for(bytes.size))
  prove every block: u32 {
    times_held(old @catalog.files, block) == 0 or times_covered(extents, block) == 0
  }

  // A retired block is never allocated.
  prove every block: u32 {
    times_covered(old @catalog.retired, block) == 0 or times_covered(extents, block) == 0
  }

  contents.write(@layout, bytes, extents) catch problem {
    // Whatever the retries find, the card has failed in this call.
    prove problem is :card_failed and write_was_refused()
    @retire_worn_in_layer(bytes, extents)
    fail problem
  }
}
