// The terms that a volume's claims use. None of this runs.

part of thinfs

// Whether the call's check of the card has passed.
spec fn knows_the_card() -> Bool { Volume.check_card returned _ }

spec fn Volume.takes_new_file(self, name: Str, layers: [List<u8>]) -> Bool {
  not @is_unsaved
    and layers.size > 0
    and name.size <= 64
    and every _, other in @catalog.files { other.name != name }
}

spec fn Volume.takes_storm(self, name: Str) -> Bool {
  count = @catalog.storms.size + 1
  @catalog.storms.has(name) or (count <= 256 and 8 * count <= @layout.block_count)
}

// Whether it has a storm with this name, times, rating and pair.
spec fn Volume.has_storm(self, info: StormInfo) -> Bool {
  opaque

  @catalog.storms.get(info.name) is some(found)
    and (info.start, info.end, info.rating) == (found.start, found.end, found.rating)
    and any pair: Pair {
      pair.is_of(found, @catalog.files)
        and info.before == @name_of(pair.before)
        and info.after == @name_of(pair.after)
    }
}

spec fn Volume.name_of(self, id: FileId?) -> Text? { @catalog.files.get(try id)?.name }

// Whether the records that the journal was given leave just the files and storms in memory.
spec fn Volume.is_in_step(self) -> Bool { is_saved_in(@catalog, @journal.contents, @layout) }

spec fn Volume.can_change(self, name: Str) -> Bool {
  not @is_unsaved and any _, found in @catalog.files { found.name == name }
}

// Whether these layers have room beside the essential layers, pinned files and retired blocks.
spec fn Volume.could_fit(self, layers: [List<u8>]) -> Bool {
  catalog.protected_blocks(@catalog.files)
      + blocks_in(@catalog.retired)
      + @layout.blocks_needed(layers)
    <= @layout.block_count
}

// The blocks that all of this file leaves, beside the essential layers, pinned files and retired
// blocks.
spec fn Volume.room_beside(self, kept: File) -> Int {
  others = catalog.protected_blocks(@catalog.files) - kept.protected_blocks()
  @layout.block_count - kept.total_blocks() - others - blocks_in(@catalog.retired)
}

// Whether the file with this name is `was`, with these bytes as its next layer.
spec fn Volume.holds_one_more(self, name: Str, was: File, bytes: [u8]) -> Bool {
  @catalog.find(name) is some(found)
    and found.is_grown_from(was)
    and found.layers.size == found.layers_given == was.layers_given + 1
    and is_layer_of(@layout, found.layers[was.layers_given], bytes)
}

// Whether the file with this name has these layers and tags.
spec fn Volume.holds(self, name: Str, layers: [List<u8>], given: Int, tags: Tags) -> Bool {
  @catalog.find(name) is some(found)
    and found.tags == tags
    and found.layers_given == given
    and found.layers.size == layers.size
    and every i in 0..layers.size { is_layer_of(@layout, found.layers[i], layers[i]) }
}

// Whether all that happened to other files is that `shed` went, lowest value first, and only until
// these layers had room.
spec fn Volume.shed_for(self, name: Str, layers: [List<u8>], before: Volume, shed: [Shed]) -> Bool {
  any thinned: Catalog {
    thinned.made_room(@layout.blocks_needed(layers), before.catalog, shed)
      and @catalog.differs_only_in(name, thinned)
  }
}

// The same for a new layer of this file, whose own layers can't go.
spec fn Volume.shed_for_layer(self, name: Str, bytes: [u8], before: Volume, shed: [Shed]) -> Bool {
  any thinned: Catalog {
    thinned.made_room_beside(name, @layout.blocks_for(bytes.size), before.catalog, shed)
      and @catalog.differs_only_in(name, thinned)
  }
}

// Whether there can be room for `needed` blocks without shedding from the file that's growing.
spec fn Volume.can_spare(self, growing: Str?, needed: Int) -> Bool {
  name = growing else return true
  @catalog.find(name) is some(kept)
    and needed <= @catalog.available_blocks() - kept.sheddable_blocks()
}

spec fn made_room(now: Catalog, needed: Int, growing: Str?, before: Catalog, shed: [Shed]) -> Bool {
  name = growing else return now.made_room(needed, before, shed)
  now.made_room_beside(name, needed, before, shed)
}

// Whether `stored` describes these layers, and has just the blocks that are reserved.
spec fn Volume.has_reserved(self, stored: [Layer], layers: [[u8]]) -> Bool {
  @catalog.reserved == extents_of(stored)
    and stored.size == layers.size
    and (every i in 0..layers.size { is_layer_of(@layout, stored[i], layers[i]) })
    and every layer in stored { history.can_save_layer(layer, @layout) }
}

// Whether no write so far has touched a layer that was there before, and still is.
spec fn Volume.spared_files_of(self, before: Catalog) -> Bool {
  every block: u32 {
    @layout.has_spared(block) or not @catalog.still_holds(block, before)
  }
}

// Whether a change is still under way, and has done nothing since `before` but retire blocks.
spec fn Volume.has_only_retired_since(self, before: Volume) -> Bool {
  @is_unsaved
    and @layout == before.layout
    and @catalog.policy() == before.catalog.policy()
    and identical(@catalog.files, before.catalog.files)
    and @catalog.has_same_files_as(before.catalog)
    and before.catalog.retired.is_prefix_of(@catalog.retired)
}

spec fn Volume.spared_held_blocks(self) -> Bool {
  every block: u32 {
    times_held(@catalog.files, block) == 0 or @layout.has_spared(block)
  }
}

spec fn Volume.spared_retired_blocks(self) -> Bool {
  every block: u32 {
    times_covered(@catalog.retired, block) == 0 or @layout.has_spared(block)
  }
}

spec fn is_layer_of(plan: Layout, layer: Layer, bytes: [u8]) -> Bool {
  layer.matches(bytes) and blocks_in(layer.extents) == plan.blocks_for(bytes.size)
}
