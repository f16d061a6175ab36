// Finds the blocks that are at fault when the card refuses a layer, and retires them.

part of thinfs

// A failed flush names no block, so this tries those of every layer that was written before it.
fn Volume.retire_worn_in_all_layers(edit self, layers: [[u8]], stored: [Layer]) {
  proved require @is_unsaved and @catalog.reserved == extents_of(stored)
  claim @has_only_retired_since(old self)
  claim (old self).spared_held_blocks() and (old self).spared_retired_blocks()
  claim if fails { fails :card_failed }

  prove every block: u32 {
    times_covered(extents_of(stored), block) == 0
      or (times_held(@catalog.files, block) == 0 and times_covered(@catalog.retired, block) == 0)
  }

  for done, layer in stored {
    invariant @has_only_retired_since(old self)
    invariant (old self).spared_held_blocks() and (old self).spared_retired_blocks()
    invariant every block: Int {
      times_covered(extents_of(stored[done..]), block) <= times_covered(@catalog.reserved, block)
    }

    prove extents_of(stored[done..]) == layer.extents + extents_of(stored[done + 1..])
    prove extents_of(stored) == extents_of(stored[..done]) + extents_of(stored[done..])
    prove every block: Int { times_covered(@catalog.reserved, block) <= 1 }
    prove every block: Int {
      times_covered(extents_of(stored[done..]), block)
        == times_covered(layer.extents, block)
          + times_covered(extents_of(stored[done + 1..]), block)
    }

    prove every block: u32 {
      times_covered(layer.extents, block) <= times_covered(extents_of(stored), block)
    }

    @retire_worn_in_layer(layers[done], layer.extents)
  }
}

// After the card has refused a layer, tries its blocks one by one, and retires those at fault.
fn Volume.retire_worn_in_layer(edit self, bytes: [u8], extents: [Extent]) {
  proved require @is_unsaved
  proved require every block: Int {
    times_covered(extents, block) <= times_covered(@catalog.reserved, block)
  }

  claim @has_only_retired_since(old self)
  claim every block: Int {
    times_covered(extents, block) > 0
      or times_covered(@catalog.reserved, block) == times_covered(old @catalog.reserved, block)
  }

  claim every block: u32 {
    times_covered(extents, block) > 0 or (old @layout).has_spared(block)
  }

  claim if fails { fails :card_failed }
  claim if succeeds and (old self).is_in_step() { @is_in_step() }

  var rest = bytes
  for done, extent in extents {
    // The blocks that are still to be tried stay reserved, so none is retired twice.
    invariant every other: Int {
      times_covered(extents[done..], other) <= times_covered(@catalog.reserved, other)
    }

    for block in extent.start..extent.start + extent.count {
      invariant every other: Int {
        times_covered(extents[done + 1..], other) + Int(other >= block and extent.covers(other))
          <= times_covered(@catalog.reserved, other)
      }

      part = rest.first_items(@layout.block_size)
      rest = rest[part.size..]
      prove times_covered(extents, block) > 0 and times_covered(@catalog.reserved, block) == 1
      @retire_block_if_worn(block, part)
    }
  }
}

// A block is only at fault if the card takes another write between two that the block refuses. That
// one is an empty change, which fails the call if it's the power or the whole card that has gone.
fn Volume.retire_block_if_worn(edit self, block: u32, bytes: [u8]) {
  proved require @is_unsaved and times_covered(@catalog.reserved, block) > 0
  claim @has_only_retired_since(old self)
  claim every other: Int {
    other == block
      or times_covered(@catalog.reserved, other) == times_covered(old @catalog.reserved, other)
  }

  claim every other: u32 { other == block or (old @layout).has_spared(other) }
  claim if fails { fails :card_failed }
  claim if succeeds and (old self).is_in_step() { @is_in_step() }

  if contents.retry(@layout, block, bytes) { return }
  @commit([])
  if contents.retry(@layout, block, bytes) { return }

  extent = @catalog.retire(block)
  var change = List<u8>()
  records.put_retire(edit change, extent)
  spec record = Record.retire(extent)
  proof saved.stays_saved(old @catalog, @catalog, record, @journal.contents, @layout, spared: none)
  @commit(change)
}
