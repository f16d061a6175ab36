// How a change begins and ends. Each call that changes a volume takes the same steps:
//
// 1. `check_card`, and then any refusals of its own. Nothing has been written so far.
// 2. `begin_change`. From here on, a failure leaves the volume in need of a mount. A call with new
//    layers takes this step through `place_layers`, which also makes room and writes them.
// 3. `finish_change`, which changes the catalog and saves the record of that.

part of thinfs

fn Volume.check_mounted(self) {
  if @is_unsaved { fail Problem.needs_mount }
}

// Fails unless a mount would find what this volume knows. If a copy of the journal may have been
// damaged or replaced, it returns the journal as the card has it. That's left for `begin_change`,
// since the call may still be refused.
fn Volume.check_card(edit self) -> Journal? {
  claim Card.write never called
  claim if fails :card_failed {
    identical(self, Volume { ..old self, is_unsaved: true })
  } else {
    identical(self, old self)
  }

  claim if fails { fails :needs_mount or fails :card_failed } else { not @is_unsaved }

  @check_mounted()
  {
    if Layout.read_label() != @layout { fail Problem.needs_mount }
    @journal.check()
  } catch problem {
    if problem is not :card_failed { fail Problem.needs_mount }
    @is_unsaved = true
    fail problem
  }
}

fn Volume.begin_change(edit self, on_card: Journal?) {
  @layout.repair_label()
  @is_unsaved = true
  if on_card is some(found) { @journal.adopt(found) }
}

fn Volume.finish_change(edit self, take change: Change) {
  proved require @is_unsaved and @catalog.reserved == change.new_extents()
  proved require change.can_be_saved(@layout)
  claim (old change).leads(old @catalog, @catalog)
  claim @layout == old @layout and @catalog.policy() == (old @catalog).policy()
  claim @catalog.retired == old @catalog.retired
  claim every block: u32 { (old @layout).has_spared(block) }
  claim if fails { fails :card_failed and card_is_to_blame() } else { not @is_unsaved }
  claim if succeeds and (old self).is_in_step() { @is_in_step() }

  // No file gets back a block that it shed for this change.
  spec record = (old change).record()
  claim every earlier: Catalog {
    if (old change).comes_after_shedding(earlier, old @catalog) {
      every block: u32 {
        times_held(old @catalog.files, block) > 0 or not @catalog.still_holds(block, earlier)
      }
    }
  } by {
    (old change).returns_no_shed_block(earlier, old @catalog, @catalog)
  }

  bytes = change.apply_to(edit @catalog)
  proof saved.stays_saved(old @catalog, @catalog, record, @journal.contents, @layout, spared: none)
  @commit(bytes)
  @is_unsaved = false
}

// Makes a change that has no layers to write.
fn Volume.make_change(edit self, take change: Change, on_card: Journal?) {
  proved require not @is_unsaved and change.new_extents().is_empty()
  proved require change.can_be_saved(@layout)

  @begin_change(on_card)
  @finish_change(change)
}

// Saves a change that the catalog in memory already has.
fn Volume.commit(edit self, change: [u8]) {
  claim every block: u32 { (old @layout).has_spared(block) }
  claim if fails { fails :card_failed } else { @journal.has_both_copies() }
  claim succeeds or card_is_to_blame()
  claim if succeeds and is_saved_in(@catalog, old @journal.contents + change, @layout) {
    @is_in_step()
  }

  proof saved.saved_files_can_be_saved_again(@catalog, @journal.contents + change, @layout)
  @journal.commit(change, () => saved.snapshot_of(@catalog))
}
