// Saves changes to the catalog, so that a power cut leaves each one whole or absent, and a bad
// sector loses none.
//
// The journal has two copies (journal_copy.stet), numbered 0 and 1. Each is kept in an area, which
// is just a run of sectors (area.stet). A change is added to both copies. When it doesn't fit, or
// meets a bad sector, a new snapshot replaces them. One copy is finished before the other is
// touched, and one that's damaged goes first. So a power cut always leaves a good copy, even if a
// sector was already bad.

import ../card { Card }
import ./blame { card_is_to_blame }
import ./layout { Layout, CopyNumber }
import ./problem { Problem }
import ./journal_copy { Appended, Edition, Found, JournalCopy }
import ./sectors

pub type Journal {
  pub readonly layout: Layout,
  edition: Edition,

  // A copy is none if it's stale, which is to say damaged or behind.
  copies: [JournalCopy?; 2],

  // The snapshot and each change since. That `open` finds these bytes again is only tested.
  pub readonly contents: ProofOnly<List<u8>>,
}
  claim every slot in @copies {
    if slot is some(kept) { kept.area.end <= @layout.area_start(2) }
  }

// Whether every write to the card so far has stayed in front of the blocks.
spec fn spared_blocks(layout: Layout) -> Bool {
  sectors.wrote_only_between(0, layout.area_start(2))
}

// Starts an empty journal, whatever the card held before.
pub fn Journal.create(layout: Layout) -> Journal {
  // A stale copy goes first here too. If a label couldn't be erased, a mount after a power cut will
  // still look for the old journal.
  first = (read_copies(layout).0.stale_copy() catch _ { none }) else 0
  edition = journal_copy.write_empty_copies(layout, first)
  (created, _) = read_copies(layout) catch _ { fail Problem.card_failed }
  if created.edition != edition { fail Problem.card_failed }
  created
}

// Returns the journal, and its snapshot joined with each change since.
pub fn Journal.open(layout: Layout) -> (Journal, List<u8>) {
  claim Card.write never called
  claim if succeeds { result.0.layout == layout and result.0.contents == result.1 }

  // If a call failed without a power cut, its writes mustn't be read now and then lost.
  sectors.flush()
  read_copies(layout)
}

// Replaces a stale copy with the records that `open` returned. The edition stays the same, so a
// volume that has this card mounted elsewhere carries on. If too few sectors take a write, the copy
// stays stale, and the card can still be read.
pub fn Journal.repair(edit self, records: [u8]) {
  proved require records == @contents
  claim @layout == old @layout and @contents == old @contents and spared_blocks(old @layout)

  number = @stale_copy() else return
  if JournalCopy.write(@layout.area(number), @edition, records) is :saved(written) {
    @copies[number] = written
  }
}

// Fails unless `open` would find the records that this journal has. If that takes more than a look
// at the heads, it returns what `open` would, since a copy may have been damaged or replaced.
pub fn Journal.check(self) -> Journal? {
  claim Card.write never called

  is_known =
    @copies.all(slot => slot is some(kept) and (kept.is_known_by_its_heads() catch _ { false }))
  if is_known { return none }
  (found, _) = read_copies(@layout)
  if found.edition != @edition { fail Problem.needs_mount }
  found
}

// Carries on from the copies that `check` found.
pub fn Journal.adopt(edit self, found: Journal) {
  require found.layout == @layout and found.edition == @edition

  @copies = found.copies
}

pub fn Journal.has_both_copies(self) -> Bool { @stale_copy() is none }

// Saves a change. If it can't be added to both copies, it saves `snapshot()`, which has to include
// the change.
pub fn Journal.commit(edit self, change: [u8], snapshot: fn() -> List<u8>) {
  claim @layout == old @layout and spared_blocks(old @layout)
  claim if fails { fails :card_failed and card_is_to_blame() }
  claim if succeeds {
    @has_both_copies() and (@contents == old @contents + change or @contents == snapshot())
  }

  var bad = List<Size>()
  if @has_room_for(change) {
    match @append_to_both(change) {
      :saved => return
      :met_bad_sectors(found) => bad = found
    }
  }

  first = @copy_to_replace_first()
  self = write_snapshot(@layout, @edition.generation + 1, snapshot(), first, bad)
}

// The other copy is all there is while this one is written, and may have a bad sector that nothing
// has read yet.
fn Journal.copy_to_replace_first(self) -> CopyNumber {
  claim Card.write never called
  claim if fails { fails :card_failed and card_is_to_blame() }

  // If one is stale, `check` has just read all of the other.
  first = @copies[0] else return 0
  second = @copies[1] else return 1
  if (JournalCopy.read(@layout.area(1)).state == second) catch _ { false } { return 0 }

  // A card that has stopped reading altogether says nothing about which copy is bad.
  if not first.can_be_read() { fail Problem.card_failed }
  1
}

fn Journal.append_to_both(edit self, change: [u8]) -> Appended {
  proved require @has_room_for(change)

  if @append_to(0, change) is :met_bad_sectors(bad) { return :met_bad_sectors(bad) }
  if @append_to(1, change) is :met_bad_sectors(bad) { return :met_bad_sectors(bad) }
  @edition = @edition.after(change)
  @contents = proof_only(@contents + change)
  :saved
}

fn Journal.append_to(edit self, number: CopyNumber, change: [u8]) -> Appended {
  proved require @copies[number] is some(sound) and sound.has_room_for(change)

  edit kept = @copies[number] else panic("a stale copy takes no changes")
  kept.append(change)
}

fn Journal.has_room_for(self, change: [u8]) -> Bool {
  @copies.all(slot => slot is some(kept) and kept.has_room_for(change))
}

fn Journal.stale_copy(self) -> CopyNumber? {
  if @copies[0] is none { 0 } else if @copies[1] is none { 1 } else { none }
}

// Returns the journal that the newer copy holds, and its records. The other is stale unless it has
// the very same ones.
fn read_copies(layout: Layout) -> (Journal, List<u8>) {
  claim if succeeds { result.0.layout == layout and result.0.contents == result.1 }

  var copies: [JournalCopy?; 2] = [none, none], best: Found? = none
  var verdict = Problem.damaged_catalog
  for number in 0..2 {
    found = JournalCopy.read(layout.area(number)) catch problem {
      // A read that failed may work next time, so that isn't reported as damage.
      if problem is :card_failed { verdict = problem }
      continue
    }

    // A copy that has lost its newest changes still looks whole, so the longer one is right.
    copies[number] = found.state
    if best is some(other) and not found.state.edition.is_newer_than(other.state.edition) {
      continue
    }

    best = found
  }

  Found { state, records } = take best else fail verdict
  for edit slot in copies {
    if slot?.edition != state.edition { slot = none }
  }

  (Journal { layout, edition: state.edition, copies, contents: proof_only(records) }, records)
}

fn write_snapshot(
  layout: Layout,
  generation: Size,
  snapshot: [u8],
  first: CopyNumber,
  bad: [Size],
) -> Journal {
  claim spared_blocks(layout)
  claim if fails { fails :card_failed and card_is_to_blame() }
  claim if succeeds {
    result.layout == layout and result.contents == snapshot and result.has_both_copies()
  }

  edition = Edition.of(generation, snapshot)
  var copies: [JournalCopy?; 2] = [none, none]
  for number in [first, 1 - first] {
    :saved(written) =
      JournalCopy.write(layout.area(number), edition, snapshot, bad) else fail Problem.card_failed
    copies[number] = written
  }

  Journal { layout, edition, copies, contents: proof_only(snapshot) }
}
