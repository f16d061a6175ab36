// Saves changes to the catalog, so that a power cut leaves each one whole or absent, and a bad
// sector loses none.
//
// Each of the two areas has a copy of the journal (replica.stet), and each change is added to both.
// When one doesn't fit, or meets a bad sector, a new snapshot replaces it all. One area is finished
// before the other is touched, and one that's damaged goes first. So a power cut always leaves a
// good copy, even if a sector was already bad.

import ../card { Card }
import ./area { has_lost_a_write }
import ./layout { Layout, Side }
import ./problem { Problem }
import ./replica { Edition, Found, Replica }
import ./sectors

pub type Journal {
  pub readonly layout: Layout,
  edition: Edition,

  // A side has none if it's stale, which is to say damaged or behind.
  replicas: [Replica?; 2],

  // The snapshot and each change since. That `open` finds these bytes again is only tested.
  pub readonly contents: ProofOnly<List<u8>>,
}
  claim every slot in @replicas {
    if slot is some(kept) { kept.area.end <= @layout.area_start(2) }
  }

// Whether every write to the card so far has stayed in front of the blocks.
spec fn spared_blocks(layout: Layout) -> Bool {
  sectors.wrote_only_between(0, layout.area_start(2))
}

pub spec fn has_card_failed() -> Bool { has_lost_a_write() or Replica.can_be_read returned false }

// Starts an empty journal, whatever the card held before.
pub fn Journal.create(layout: Layout) -> Journal {
  // If a label is stuck, a mount can find the old journal even after a power cut here.
  first_side = (read_best_copy(layout).0.stale_side() catch _ { none }) else 0
  var generation: Size = 0
  for side in [first_side, 1 - first_side] {
    written = Replica.write(layout.area(side), Edition.of(0, []), [])
    for stuck in replica.generations_beside(layout.area(side), written) {
      generation = max(generation, stuck + 1)
    }
  }

  // An old snapshot that couldn't be erased must never pass for the newer one.
  edition = Edition.of(generation, [])
  if generation > 0 {
    for side in 0..2 { _ = Replica.write(layout.area(side), edition, []) }
  }

  (created, _) = read_best_copy(layout) catch _ { fail Problem.card_failed }
  if created.edition != edition { fail Problem.card_failed }
  created
}

// Returns the journal, and its snapshot joined with each change since.
pub fn Journal.open(layout: Layout) -> (Journal, List<u8>) {
  claim Card.write never called
  claim if succeeds { result.0.layout == layout and result.0.contents == result.1 }

  // If a call failed without a power cut, its writes mustn't be read now and then lost.
  sectors.flush()
  read_best_copy(layout)
}

// Replaces a stale copy with the records that `open` returned. The edition stays the same, so a
// volume that has this card mounted elsewhere carries on. If too few sectors take a write, the copy
// stays stale, and the card can still be read.
pub fn Journal.repair(edit self, records: [u8]) {
  proved require records == @contents
  claim @layout == old @layout and @contents == old @contents and spared_blocks(old @layout)

  side = @stale_side() else return
  @replicas[side] = Replica.write(@layout.area(side), @edition, records)
}

// Fails unless `open` would find the records that this journal has. If that takes more than a look
// at the heads, it returns what `open` would, since a copy may have been damaged or replaced.
pub fn Journal.check(self) -> Journal? {
  claim Card.write never called

  is_known =
    @replicas.all(slot => slot is some(kept) and (kept.is_known_by_its_heads() catch _ { false }))
  if is_known { return none }
  (found, _) = read_best_copy(@layout)
  if found.edition != @edition { fail Problem.needs_mount }
  found
}

// Carries on from the copies that `check` found.
pub fn Journal.adopt(edit self, found: Journal) {
  require found.layout == @layout and found.edition == @edition

  @replicas = found.replicas
}

pub fn Journal.has_both_copies(self) -> Bool { @stale_side() is none }

// Saves a change. If it can't be added to both copies, it saves `snapshot()`, which has to include
// the change.
pub fn Journal.commit(edit self, change: [u8], snapshot: fn() -> List<u8>) {
  claim @layout == old @layout and spared_blocks(old @layout)
  claim if fails { fails :card_failed and has_card_failed() }
  claim if succeeds {
    @has_both_copies() and (@contents == old @contents + change or @contents == snapshot())
  }

  var bad = List<Size>()
  if @replicas.all(slot => slot is some(kept) and kept.has_room_for(change)) {
    bad = @append_to(0, change)
    if bad.is_empty() { bad = @append_to(1, change) }
    if bad.is_empty() {
      @edition = @edition.after(change)
      @contents = proof_only(@contents + change)
      return
    }
  }

  first_side = @side_to_replace_first()
  self = write_snapshot(@layout, @edition.generation + 1, snapshot(), first_side, bad)
}

// The other side is all there is while this one is written, and may have a bad sector that nothing
// has read yet.
fn Journal.side_to_replace_first(self) -> Side {
  claim Card.write never called
  claim if fails { fails :card_failed and has_card_failed() }

  // If one is stale, `check` has just read all of the other.
  first = @replicas[0] else return 0
  second = @replicas[1] else return 1
  if (Replica.read(@layout.area(1)).replica == second) catch _ { false } { return 0 }

  // A card that has stopped reading altogether says nothing about which side is bad.
  if not first.can_be_read() { fail Problem.card_failed }
  1
}

fn Journal.append_to(edit self, side: Side, change: [u8]) -> List<Size> {
  proved require @replicas[side] is some(sound) and sound.has_room_for(change)

  edit kept = @replicas[side] else panic("a stale copy takes no changes")
  kept.append(change)
}

fn Journal.stale_side(self) -> Side? {
  if @replicas[0] is none { 0 } else if @replicas[1] is none { 1 } else { none }
}

fn read_best_copy(layout: Layout) -> (Journal, List<u8>) {
  claim if succeeds { result.0.layout == layout and result.0.contents == result.1 }

  var first = read_copy(layout, 0) catch problem {
    // A read that failed may work next time, so that isn't reported as damage.
    return read_copy(layout, 1) catch :damaged_catalog { fail problem }
  }

  // A copy that has lost its newest changes still looks whole, so the longer one is right.
  second = read_copy(layout, 1) catch _ { return first }
  if second.0.edition.is_newer_than(first.0.edition) { return second }
  if second.0.edition == first.0.edition { first.0.replicas[1] = second.0.replicas[1] }
  first
}

// Returns the journal that one side holds, taking the other to be stale.
fn read_copy(layout: Layout, side: Side) -> (Journal, List<u8>) {
  claim if succeeds { result.0.layout == layout and result.0.contents == result.1 }

  Found { replica: found, records } = take Replica.read(layout.area(side))
  var replicas: [Replica?; 2] = [none, none]
  edition = found.edition
  replicas[side] = found
  (Journal { layout, edition, replicas, contents: proof_only(records) }, records)
}

fn write_snapshot(
  layout: Layout,
  generation: Size,
  snapshot: [u8],
  first_side: Side,
  bad: [Size],
) -> Journal {
  claim spared_blocks(layout)
  claim if fails { fails :card_failed and has_card_failed() }
  claim if succeeds {
    result.layout == layout and result.contents == snapshot and result.has_both_copies()
  }

  edition = Edition.of(generation, snapshot)
  var replicas: [Replica?; 2] = [none, none]
  for side in [first_side, 1 - first_side] {
    replicas[side] = Replica.write(layout.area(side), edition, snapshot, bad)
    if replicas[side] is none { fail Problem.card_failed }
  }

  Journal { layout, edition, replicas, contents: proof_only(snapshot) }
}
