// Saves changes to the catalog, so that a power cut leaves each one whole or absent, and a bad
// sector loses none.
//
// Each of the two areas has a copy of the journal. A copy is a snapshot of the catalog, and then a
// window of erased sectors, which changes fill a frame at a time. When a change doesn't fit, a new
// snapshot replaces it all. One area is finished before the other is touched, so a power cut always
// leaves a good copy.
//
// A snapshot's stamp is its generation, which counts the snapshots. A change's stamp is a digest of
// the snapshot and every change up to it, so a few heads tell this journal from any other. The
// earlier version stamped a change with the generation too.

import crc { crc64 }
import ../card { Card, sector_size }
import ./frame { Head }
import ./layout { Layout }
import ./problem { Problem }
import ./sectors

// A window is as large as its snapshot, so the average change costs a constant number of sectors,
// and a copy is no more than twice the catalog. This keeps a tiny catalog's snapshots apart.
const min_window_sectors = 256

pub type Area = Int where 0 <= it <= 1

pub type Journal {
  pub readonly layout: Layout,

  // The heads of the snapshot and of the last frame, which may be the snapshot too.
  first: Head,
  newest: Head,

  // The CRC-64 of the snapshot and each change since, seeded with the generation.
  digest: u64,

  // The part of the window that's still free, in sectors from the start of an area.
  next: Size,
  end: Size,

  // An area whose copy is damaged or behind. The next commit replaces it.
  pub stale_area: Area? = none,

  // An area that couldn't be read just after it was replaced. If `check` called it stale, every
  // change would save the whole catalog.
  unreadable_area: Area? = none,

  // The snapshot and each change since. That `open` finds these bytes again is only tested.
  pub readonly contents: ProofOnly<List<u8>>,
}
  claim @end <= @layout.area_sectors()

// Whether every write to the card so far has stayed in front of the blocks.
spec fn spared_blocks(layout: Layout) -> Bool {
  sectors.wrote_only_between(0, layout.area_start(2))
}

// Starts an empty journal, whatever the card held before.
pub fn Journal.create(layout: Layout) -> Journal { write_snapshot(layout, 0, [], first_area: 0) }

// Returns the journal, and its snapshot joined with each change since. It repairs nothing, so that
// a card that has stopped taking writes can still be read.
pub fn Journal.open(layout: Layout) -> (Journal, List<u8>) {
  claim Card.write never called
  claim if succeeds { result.0.layout == layout and result.0.contents == result.1 }

  // If a call failed without a power cut, its writes mustn't be read now and then lost.
  sectors.flush()
  read_best_copy(layout)
}

// Fails unless `open` would find this journal, and returns the area that it would find stale.
pub fn Journal.check(self) -> Area? {
  claim Card.write never called

  if @is_known_by_its_heads() { return none }
  (found, _) = read_best_copy(@layout)
  if found.identity() != @identity() { fail Problem.needs_mount }
  found.stale_area
}

pub fn Journal.has_both_copies(self) -> Bool { @stale_area is none }

// Saves a change. If the window is full or a copy is stale, it saves `snapshot()`, which has to
// include the change.
pub fn Journal.commit(edit self, change: [u8], snapshot: fn() -> List<u8>) {
  claim @layout == old @layout and spared_blocks(old @layout)
  claim if succeeds {
    @has_both_copies() and (@contents == old @contents + change or @contents == snapshot())
  }

  needed = frame.sectors_for(change.size)
  if @has_both_copies() and needed <= @end - @next {
    digest = crc64(@digest, change)
    for area in 0..2 {
      frame.write(@layout.area_start(area) + @next, stamp_of(digest), change)
    }

    @digest = digest
    @newest = Head.for_body(stamp_of(digest), change)
    @next += needed
    @contents = proof_only(@contents + change)
  } else {
    self = write_snapshot(@layout, @generation() + 1, snapshot(), first_area: @stale_area else 0)
    for area in 0..2 {
      _ = @has_its_heads_in(area) catch _ { @unreadable_area = area }
    }
  }
}

fn Journal.generation(self) -> Size { @first.stamp }

// This grows with each change.
fn Journal.position(self) -> (Size, Size) { (@generation(), @next) }

fn Journal.identity(self) -> (Head, Head, Size, u64) { (@first, @newest, @next, @digest) }

fn stamp_of(digest: u64) -> Size { Size(digest >> 8) }

// Whether a few sectors show that both copies are still this journal. They can't if a copy is
// stale, or if the last change has the earlier version's stamp, which says nothing of the rest.
fn Journal.is_known_by_its_heads(self) -> Bool {
  @has_both_copies()
    and (@newest == @first or @newest.stamp == stamp_of(@digest))
    and [0, 1].all(area => @has_its_heads_in(area) catch _ { area == @unreadable_area })
}

// Any other change would have replaced the snapshot, or put a frame after the newest.
fn Journal.has_its_heads_in(self, area: Area) -> Bool {
  start = @layout.area_start(area)
  read_head(start) == @first
    and read_head(start + @next - frame.sectors_for(@newest.body_size)) == @newest
    and (@next == @end or read_head(start + @next) is none)
}

fn read_head(at: Size) -> Head? { Head.parse(at, sectors.read(at, 1)) }

fn read_best_copy(layout: Layout) -> (Journal, List<u8>) {
  claim if succeeds { result.0.layout == layout and result.0.contents == result.1 }

  var first = read_copy(layout, 0) catch problem {
    // A read that failed may work next time, so that isn't reported as damage.
    return read_copy(layout, 1) catch :damaged_catalog { fail problem }
  }

  // A copy that has lost its newest changes still looks whole, so the longer one is right.
  second = read_copy(layout, 1) catch _ { return first }
  if second.0.position() > first.0.position() { return second }
  if second.0.position() == first.0.position() { first.0.stale_area = none }
  first
}

// Returns the journal that one area holds, taking the other to be stale.
fn read_copy(layout: Layout, area: Area) -> (Journal, List<u8>) {
  claim if succeeds { result.0.layout == layout and result.0.contents == result.1 }

  start = layout.area_start(area)
  head = read_head(start) else fail Problem.damaged_catalog
  bytes = sectors.read(start, window_end(layout, head) else fail Problem.damaged_catalog)
  var contents = copy head.body(bytes)
  var journal = after_snapshot(layout, head, contents)
  for at in journal.next..journal.end {
    rest = bytes[at * sector_size..]
    change = Head.parse(start + at, rest[..sector_size]) else continue

    // Only the last change can be cut short. Carrying on after a gap would lose files silently.
    if at != journal.next { fail Problem.damaged_catalog }
    body = change.body(rest)
    journal.digest = crc64(journal.digest, body)
    if change.stamp != stamp_of(journal.digest) and change.stamp != journal.generation() {
      fail Problem.damaged_catalog
    }

    contents.extend(body)
    journal.newest = change
    journal.next += frame.sectors_for(change.body_size)
  }

  (Journal { ..journal, stale_area: 1 - area, contents: proof_only(contents) }, contents)
}

// Where the window after this snapshot ends, or none if the snapshot is too large for an area.
fn window_end(layout: Layout, head: Head) -> Size? {
  used = frame.sectors_for(head.body_size)
  if used > layout.area_sectors() { return none }
  min(used + max(used, min_window_sectors), layout.area_sectors())
}

fn after_snapshot(layout: Layout, head: Head, snapshot: [u8]) -> Journal {
  Journal {
    layout,
    first: head,
    newest: head,
    digest: crc64(u64(head.stamp), snapshot),
    next: frame.sectors_for(head.body_size),
    end: window_end(layout, head) else panic("an area holds the largest catalog"),
    contents: proof_only(snapshot),
  }
}

// Only `first_area` may be stale, since the other is all there is while that one is written.
fn write_snapshot(layout: Layout, generation: Size, snapshot: [u8], first_area: Area) -> Journal {
  claim spared_blocks(layout)
  claim if succeeds {
    result.layout == layout and result.contents == snapshot and result.has_both_copies()
  }

  journal = after_snapshot(layout, Head.for_body(generation, snapshot), snapshot)
  for area in [first_area, 1 - first_area] {
    start = layout.area_start(area)

    // The old head goes first. With its window erased, it would pass for a copy with no changes.
    sectors.erase(start, 1)
    sectors.flush()
    sectors.erase(start + journal.next, journal.end - journal.next)
    frame.write(start, generation, snapshot)
  }

  journal
}
