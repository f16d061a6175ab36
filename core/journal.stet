// Saves changes to the catalog, so that a power cut leaves each one whole or absent, and a bad
// sector loses none.
//
// Each of the two areas has a copy of the journal. A copy is a snapshot of the catalog, and then a
// window of erased sectors, which changes fill a frame at a time. When a change doesn't fit, a new
// snapshot replaces it all. One area is finished before the other is touched, so a power cut always
// leaves a good copy.

import ../card { Card, sector_size }
import ./frame { Head }
import ./layout { Layout }
import ./problem { Problem }
import ./sectors

// A window is as large as its snapshot, so the average change costs a constant number of sectors,
// and a copy is no more than twice the catalog. This keeps a tiny catalog's snapshots apart.
const min_window_sectors = 256

type Area = Int where 0 <= it <= 1

pub type Journal {
  pub readonly layout: Layout,

  // Counts the snapshots.
  generation: Size,

  // The part of the window that's still free, in sectors from the start of an area.
  next: Size,
  end: Size,

  // An area whose copy is damaged or behind. The next commit replaces it.
  stale_area: Area? = none,

  // The snapshot and each change since. That `open` finds these bytes again is only tested.
  pub readonly contents: ProofOnly<List<u8>>,
}
  claim @end <= @layout.area_sectors()

// Whether every write to the card so far has stayed in front of the blocks.
spec fn spared_blocks(layout: Layout) -> Bool {
  sectors.wrote_only_between(0, layout.area_start(2))
}

// Starts an empty journal, whatever the card held before.
pub fn Journal.create(layout: Layout) -> Journal { write_snapshot(layout, 0, [], first_area: 0) }

// Returns the journal, and its snapshot joined with each change since. It repairs nothing, so that
// a card that has stopped taking writes can still be read.
pub fn Journal.open(layout: Layout) -> (Journal, List<u8>) {
  claim Card.write never called
  claim if succeeds { result.0.layout == layout and result.0.contents == result.1 }

  // If a call failed without a power cut, its writes mustn't be read now and then lost.
  sectors.flush()

  var first = read_copy(layout, 0) catch problem {
    // A read that failed may work next time, so that isn't reported as damage.
    return read_copy(layout, 1) catch :damaged_catalog { fail problem }
  }

  // A copy that has lost its newest changes still looks whole, so the longer one is right.
  second = read_copy(layout, 1) catch _ { return first }
  if second.0.position() > first.0.position() { return second }
  if second.0.position() == first.0.position() { first.0.stale_area = none }
  first
}

pub fn Journal.has_both_copies(self) -> Bool { @stale_area is none }

// Saves a change. If the window is full or a copy is stale, it saves `snapshot()`, which has to
// include the change.
pub fn Journal.commit(edit self, change: [u8], snapshot: fn() -> List<u8>) {
  claim @layout == old @layout and spared_blocks(@layout)
  claim if succeeds {
    @has_both_copies() and (@contents == old @contents + change or @contents == snapshot())
  }

  needed = frame.sectors_for(change.size)
  if @has_both_copies() and needed <= @end - @next {
    for area in 0..2 {
      frame.write(@layout.area_start(area) + @next, @generation, change)
    }

    @next += needed
    @contents = proof_only(@contents + change)
  } else {
    self = write_snapshot(@layout, @generation + 1, snapshot(), first_area: @stale_area else 0)
  }
}

// This grows with each change.
fn Journal.position(self) -> (Size, Size) { (@generation, @next) }

// Returns the journal that one area holds, taking the other to be stale.
fn read_copy(layout: Layout, area: Area) -> (Journal, List<u8>) {
  claim if succeeds { result.0.layout == layout and result.0.contents == result.1 }

  start = layout.area_start(area)
  head = Head.parse(start, sectors.read(start, 1)) else fail Problem.damaged_catalog
  var journal =
    after_snapshot(layout, head.generation, head.body_size) else fail Problem.damaged_catalog

  bytes = sectors.read(start, journal.end)
  var contents = copy head.body(bytes)
  for at in journal.next..journal.end {
    rest = bytes[at * sector_size..]
    change = Head.parse(start + at, rest[..sector_size]) else continue

    // Only the last change can be cut short. Carrying on after a gap would lose files silently.
    if at != journal.next or change.generation != head.generation { fail Problem.damaged_catalog }
    contents.extend(change.body(rest))
    journal.next += frame.sectors_for(change.body_size)
  }

  (Journal { ..journal, stale_area: 1 - area, contents: proof_only(contents) }, contents)
}

// The journal just after a snapshot of `size` bytes, or none if that's too large for an area.
fn after_snapshot(layout: Layout, generation: Size, size: Size) -> Journal? {
  used = frame.sectors_for(size)
  if used > layout.area_sectors() { return none }
  window = min(max(used, min_window_sectors), layout.area_sectors() - used)
  Journal { layout, generation, next: used, end: used + window, contents: proof_only([]) }
}

// Only `first_area` may be stale, since the other is all there is while that one is written.
fn write_snapshot(layout: Layout, generation: Size, snapshot: [u8], first_area: Area) -> Journal {
  claim spared_blocks(layout)
  claim if succeeds {
    result.layout == layout and result.contents == snapshot and result.has_both_copies()
  }

  journal = after_snapshot(layout, generation, snapshot.size)
    else panic("an area holds the largest catalog")

  for area in [first_area, 1 - first_area] {
    start = layout.area_start(area)

    // The old head goes first. With its window erased, it would pass for a copy with no changes.
    sectors.erase(start, 1)
    sectors.flush()
    sectors.erase(start + journal.next, journal.end - journal.next)
    frame.write(start, generation, snapshot)
  }

  Journal { ..journal, contents: proof_only(snapshot) }
}
