// Saves changes to the catalog, so that a power cut leaves each one whole or absent.
//
// One of the two areas is in use. It has a snapshot of the catalog, and then a window of erased
// sectors, which changes fill a frame at a time. When a change doesn't fit, a new snapshot goes in
// the other area. So no write lands on a sector that a mount still needs.

import ../card { sector_size }
import ./frame { Head }
import ./layout { Layout }
import ./problem { Problem }
import ./sectors

// A window is as large as its snapshot, so the average change costs a constant number of sectors,
// and a mount reads no more than twice the catalog. This keeps a tiny catalog's snapshots apart.
const min_window_sectors = 256

pub type Journal {
  pub readonly layout: Layout,

  // Counts the snapshots. Even ones go in area 0, and odd ones in area 1.
  generation: Size,

  // The part of the window that's still free.
  next: Size,
  end: Size,

  // The snapshot and each change since. That `open` finds these bytes again is only tested.
  pub readonly contents: ProofOnly<List<u8>>,
}
  claim @end <= @layout.area_start(2)

// Whether every write to the card so far has stayed in front of the blocks.
spec fn spared_blocks(layout: Layout) -> Bool {
  sectors.wrote_only_between(0, layout.area_start(2))
}

// Starts an empty journal, whatever the card held before.
pub fn Journal.create(layout: Layout) -> Journal { write_snapshot(layout, 0, []) }

// Returns the journal, and its snapshot joined with each change since.
pub fn Journal.open(layout: Layout) -> (Journal, List<u8>) {
  claim spared_blocks(layout)
  claim if succeeds { result.0.layout == layout and result.0.contents == result.1 }

  // If a call failed without a power cut, its writes mustn't be read now and then lost.
  sectors.flush()

  heads = [read_head(layout, 0), read_head(layout, 1)]
  head = heads.filter_map(found => found).max_by(found => found.generation)
    else fail Problem.damaged_catalog

  var journal =
    after_snapshot(layout, head.generation, head.body_size) else fail Problem.damaged_catalog

  start = area_start(layout, head.generation)
  bytes = sectors.read(start, journal.end - start)
  var contents = copy head.body(bytes)
  for at in journal.next..journal.end {
    rest = bytes[(at - start) * sector_size..]
    change = Head.parse(at, rest[..sector_size]) else continue

    // Only the last change can be cut short. Carrying on after a gap would lose files silently.
    if at != journal.next or change.generation != head.generation { fail Problem.damaged_catalog }
    contents.extend(change.body(rest))
    journal.next += frame.sectors_for(change.body_size)
  }

  if heads.all(found => found is not none) { retire_other_area(layout, head.generation) }
  journal.contents = proof_only(contents)
  (journal, contents)
}

// Saves a change. If the window is full, it saves `snapshot()`, which has to include the change.
pub fn Journal.commit(edit self, change: [u8], snapshot: fn() -> List<u8>) {
  claim @layout == old @layout and spared_blocks(@layout)
  claim if succeeds {
    @contents == old @contents + change or @contents == snapshot()
  }

  needed = frame.sectors_for(change.size)
  if needed <= @end - @next {
    frame.write(@next, @generation, change)
    @next += needed
    @contents = proof_only(@contents + change)
  } else {
    self = write_snapshot(@layout, @generation + 1, snapshot())
  }
}

fn area_start(layout: Layout, generation: Size) -> Size { layout.area_start(generation % 2) }

fn read_head(layout: Layout, area: Size) -> Head? {
  at = layout.area_start(area)
  Head.parse(at, sectors.read(at, 1))
}

// The journal just after a snapshot of `size` bytes, or none if that's too large for an area.
fn after_snapshot(layout: Layout, generation: Size, size: Size) -> Journal? {
  used = frame.sectors_for(size)
  if used > layout.area_sectors() { return none }
  next = area_start(layout, generation) + used
  window = min(max(used, min_window_sectors), layout.area_sectors() - used)
  Journal { layout, generation, next, end: next + window, contents: proof_only([]) }
}

fn write_snapshot(layout: Layout, generation: Size, snapshot: [u8]) -> Journal {
  claim spared_blocks(layout)
  claim if succeeds { result.layout == layout and result.contents == snapshot }

  journal = after_snapshot(layout, generation, snapshot.size)
    else panic("an area holds the largest catalog")

  sectors.erase(journal.next, journal.end - journal.next)
  frame.write(area_start(layout, generation), generation, snapshot)
  retire_other_area(layout, generation)
  Journal { ..journal, contents: proof_only(snapshot) }
}

// If the old snapshot stayed, damage to the new one would silently take the card back in time.
fn retire_other_area(layout: Layout, generation: Size) {
  sectors.erase(layout.area_start(1 - generation % 2), 1)
  sectors.flush()
}
