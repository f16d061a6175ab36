// Keeps track of the free blocks, as runs that never touch each other.

import sorted { SortedMap, SortedSet }

// A run of neighboring blocks.
pub data Extent { start: u32, count: u32 }

pub type FreeSpace {
  // The same runs twice: by start to join neighbors, and by (count, start) to find the best fit.
  by_start: SortedMap<u32, u32> = SortedMap.new(),
  by_count: SortedSet<(u32, u32)> = SortedSet.new(),
  pub readonly blocks: Size = 0,
}

// Returns the space that `used` leaves, or none if its extents overlap or run off the end.
pub fn FreeSpace.around(take used: List<Extent>, block_count: u32) -> FreeSpace? {
  var space = FreeSpace {}, next: u32 = 0
  used.sort_by_int(extent => Int(extent.start))
  for extent in used {
    if extent.start < next or Int(extent.start) + extent.count > block_count { return none }
    if extent.start > next { space.add_run(next, extent.start - next) }
    next = extent.start + extent.count
  }

  if next < block_count { space.add_run(next, block_count - next) }
  space
}

// Takes `count` blocks, in as few extents as possible. Any free block will do, so a card is never
// too fragmented for a write, and nothing has to be moved.
pub fn FreeSpace.allocate(edit self, count: Size) -> List<Extent> {
  require count <= @blocks

  var extents = List<Extent>(), left = u32(count)
  while left > 0 {
    decreases left

    (run, start) = @best_run(left)
    used = min(run, left)
    @remove_run(start, run)
    if used < run { @add_run(start + used, run - used) }
    extents.push(Extent { start, count: used })
    left -= used
  }

  extents
}

// Gives back an extent that was in use.
pub fn FreeSpace.release(edit self, extent: Extent) {
  var start = extent.start, end = extent.start + extent.count
  if @run_before(end) is some(before) {
    before_end = before.start + before.count
    if before_end > start { panic("a block was freed twice") }
    if before_end == start {
      @remove_run(before.start, before.count)
      start = before.start
    }
  }

  if @by_start.get(end) is some(count) {
    @remove_run(end, count)
    end += count
  }

  @add_run(start, end - start)
}

// Returns the (count, start) of the shortest run that has `wanted` blocks, or else of the longest.
fn FreeSpace.best_run(self, wanted: u32) -> (u32, u32) {
  var long_enough = @by_count.iter().at_least((wanted, 0))
  run = long_enough.next() else @by_count.last() else panic("free blocks are in some run")
  if run.0 == 0 { panic("no run is empty") }
  run
}

// Returns the last run that starts before `block`.
fn FreeSpace.run_before(self, block: u32) -> Extent? {
  var earlier = @by_start.iter().less_than(block).descending()
  run = try earlier.next()
  Extent { start: run.key, count: run.value }
}

fn FreeSpace.add_run(edit self, start: u32, count: u32) {
  _ = @by_start.put(start, count)
  _ = @by_count.add((count, start))
  @blocks += count
}

fn FreeSpace.remove_run(edit self, start: u32, count: u32) {
  _ = @by_start.remove(start)
  _ = @by_count.remove((count, start))
  @blocks -= count
}
