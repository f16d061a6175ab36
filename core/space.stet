// Keeps track of the free blocks, as runs that never touch each other.

import sorted { SortedMap }

// A run of neighboring blocks.
pub data Extent { start: u32, count: u32 } where count > 0

pub spec fn Extent.covers(self, block: Int) -> Bool { @start <= block < @start + @count }

pub spec fn times_covered(extents: [Extent], block: Int) -> Int {
  claim result >= 0

  extents.count(extent => extent.covers(block))
}

pub spec fn blocks_in(extents: [Extent]) -> Int {
  claim result >= extents.size

  extents.sum(extent => Int(extent.count))
}

// The same blocks, apart from this one.
pub spec fn without_block(extents: [Extent], block: u32) -> [Extent] {
  require block < u32.max_value()
  claim every other: Int {
    times_covered(result, other) == if other == block { 0 } else { times_covered(extents, other) }
  }

  claim blocks_in(result) == blocks_in(extents) - times_covered(extents, block)

  last = extents.last() else return []
  without_block(extents[..extents.size - 1], block) + last.without(block)
}

spec fn Extent.without(self, block: u32) -> [Extent] {
  require block < u32.max_value()

  if not @covers(block) { return [self] }
  before = block - @start
  after = @count - before - 1
  (if before > 0 { [Extent { start: @start, count: before }] } else { [] })
    + (if after > 0 { [Extent { start: block + 1, count: after }] } else { [] })
}

pub spec fn are_apart_within(extents: [Extent], block_count: Int) -> Bool {
  every block: Int {
    times_covered(extents, block) <= Int(0 <= block < block_count)
  }
}

pub type FreeSpace {
  // The same runs twice: by start to join neighbors, and by (count, start) to find the best fit.
  by_start: SortedMap<u32, u32> = SortedMap.new(),
  by_count: SortedMap<(u32, u32), ()> = SortedMap.new(),
  pub readonly blocks: Size = 0,
}
  claim @by_start.is_valid() and @by_count.is_valid()
  claim every run in @by_start.entries() { run.value > 0 and @by_count.has((run.value, run.key)) }
  claim every run in @by_count.entries() { @by_start.get(run.key.1) == run.key.0 }
  claim @blocks == @by_start.entries().sum(run => Int(run.value))
  claim every block: Int { @times_free(block) <= 1 }

// The number of runs that have this block.
pub spec fn FreeSpace.times_free(self, block: Int) -> Int {
  @by_start.entries().count(run => run.key <= block < run.key + run.value)
}

// Returns the space that `used` leaves, or none if its extents overlap or run off the end.
pub fn FreeSpace.around(take used: List<Extent>, block_count: u32) -> FreeSpace? {
  claim if result is some(space) {
    space.blocks + blocks_in(used) == block_count and every block: Int {
      space.times_free(block) + times_covered(used, block) == Int(0 <= block < block_count)
    }
  }

  claim if are_apart_within(used, block_count) { result is not none }

  var space = FreeSpace {}, next: u32 = 0
  used.sort_by_int(extent => Int(extent.start))
  for done, extent in used {
    invariant next <= block_count and space.blocks + blocks_in(used[..done]) == next
    invariant next == if done == 0 { 0 } else { used[done - 1].start + used[done - 1].count }
    invariant every block: Int {
      space.times_free(block) + times_covered(used[..done], block) == Int(0 <= block < next)
    }

    prove if are_apart_within(old used, block_count) {
      extent.start >= next and extent.start + extent.count <= block_count
    } by {
      prove used == used[..done] + [extent] + used[done + 1..]
      prove times_covered(used, extent.start + extent.count - 1)
        == times_covered(old used, extent.start + extent.count - 1)
        > 0
      prove times_covered(used, extent.start) == times_covered(old used, extent.start)
      prove times_covered(used[..done], extent.start) == 0
      prove done == 0 or not used[done - 1].covers(extent.start)
    }

    if extent.start < next or Int(extent.start) + extent.count > block_count { return none }
    if extent.start > next { space.add_run(next, extent.start - next) }
    next = extent.start + extent.count
  }

  if next < block_count { space.add_run(next, block_count - next) }
  space
}

// Takes `count` blocks, in as few extents as possible. Any free block will do, so a card is never
// too fragmented for a write, and nothing has to be moved.
pub fn FreeSpace.allocate(edit self, count: Size) -> List<Extent> {
  require count <= @blocks
  claim blocks_in(result) == count and @blocks == old @blocks - count
  claim every block: Int {
    @times_free(block) + times_covered(result, block) == (old self).times_free(block)
  }

  var extents = List<Extent>(), left = u32(count)
  while left > 0 {
    decreases left
    invariant blocks_in(extents) + left == count and @blocks == old @blocks - blocks_in(extents)

    (run, start) = @best_run(left)
    used = min(run, left)
    @remove_run(start, run)
    if used < run { @add_run(start + used, run - used) }
    extents.push(Extent { start, count: used })
    left -= used
  }

  extents
}

// Gives back extents that were in use.
pub fn FreeSpace.release_all(edit self, extents: [Extent]) {
  proved require every block: Int { @times_free(block) + times_covered(extents, block) <= 1 }
  claim @blocks == old @blocks + blocks_in(extents)
  claim every block: Int {
    @times_free(block) == (old self).times_free(block) + times_covered(extents, block)
  }

  for done, extent in extents {
    invariant every block: Int {
      @times_free(block) == (old self).times_free(block) + times_covered(extents[..done], block)
    }

    @release(extent)
  }
}

fn FreeSpace.release(edit self, extent: Extent) {
  proved require every block: Int {
    if extent.covers(block) { @times_free(block) == 0 }
  }

  claim @blocks == old @blocks + extent.count
  claim every block: Int {
    @times_free(block) == (old self).times_free(block) + Int(extent.covers(block))
  }

  var start = extent.start, end = extent.start + extent.count
  if @run_before(end) is some(before) {
    before_end = before.start + before.count

    // The panic can't be reached.
    prove before_end <= start by { prove @times_free(max(start, before.start)) == 0 }
    if before_end > start { panic("a block was freed twice") }
    if before_end == start {
      @remove_run(before.start, before.count)
      start = before.start
    }
  }

  if @by_start.get(end) is some(count) {
    @remove_run(end, count)
    end += count
  }

  @add_run(start, end - start)
}

// Returns the (count, start) of the shortest run that has `wanted` blocks, or else of the longest.
fn FreeSpace.best_run(self, wanted: u32) -> (u32, u32) {
  proved require @blocks > 0
  claim result.0 > 0 and @by_start.get(result.1) == result.0

  var long_enough = @by_count.iter().at_least((wanted, 0))

  // Neither panic can be reached.
  prove @by_count.last() is not none and every each in @by_count.entries() { each.key.0 > 0 }

  run = long_enough.next() else @by_count.last() else panic("free blocks are in some run")
  if run.key.0 == 0 { panic("no run is empty") }
  run.key
}

// Returns the last run that starts before `block`.
fn FreeSpace.run_before(self, block: u32) -> Extent? {
  claim if result is some(run) { run.start < block and @by_start.get(run.start) == run.count }

  var earlier = @by_start.iter().less_than(block).descending()
  run = try earlier.next()
  Extent { start: run.key, count: run.value }
}

fn FreeSpace.add_run(edit self, start: u32, count: u32) {
  proved require count > 0
  proved require every block: Int {
    if start <= block < start + count { @times_free(block) == 0 }
  }

  claim @blocks == old @blocks + count
  claim every block: Int {
    @times_free(block) == (old self).times_free(block) + Int(start <= block < start + count)
  }

  prove @times_free(start) == 0
  prove not @by_start.has(start)
  _ = @by_start.put(start, count)
  _ = @by_count.put((count, start), ())
  @blocks += count
}

fn FreeSpace.remove_run(edit self, start: u32, count: u32) {
  proved require @by_start.get(start) == count
  claim @blocks == old @blocks - count
  claim every block: Int {
    @times_free(block) == (old self).times_free(block) - Int(start <= block < start + count)
  }

  _ = @by_start.remove(start)
  _ = @by_count.remove((count, start))
  @blocks -= count
}
