fn run(start: u32, count: u32) -> Extent { Extent { start, count } }

fn space_around(used: [Extent], block_count: u32) -> FreeSpace {
  FreeSpace.around(copy used, block_count) else panic("the extents are apart")
}

test "the shortest run that's long enough is used" {
  var space = space_around([run(5, 1), run(9, 1)], 20)
  expect space.allocate(3) == [run(6, 3)]
  expect space.allocate(4) == [run(0, 4)]
}

test "if no run is long enough, the longest go first" {
  var space = space_around([run(5, 1), run(9, 1)], 20)
  expect space.allocate(12) == [run(10, 10), run(6, 2)]
}

test "extents that overlap or run off the end are refused" {
  expect FreeSpace.around([run(2, 2), run(0, 3)], 9) is none
  expect FreeSpace.around([run(8, 2)], 9) is none
  expect FreeSpace.around([run(0xffff_ffff, 2)], 0xffff_ffff) is none
}

test "the last of 2^32 - 1 blocks can be used" {
  var space = space_around([], 0xffff_ffff)
  expect space.allocate(0xffff_ffff) == [run(0, 0xffff_ffff)]
  space.release(run(0, 0xffff_ffff))
  expect space.blocks == 0xffff_ffff
}

type Step = allocate(u8) | release(u8)

test "no block is given out twice, and freed runs join up" (steps: List<Step>) {
  var space = space_around([], 40), held = List<Extent>()
  for step in steps {
    match step {
      :allocate(pick) => {
        count = Int(pick) % (min(space.blocks, 12) + 1)
        extents = space.allocate(count)
        expect extents.sum(extent => Int(extent.count)) == count
        held.extend(extents)
      }
      :release(pick) => if not held.is_empty() { space.release(held.remove(Int(pick) % held.size)) }
    }

    rebuilt = space_around(held, 40)
    expect space.blocks == 40 - held.sum(extent => Int(extent.count))
    expect space.by_start.keys() == rebuilt.by_start.keys()
    expect space.by_count.keys() == rebuilt.by_count.keys()
  }
}
