import ../card { Card, sector_size }
import ../simulated { SimulatedCard }
import ./frame
import ./layout { Layout }
import ./problem { Problem }

// Each area has 11 sectors.
const small = Layout { block_size: 512, block_count: 40 }

with Card = SimulatedCard.new(64 * sector_size)

// Commits a change of `size` bytes, and adds it to `contents` whether or not that succeeds.
fn Journal.append(edit self, edit contents: List<u8>, size: Size) {
  change = List.filled(size, u8.wrap(contents.size + 1))
  contents.extend(change)
  @commit(change, () => copy contents)
}

// All of a journal but its proof-only field, which a test can't compare.
fn Journal.state(self) -> (Layout, Size, Size, Size) { (@layout, @generation, @next, @end) }

fn journal_with(changes: Size) -> Journal {
  var journal = Journal.create(small), contents = List<u8>()
  for _ in 0..changes { journal.append(edit contents, 10) }
  journal
}

test "changes read back in order, across many snapshots" {
  var journal = Journal.create(small), contents = List<u8>()
  for i in 0..40 {
    journal.append(edit contents, if i % 9 == 0 { 700 } else { 7 })
    (opened, found) = Journal.open(small)
    expect opened.state() == journal.state() and found == contents
  }

  expect journal.generation > 4
}

test "a new journal has nothing of the one before" {
  _ = journal_with(each(3, 13, 25))
  journal = Journal.create(small)
  (opened, found) = Journal.open(small)
  expect opened.state() == journal.state() and found.is_empty()
}

test "a power cut keeps every finished change, and all or none of the last" {
  var journal = Journal.create(small), contents = List<u8>(), finished = 0
  Card.cut_power_after(each(0..40))
  for _ in 0..9 {
    journal.append(edit contents, 500) catch _ { break }
    finished = contents.size
  }

  Card.restart(u64(each(0..4)))
  (opened, found) = Journal.open(small)
  expect finished < contents.size
  expect found == contents or found == contents[..finished]

  // What the cut left behind doesn't disturb later changes.
  journal = copy opened
  contents = found
  journal.append(edit contents, 3)
  expect Journal.open(small).1 == contents
}

test "damage to the snapshot or an earlier change is reported, and not skipped" {
  journal = journal_with(14)
  expect journal.generation == 1 and journal.next == small.area_start(1) + 4
  Card.damage((small.area_start(1) + each(0..3)) * sector_size + 33)
  expect Journal.open(small) fails Problem.damaged_catalog
}

test "a mount retires the old snapshot, if a power cut left both" {
  _ = journal_with(3)
  frame.write(small.area_start(1), 1, "newer")
  expect Journal.open(small).1 == "newer".bytes
  Card.damage(small.area_start(1) * sector_size)
  expect Journal.open(small) fails Problem.damaged_catalog
}

test "a snapshot that says it's larger than its area is refused" {
  frame.write(small.area_start(0), 0, List.filled(11 * sector_size, u8(1)))
  expect Journal.open(small) fails Problem.damaged_catalog
}
