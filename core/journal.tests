import ../card { Card, sector_size }
import ../simulated { SimulatedCard }
import ../tests/worn_card { WornCard }
import ./area { Area }
import ./frame { Head }
import ./layout { Layout }
import ./problem { Problem }
import ./journal_copy { Edition, JournalCopy }
import ./sectors

// Each area has 11 sectors.
const small = Layout { block_size: 512, block_count: 40 }

with Card = SimulatedCard.new(64 * sector_size)

// Commits a change of `size` bytes, and adds it to `contents` whether or not that succeeds.
fn Journal.append(edit self, edit contents: List<u8>, size: Size) {
  change = List.filled(size, u8.wrap(contents.size + 1))
  contents.extend(change)
  @commit(change, () => copy contents)
}

// All of a journal but its proof-only field, which a test can't compare.
fn Journal.state(self) -> (Layout, Edition, [JournalCopy?; 2]) { (@layout, @edition, @copies) }

fn journal_with(changes: Size) -> Journal {
  var journal = Journal.create(small), contents = List<u8>()
  for _ in 0..changes { journal.append(edit contents, 10) }
  journal
}

test "changes read back in order, across many snapshots" {
  var journal = Journal.create(small), contents = List<u8>()
  for i in 0..40 {
    journal.append(edit contents, if i % 9 == 0 { 700 } else { 7 })
    (opened, found) = Journal.open(small)
    expect opened.state() == journal.state() and found == contents
  }

  expect journal.edition.generation > 4
}

test "a new journal has nothing of the one before" {
  _ = journal_with(each(3, 13, 25))
  journal = Journal.create(small)
  (opened, found) = Journal.open(small)
  expect opened.state() == journal.state() and found.is_empty()
}

test "a power cut keeps every finished change, and all or none of the last" {
  var journal = Journal.create(small), contents = List<u8>(), finished = 0
  Card.cut_power_after(each(0..80))
  for _ in 0..9 {
    journal.append(edit contents, 500) catch _ { break }
    finished = contents.size
  }

  Card.restart(u64(each(0..4)))
  (opened, found) = Journal.open(small)
  expect finished < contents.size
  expect found == contents or found == contents[..finished]

  // What the cut left behind doesn't disturb later changes.
  journal = copy opened
  contents = found
  journal.append(edit contents, 3)
  expect Journal.open(small).1 == contents
}

test "a copy with any run of bad sectors is passed over, and the next change replaces it" {
  _ = journal_with(14)
  var contents = Journal.open(small).1
  number = each(0, 1)
  from = each(0..4)
  for at in from..each(from + 1..=11) { Card.damage((small.area_start(number) + at) * sector_size) }
  (opened, found) = Journal.open(small)
  expect found == contents and opened.stale_copy() == number

  var journal = copy opened
  journal.append(edit contents, 3)
  Card.damage(small.area_start(1 - number) * sector_size)
  expect Journal.open(small).1 == contents
}

test "damage to the snapshot or an earlier change in both copies is reported, and not skipped" {
  journal = journal_with(14)
  expect journal.edition.generation == 1 and journal.copies[0]?.next == 4
  Card.damage((small.area_start(0) + each(0..3)) * sector_size + 33)
  Card.damage((small.area_start(1) + each(0..3)) * sector_size + 33)
  expect Journal.open(small) fails Problem.damaged_catalog
}

test "if the only good copy can't be read, that's a failure of the card" {
  _ = journal_with(3)
  number = each(0, 1)
  Card.damage(small.area_start(number) * sector_size)
  Card.make_unreadable(small.area_start(1 - number))
  expect Journal.open(small) fails Problem.card_failed
}

test "the newer snapshot is used, if a power cut left two, and the older one is then replaced" {
  _ = journal_with(3)
  number = each(0, 1)
  sectors.write(small.area_start(number), [u8(0); 11 * sector_size])
  frame.write(small.area(number), 0, count: 1, stamp: 1, body: "newer")
  (opened, found) = Journal.open(small)
  expect found == "newer".bytes

  var journal = copy opened, contents = found
  journal.append(edit contents, 3)
  Card.damage(small.area_start(number) * sector_size)
  expect Journal.open(small).1 == contents
}

test "a snapshot that's cut short never passes for a copy with fewer changes" {
  var journal = journal_with(10), contents = Journal.open(small).1
  finished = contents.size
  Card.cut_power_after(each(0..12))
  expect journal.append(edit contents, 10) fails Problem.card_failed
  Card.restart(u64(each(0..8)))
  found = JournalCopy.read(small.area(each(0, 1))) catch e {
    expect e is :damaged_catalog
    return
  }

  expect found.records == contents or found.records == contents[..finished]
}

test "a snapshot that says it's larger than its area is refused" {
  body = List.filled(11 * sector_size, u8(1))
  frame.write(Area { start: small.area_start(0), end: 64 }, 0, count: 12, stamp: 0, body)
  expect Journal.open(small) fails Problem.damaged_catalog
}

test "reads that fail for a while don't make a snapshot start with the only good copy"
    with Card = WornCard.new(SimulatedCard.new(64 * sector_size)) {
  var journal = journal_with(10), contents = Journal.open(small).1
  finished = contents.size
  Card.wear(small.area_start(0) + 5, :garbled)
  Card.cut_power_after(each(0..12))
  Card.fail_reads(after: 1, count: each(1, 2, 1000))
  expect journal.append(edit contents, 10) fails Problem.card_failed
  Card.fail_reads(after: 0, count: 0)
  Card.restart(0)
  found = Journal.open(small).1
  expect found == contents or found == contents[..finished]
}
