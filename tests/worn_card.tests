// A simulated card that goes bad in each of the ways that the tests need, by the sector or as a
// whole.

import thinfs { Policy, Volume }
import thinfs/card { Card, sector_size }
import thinfs/simulated { SimulatedCard }
import ./places { first_page }

pub type Fault =
  // These last until the sector is written again. A garbled one has just one wrong byte.
  | garbled
  | inverted
  | zeroed
  | unreadable

  // These last for good.
  | reads_wrong
  | never_reads
  | refuses_writes
  | ignores_writes
  | fails_flush

pub const lasting_faults = [
  Fault.reads_wrong,
  :never_reads,
  :refuses_writes,
  :ignores_writes,
  :fails_flush,
]

// This leaves out `inverted` and `zeroed`, which only garble more of a sector.
pub const distinct_faults: List<Fault> = [Fault.garbled, :unreadable] + lasting_faults

// The ways in which a card can lose a whole page.
pub const losses = [Fault.inverted, :zeroed, :unreadable]

pub data WornCard {
  inner: SimulatedCard,
  worn: List<(Size, Fault)> = [],
  will_fail_flush: Bool = false,
  refuses_every_write: Bool = false,
  fails_every_flush: Bool = false,

  // The reads that fail, counting from the card's first.
  failing_reads: (Int, Int) = (0, 0),
  reads: Int = 0,
  sectors_read: Int = 0,
}

pub fn WornCard.new(take inner: SimulatedCard) -> WornCard { WornCard { inner } }

pub fn WornCard.wear(edit self, sector: Size, fault: Fault) {
  match fault {
    :garbled => @inner.damage(sector * sector_size)
    :inverted => for at in 0..sector_size { @inner.damage(sector * sector_size + at) }
    :zeroed => with Card = edit @inner { expect Card.write(sector, [u8(0); sector_size]) is :done }
    :unreadable => @inner.make_unreadable(sector)
    :refuses_writes => @inner.make_unwritable(sector)
    :reads_wrong | :never_reads | :ignores_writes | :fails_flush => @worn.push((sector, fault))
  }
}

pub fn WornCard.lose_first_page(edit self, loss: Fault) {
  for sector in first_page { @wear(sector, loss) }
}

pub fn WornCard.twin(self) -> WornCard { self }

// Lets `after` more reads through, and then fails `count` of them.
pub fn WornCard.fail_reads(edit self, after: Size, count: Size) {
  @failing_reads = (@reads + after, @reads + after + count)
}

pub fn WornCard.sectors_written(self) -> Int { @inner.sectors_written }

pub fn WornCard.cut_power_after(edit self, steps: Size) { @inner.cut_power_after(steps) }

pub fn WornCard.restart(edit self, seed: u64) {
  @inner.restart(seed)
  @will_fail_flush = false
}

pub fn WornCard.mount(edit self, policy: Policy = Policy {}) -> Volume {
  with Card = edit self { Volume.mount(policy) }
}

// Refuses the mount's writes, so that whatever is damaged stays so.
pub fn WornCard.mount_without_repair(edit self) -> Volume {
  @refuses_every_write = true
  volume = @mount()
  @refuses_every_write = false
  volume
}

// The faults in a transfer, each with the place of its sector in the bytes.
fn WornCard.faults_in(self, first_sector: Size, size: Size) -> List<(Int, Fault)> {
  @worn
    .map(((sector, fault)) => ((sector - first_sector) * sector_size, fault))
    .filter(((at, _)) => 0 <= at < size)
}

pub WornCard is Card {
  fn sector_count(self) -> Size { @inner.bytes.size / sector_size }

  fn read(edit self, first_sector: Size, edit into: [u8]) -> Card.read {
    is_failing = @failing_reads.0 <= @reads < @failing_reads.1
    @reads += 1
    @sectors_read += into.size / sector_size
    if is_failing { return :failed }

    answer = with Card = edit @inner { Card.read(first_sector, edit into) }
    for (at, fault) in @faults_in(first_sector, into.size) {
      if fault is :never_reads { return :failed }
      if fault is :reads_wrong { into[at] ^= 1 }
    }

    if answer is :done { :done } else { :failed }
  }

  fn write(edit self, first_sector: Size, bytes: [u8]) -> Card.write {
    if @refuses_every_write { return :failed }
    var stored = copy bytes
    for (at, fault) in @faults_in(first_sector, bytes.size) {
      if fault is :fails_flush { @will_fail_flush = true }
      if fault is :ignores_writes | :fails_flush {
        kept = @inner.bytes[first_sector * sector_size + at..][..sector_size]
        stored[at..at + sector_size].copy_from(kept)
      }
    }

    answer = with Card = edit @inner { Card.write(first_sector, stored) }
    if answer is :done { :done } else { :failed }
  }

  fn flush(edit self) -> Card.flush {
    if @fails_every_flush { return :failed }
    answer = with Card = edit @inner { Card.flush() }
    if not replace(edit @will_fail_flush, false) and answer is :done { :done } else { :failed }
  }
}

test "each fault shows in its own way"
    with Card = WornCard.new(SimulatedCard.new(2 * sector_size)) {
  (fault, is_written, is_flushed, found) = each<(Fault, Bool, Bool, u8?)>(
    (:garbled, true, true, 6),
    (:inverted, true, true, 6),
    (:zeroed, true, true, 6),
    (:unreadable, true, true, 6),
    (:reads_wrong, true, true, 7),
    (:never_reads, true, true, none),
    (:refuses_writes, false, true, 0),
    (:ignores_writes, true, true, 0),
    (:fails_flush, true, false, 0),
  )

  Card.wear(1, fault)
  var bytes = [u8(6); 2 * sector_size]
  expect (Card.write(0, bytes) is :done) == is_written
  expect (Card.flush() is :done) == is_flushed and Card.flush() is :done
  expect found == if Card.read(0, edit bytes) is :done { some(bytes[sector_size]) } else { none }
}
