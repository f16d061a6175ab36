// A simulated card with sectors that go bad, in each of the ways that they can.

import thinfs/card { Card, sector_size }
import thinfs/simulated { SimulatedCard }

pub type Fault =
  // These last until the sector is written again.
  | garbled
  | unreadable

  // These last for good.
  | reads_wrong
  | never_reads
  | refuses_writes
  | ignores_writes
  | fails_flush

pub data WornCard {
  inner: SimulatedCard,
  worn: List<(Size, Fault)> = [],
  is_read_only: Bool = false,
  will_fail_flush: Bool = false,
}

pub fn WornCard.new(take inner: SimulatedCard) -> WornCard { WornCard { inner } }

pub fn WornCard.wear(edit self, sector: Size, fault: Fault) {
  match fault {
    :garbled => @inner.damage(sector * sector_size)
    :unreadable => @inner.make_unreadable(sector)
    :refuses_writes => @inner.make_unwritable(sector)
    :reads_wrong | :never_reads | :ignores_writes | :fails_flush => @worn.push((sector, fault))
  }
}

pub fn WornCard.twin(self) -> WornCard { self }

pub fn WornCard.refuse_every_write(edit self) { @is_read_only = true }

pub fn WornCard.sectors_written(self) -> Int { @inner.sectors_written }

pub fn WornCard.cut_power_after(edit self, steps: Size) { @inner.cut_power_after(steps) }

pub fn WornCard.restart(edit self, seed: u64) {
  @inner.restart(seed)
  @will_fail_flush = false
}

// The faults in a transfer, each with the place of its sector in the bytes.
fn WornCard.faults_in(self, first_sector: Size, size: Size) -> List<(Int, Fault)> {
  @worn
    .map(((sector, fault)) => ((sector - first_sector) * sector_size, fault))
    .filter(((at, _)) => 0 <= at < size)
}

pub WornCard is Card {
  fn sector_count(self) -> Size { @inner.bytes.size / sector_size }

  fn read(edit self, first_sector: Size, edit into: [u8]) -> Card.read {
    answer = with Card = edit @inner { Card.read(first_sector, edit into) }
    for (at, fault) in @faults_in(first_sector, into.size) {
      if fault is :never_reads { return :failed }
      if fault is :reads_wrong { into[at] ^= 1 }
    }

    if answer is :done { :done } else { :failed }
  }

  fn write(edit self, first_sector: Size, bytes: [u8]) -> Card.write {
    if @is_read_only { return :failed }
    var stored = copy bytes
    for (at, fault) in @faults_in(first_sector, bytes.size) {
      if fault is :fails_flush { @will_fail_flush = true }
      if fault is :ignores_writes | :fails_flush {
        kept = @inner.bytes[first_sector * sector_size + at..][..sector_size]
        stored[at..at + sector_size].copy_from(kept)
      }
    }

    answer = with Card = edit @inner { Card.write(first_sector, stored) }
    if answer is :done { :done } else { :failed }
  }

  fn flush(edit self) -> Card.flush {
    answer = with Card = edit @inner { Card.flush() }
    if not replace(edit @will_fail_flush, false) and answer is :done { :done } else { :failed }
  }
}

test "each fault shows in its own way"
    with Card = WornCard.new(SimulatedCard.new(2 * sector_size)) {
  (fault, is_written, is_flushed, found) = each<(Fault, Bool, Bool, u8?)>(
    (:garbled, true, true, 6),
    (:unreadable, true, true, 6),
    (:reads_wrong, true, true, 7),
    (:never_reads, true, true, none),
    (:refuses_writes, false, true, 0),
    (:ignores_writes, true, true, 0),
    (:fails_flush, true, false, 0),
  )

  Card.wear(1, fault)
  var bytes = [u8(6); 2 * sector_size]
  expect (Card.write(0, bytes) is :done) == is_written
  expect (Card.flush() is :done) == is_flushed and Card.flush() is :done
  expect found == if Card.read(0, edit bytes) is :done { some(bytes[sector_size]) } else { none }
}
