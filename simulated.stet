// A card in memory, whose power can be cut at any step.

pub module

import random
import ./card { Card, sector_size }

// What a write replaced, which a power cut may bring back until the next flush.
type Overwritten { at: Size, bytes: List<u8> }

pub type SimulatedCard {
  pub readonly bytes: List<u8>,
  pub readonly writes: Int = 0,
  pub readonly sectors_written: Int = 0,
  unflushed: List<Overwritten> = [],
  unreadable: List<Size> = [],
  unwritable: List<Size> = [],

  // How many more writes and flushes will succeed, if a power cut is due.
  steps_left: Size? = none,
  has_power: Bool = true,
}

// Makes a card of `size` bytes, all zero. Only its whole sectors can be used.
pub fn SimulatedCard.new(size: Size) -> SimulatedCard {
  SimulatedCard { bytes: List.filled(size, u8(0)) }
}

// Makes a card from the `bytes` of another, such as ones that were saved in a file.
pub fn SimulatedCard.of_image(take bytes: List<u8>) -> SimulatedCard { SimulatedCard { bytes } }

// Lets `steps` more writes and flushes succeed, and cuts the power during the next. From then on,
// every operation fails until `restart`.
pub fn SimulatedCard.cut_power_after(edit self, steps: Size) { @steps_left = steps }

// Turns the card off and on. The seed decides, for each sector that wasn't flushed, whether it has
// its new bytes, its old ones, or a torn mix of the two.
pub fn SimulatedCard.restart(edit self, seed: u64) {
  var rng = random.new(seed)
  while @unflushed.pop() is some(write) {
    for offset in 0..write.bytes.size by sector_size {
      landed = match rng.below(3) {
        0 => sector_size
        1 => 0
        else => rng.below(sector_size)
      }

      lost = write.bytes[offset + landed..offset + sector_size]
      from = write.at + offset + landed
      @bytes[from..from + lost.size].copy_from(lost)
    }
  }

  @steps_left = none
  @has_power = true
}

// Inverts one byte, as a worn card might.
pub fn SimulatedCard.damage(edit self, at: Size) {
  require at < @bytes.size

  @bytes[at] = ~@bytes[at]
}

// Makes each read of this sector fail, until the sector is written again.
pub fn SimulatedCard.make_unreadable(edit self, sector: Size) {
  require sector < @bytes.size / sector_size

  @unreadable.push(sector)
}

// Makes each write that includes this sector fail from now on, and change nothing.
pub fn SimulatedCard.make_unwritable(edit self, sector: Size) {
  require sector < @bytes.size / sector_size

  @unwritable.push(sector)
}

// Counts a write or a flush, and returns whether the power lasted through it.
fn SimulatedCard.survives_step(edit self) -> Bool {
  if @steps_left is some(left) {
    if left == 0 { @has_power = false } else { @steps_left = left - 1 }
  }

  @has_power
}

// Returns where a transfer starts. One that a real card would reject is a bug in the caller.
fn SimulatedCard.start_of(self, first_sector: Size, size: Size) -> Size {
  if size % sector_size != 0 { panic("a transfer has to be a whole number of sectors") }
  if first_sector + size / sector_size > @bytes.size / sector_size {
    panic("a transfer went past the end of the card")
  }

  first_sector * sector_size
}

fn is_in_transfer(sector: Size, first_sector: Size, size: Size) -> Bool {
  0 <= sector - first_sector < size / sector_size
}

pub SimulatedCard is Card {
  fn sector_count(self) -> Size { @bytes.size / sector_size }

  fn read(self, first_sector: Size, edit into: [u8]) -> Card.read {
    at = @start_of(first_sector, into.size)
    if not @has_power { return :failed }
    if @unreadable.any(sector => is_in_transfer(sector, first_sector, into.size)) { return :failed }
    into.copy_from(@bytes[at..at + into.size])
    :done
  }

  fn write(edit self, first_sector: Size, bytes: [u8]) -> Card.write {
    at = @start_of(first_sector, bytes.size)
    if not @has_power { return :failed }
    if @unwritable.any(sector => is_in_transfer(sector, first_sector, bytes.size)) {
      return :failed
    }

    @unflushed.push(Overwritten { at, bytes: copy @bytes[at..at + bytes.size] })
    @bytes[at..at + bytes.size].copy_from(bytes)
    @unreadable.retain(sector => not is_in_transfer(sector, first_sector, bytes.size))
    @writes += 1
    @sectors_written += bytes.size / sector_size
    if @survives_step() { :done } else { :failed }
  }

  fn flush(edit self) -> Card.flush {
    if not @survives_step() { return :failed }
    @unflushed.clear()
    :done
  }
}
