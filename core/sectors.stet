// Reads and writes any number of bytes from the start of a sector, and fails if the card does.

import ../card { Card, sector_size }
import ./problem { Problem }

// Whole sectors go straight into `into`. Only a last, partial one is copied.
pub fn read_into(first: Size, edit into: [u8]) {
  whole = into.size - into.size % sector_size
  if whole > 0 and Card.read(first, edit into[..whole]) is not :done { fail Problem.card_failed }
  if whole < into.size {
    var last = [u8(0); sector_size]
    if Card.read(first + whole / sector_size, edit last) is not :done { fail Problem.card_failed }
    into[whole..].copy_from(last[..into.size - whole])
  }
}

pub fn read(first: Size, count: Size) -> List<u8> {
  var bytes = List.filled(count * sector_size, u8(0))
  read_into(first, edit bytes)
  bytes
}

// Whether every write to the card so far lies in the sectors `from..to`.
pub spec fn wrote_only_between(from: Int, to: Int) -> Bool {
  every Card.write(first, bytes) returned _ {
    bytes.size > 0 and from <= first and first + bytes.size.ceil_div(sector_size) <= to
  }
}

// Pads the last sector with zeros.
pub fn write(first: Size, bytes: [u8]) {
  claim wrote_only_between(first, first + bytes.size.ceil_div(sector_size))

  whole = bytes.size - bytes.size % sector_size
  if whole > 0 and Card.write(first, bytes[..whole]) is not :done { fail Problem.card_failed }
  if whole < bytes.size {
    var last = [u8(0); sector_size]
    last[..bytes.size - whole].copy_from(bytes[whole..])
    if Card.write(first + whole / sector_size, last) is not :done { fail Problem.card_failed }
  }
}

pub fn flush() {
  if Card.flush() is not :done { fail Problem.card_failed }
}
