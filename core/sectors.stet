// Reads and writes any number of bytes from the start of a sector, and fails if the card does.

import ../card { Card, sector_size }
import ./problem { Problem }

// Whole sectors go straight into `into`. Only a last, partial one is copied.
pub fn read_into(first: Size, edit into: [u8]) {
  whole = into.size - into.size % sector_size
  if whole > 0 and Card.read(first, edit into[..whole]) is not :done { fail Problem.card_failed }
  if whole < into.size {
    var last = [u8(0); sector_size]
    if Card.read(first + whole / sector_size, edit last) is not :done { fail Problem.card_failed }
    into[whole..].copy_from(last[..into.size - whole])
  }
}

pub fn read(first: Size, count: Size) -> List<u8> {
  var bytes = List.filled(count * sector_size, u8(0))
  read_into(first, edit bytes)
  bytes
}

// Pads the last sector with zeros.
pub fn write(first: Size, bytes: [u8]) {
  whole = bytes.size - bytes.size % sector_size
  if whole > 0 and Card.write(first, bytes[..whole]) is not :done { fail Problem.card_failed }
  if whole < bytes.size {
    var last = [u8(0); sector_size]
    last[..bytes.size - whole].copy_from(bytes[whole..])
    if Card.write(first + whole / sector_size, last) is not :done { fail Problem.card_failed }
  }
}

pub fn erase(first: Size, count: Size) { write(first, List.filled(count * sector_size, u8(0))) }

pub fn flush() {
  if Card.flush() is not :done { fail Problem.card_failed }
}
