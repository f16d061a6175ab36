// A run of sectors that's used as if its bad ones weren't there. An index counts only the others,
// from the start of the area.

import ../card { sector_size }
import ./blame { write_was_refused_or_lost }
import ./problem { Problem }
import ./sectors

// This is two pages of 4 kB. A mount has to look this far into an area for its first good sector.
pub const max_skipped = 16

// A snapshot is read back in pieces of this many bytes, so that memory needn't hold it twice.
const piece_size = 512 * sector_size

// The skipped sectors are in `start..end`, in order.
pub data Area { start: Size, end: Size, skipped: List<Size> = [] }

pub fn Area.size(self) -> Int { @end - @start - @skipped.size }

// Leaves out those of these sectors that are in the area, and no others.
pub fn Area.skipping(self, bad: [Size]) -> Area {
  var skipped = bad.filter(sector => @start <= sector < @end).sorted()
  skipped.dedup()
  Area { ..self, skipped }
}

pub fn Area.sector(self, index: Size) -> Size {
  var at = @start + index
  for bad in @skipped {
    if bad <= at { at += 1 }
  }

  at
}

pub fn Area.read(self, index: Size, count: Size) -> List<u8> {
  var bytes = List.filled(count * sector_size, u8(0)), at = @start + index, done = 0
  for bad in @skipped {
    run = min(max(bad - at, 0), count - done)
    sectors.read_into(at, edit bytes[done * sector_size..(done + run) * sector_size])
    done += run
    at += run + 1
  }

  sectors.read_into(at, edit bytes[done * sector_size..])
  bytes
}

// Returns once these whole sectors, and everything that was written before them, would survive a
// power cut. They're read back, since a bad sector may take a write without complaint.
pub fn Area.save(self, index: Size, bytes: [u8]) {
  require bytes.size % sector_size == 0
  proved require index + bytes.size / sector_size <= @size()
  claim sectors.wrote_only_between(@start, @end)
  claim if fails { fails :card_failed and write_was_refused_or_lost() }

  var at = @start + index, done = 0
  for passed, bad in @skipped {
    invariant at == @start + index + done + passed and 0 <= done <= bytes.size / sector_size

    run = min(max(bad - at, 0), bytes.size / sector_size - done)
    sectors.write(at, bytes[done * sector_size..(done + run) * sector_size])
    done += run
    at += run + 1
  }

  sectors.write(at, bytes[done * sector_size..])
  sectors.flush()
  if not @holds(index, bytes) { fail Problem.card_failed }
}

pub fn Area.erase(self, index: Size) {
  proved require index < @size()

  @save(index, [u8(0); sector_size])
}

// Whether these bytes read back.
pub fn Area.holds(self, index: Size, bytes: [u8]) -> Bool {
  for at in 0..bytes.size by piece_size {
    piece = bytes[at..].first_items(piece_size)
    found = @read(index + at / sector_size, piece.size / sector_size) catch _ { return false }
    if found != piece { return false }
  }

  true
}

// Tests `count` sectors, which leaves rubbish in them, and returns the bad ones. It gives up once
// there are too many to skip.
pub fn Area.find_bad(self, index: Size, count: Size) -> List<Size> {
  proved require count > 0 and index + count <= @size()
  claim sectors.wrote_only_between(@start, @end)
  claim if fails { fails :card_failed }
  claim (succeeds and result.is_empty()) or write_was_refused_or_lost()

  var bad = List<Size>(), at = @sector(index)
  end = @sector(index + count - 1) + 1
  var width = end - at

  // Between them, these set and clear every bit.
  pattern = List.filled_by(width * sector_size, i => u8(i % 251))
  patterns = [pattern.map(byte => ~byte), pattern]
  while at < end and bad.size <= max_skipped {
    invariant at >= @start and (width > 0 or at >= end)

    part = Area { start: at, end: min(at + width, end) }
    if part.takes(patterns) {
      at = part.end
    } else if part.size() > 1 {
      width = part.size() / 2
    } else {
      bad.push(at)
      at += 1
      width = end - at
    }
  }

  bad
}

fn Area.takes(self, patterns: [List<u8>]) -> Bool {
  claim sectors.wrote_only_between(@start, @end)
  claim (succeeds and result) or write_was_refused_or_lost()

  for pattern in patterns {
    @save(0, pattern[..@size() * sector_size]) catch _ {
      // This fails if it's the power or the whole card that has gone, and not these sectors.
      sectors.flush()
      return false
    }
  }

  true
}
