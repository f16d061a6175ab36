// One of the journal's two copies. It's a snapshot of the catalog, and then a window of erased
// sectors, which changes fill a frame at a time. The snapshot's head is in the first good sector of
// the area, and lists the bad ones, which the whole copy skips.
//
// A snapshot's stamp is its generation. A change's stamp is a digest of the snapshot and every
// change up to it, so a few heads tell this journal from any other. On a two-label card ("Old
// cards" in README.md), a change is stamped with the generation too.

part stuck_heads

import crc { crc64 }
import ../card { sector_size }
import ./area { Area, max_skipped }
import ./blame { write_was_refused_or_lost }
import ./frame { Head }
import ./layout { CopyNumber, Layout }
import ./problem { Problem }
import ./sectors

// A window is as large as its snapshot, so the average change costs a constant number of sectors,
// and a copy is no more than twice its snapshot. This keeps a tiny catalog's snapshots apart.
const min_window_sectors = 256

// Stands for the records in a copy, wherever its frames begin and end. The generation goes up
// whenever a new snapshot takes the place of the records. The digest is their CRC-64, seeded with
// the generation.
pub data Edition { generation: Size, size: Size, digest: u64 }

pub fn Edition.of(generation: Size, records: [u8]) -> Edition {
  Edition { generation, size: records.size, digest: crc64(u64(generation), records) }
}

pub fn Edition.after(self, change: [u8]) -> Edition {
  Edition { ..self, size: @size + change.size, digest: crc64(@digest, change) }
}

pub fn Edition.is_newer_than(self, other: Edition) -> Bool {
  (@generation, @size) > (other.generation, other.size)
}

fn Edition.stamp(self) -> Size { Size(@digest >> 8) }

pub type JournalCopy {
  pub readonly area: Area,
  pub readonly edition: Edition,

  // The heads of the snapshot and of the last frame, which may be the snapshot too.
  first: Head,
  newest: Head,

  // The part of the window that's still free, as indexes in the area.
  pub readonly next: Size,
  end: Size,
}
  claim @end <= @area.size()

// A copy as it was read, with its snapshot joined to each change since.
pub data Found { state: JournalCopy, records: List<u8> }

// How writing a snapshot, or adding a change, turned out. A power cut fails the call instead.
pub type Written = saved(JournalCopy) | too_many_bad_sectors
pub type Appended = saved | met_bad_sectors(List<Size>)

// Reads every sector of the copy in this area. A failure gets a second try, since a copy that's
// taken to be bad will be overwritten.
pub fn JournalCopy.read(whole: Area) -> Found {
  read_newest(whole) catch :card_failed { read_newest(whole) }
}

fn read_newest(whole: Area) -> Found {
  claim if succeeds { result.state.is_in(whole) }

  var best: Found? = none, verdict = Problem.damaged_catalog
  for head in snapshot_heads(whole) {
    found = read_from(whole.skipping(head.skipped), head) catch problem {
      if problem is :card_failed { verdict = problem }
      continue
    }

    if best is some(other) and other.state.edition.is_newer_than(found.state.edition) { continue }

    best = found
  }

  best else fail verdict
}

// Replaces the copy in this area with a snapshot. It skips the `bad` sectors, those that the old
// copy skipped, and any that it finds.
pub fn JournalCopy.write(
  whole: Area,
  edition: Edition,
  snapshot: [u8],
  bad: [Size] = [],
) -> Written {
  proved require whole.start < whole.end and whole.skipped.is_empty()
  claim sectors.wrote_only_between(whole.start, whole.end)
  claim if succeeds and result is :saved(written) { written.is_in(whole) }
  claim if fails { fails :card_failed }
  claim (succeeds and result is :saved(_)) or write_was_refused_or_lost()

  known = (snapshot_heads(whole) catch _ { [] }).flat_map(head => copy head.skipped) + bad
  {
    if write_in(whole.skipping(known), edition, snapshot) is :saved(written) {
      return :saved(written)
    }
  } catch :card_failed {}

  // That didn't work, so look for the bad sectors. The known ones are tested too, so that one that
  // only failed for a while is won back.
  longest = window_end(whole, frame.sectors_for(snapshot.size, max_skipped)) + max_skipped
  found = whole.find_bad(0, min(longest, whole.size()))
  if found.is_empty() and frame.sectors_for(snapshot.size) > whole.size() {
    panic("a sound area holds the largest catalog")
  }

  write_in(whole.skipping(found), edition, snapshot)
}

pub fn JournalCopy.has_room_for(self, change: [u8]) -> Bool {
  frame.sectors_for(change.size) <= @end - @next
}

// Adds a change. If bad sectors are in its way, the copy has to be replaced.
pub fn JournalCopy.append(edit self, change: [u8]) -> Appended {
  proved require @has_room_for(change)
  claim @area == old @area and sectors.wrote_only_between(old @area.start, old @area.end)
  claim if fails { fails :card_failed and write_was_refused_or_lost() }

  edition = @edition.after(change)
  count = frame.sectors_for(change.size)
  head = frame.write(@area, @next, count, edition.stamp(), change) catch problem {
    // A frame that reached the card has no bad sector, and is left for a mount to find.
    if (@head_at(@next)?.stamp == edition.stamp()) catch _ { false } { fail problem }
    bad = @area.find_bad(@next, count)
    if bad.is_empty() { fail problem }
    return :met_bad_sectors(bad)
  }

  @edition = edition
  @next += count
  @newest = head
  :saved
}

// Whether a few sectors show that the card still has this copy. They can't if the last change has
// a two-label card's stamp, which says nothing of the rest.
//
// Any other change would have put a frame after the newest, or replaced the snapshot.
pub fn JournalCopy.is_known_by_its_heads(self) -> Bool {
  (@newest == @first or @newest.stamp == @edition.stamp())
    and @head_at(0) == @first
    and @head_at(@next - @newest.sectors()) == @newest
    and (@next == @end or @head_at(@next) is none)
    and not @has_head_behind_first()
}

// Whether the card answers a read of the snapshot's head.
pub fn JournalCopy.can_be_read(self) -> Bool {
  _ = @head_at(0) catch _ { return false }
  true
}

pub spec fn JournalCopy.is_in(self, whole: Area) -> Bool {
  @area.start == whole.start and @area.end == whole.end
}

fn JournalCopy.head_at(self, index: Size) -> Head? { read_head(@area.sector(index)) }

fn read_head(at: Size) -> Head? {
  var sector = [u8(0); sector_size]
  sectors.read_into(at, edit sector)
  Head.parse(at, sector)
}

fn read_from(take area: Area, head: Head) -> Found {
  claim if succeeds { result.state.area == area }

  if head.sectors() > area.size() { fail Problem.damaged_catalog }
  bytes = area.read(0, window_end(area, head.sectors()))
  var records = copy head.body(bytes)
  var state = after_snapshot(area, Edition.of(head.stamp, records), head)
  for index in state.next..state.end {
    rest = bytes[index * sector_size..]
    change = Head.parse(area.sector(index), rest[..sector_size]) else continue

    // Only the last change can be cut short. Carrying on after a gap would lose files silently.
    if index != state.next { fail Problem.damaged_catalog }
    body = change.body(rest)
    state.edition = state.edition.after(body)
    is_stamped = change.stamp == state.edition.stamp() or change.stamp == head.stamp
    if not is_stamped or not change.skipped.is_empty() { fail Problem.damaged_catalog }

    records.extend(body)
    state.next += change.sectors()
    state.newest = change
  }

  Found { state, records }
}

fn write_in(take area: Area, edition: Edition, snapshot: [u8]) -> Written {
  claim sectors.wrote_only_between(area.start, area.end)
  claim if succeeds and result is :saved(written) { written.area == area }

  used = frame.sectors_for(snapshot.size, area.skipped.size)
  if area.skipped.size > max_skipped or used > area.size() { return :too_many_bad_sectors }

  // The old head goes first. With its window erased, it would pass for a copy with no changes.
  area.erase(0)
  head = frame.write(area, 0, window_end(area, used), edition.generation, snapshot)
  :saved(after_snapshot(area, edition, head))
}

// Where the window ends, after a snapshot of `used` sectors.
fn window_end(area: Area, used: Size) -> Size {
  min(used + max(used, min_window_sectors), area.size())
}

fn after_snapshot(take area: Area, edition: Edition, take head: Head) -> JournalCopy {
  next = head.sectors()
  JournalCopy { next, end: window_end(area, next), area, edition, first: head, newest: head }
}
