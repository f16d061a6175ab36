// A sector that's stuck keeps its bytes, whatever is written to it. If it has a snapshot's head,
// the next snapshot skips it, and the area then has several heads. That matters in three places:
//
// - Reading a copy has to try each head, and take the newest (`snapshot_heads`).
// - The check for a swap can't trust a head just for being unchanged (`has_head_behind_first`).
// - A format can't erase the head, so it has to start at a later generation (`write_empty_copies`).

part of journal_copy

// The heads in this area that a copy could start with.
fn snapshot_heads(whole: Area) -> List<Head> {
  count = min(max_skipped + 1, whole.size())
  together: List<u8>? = sectors.read(whole.start, count) catch _ { none }
  var heads = List<Head>()
  for index in 0..count {
    at = whole.start + index
    parsed = if together is some(bytes) {
      Head.parse(at, bytes[index * sector_size..][..sector_size])
    } else {
      read_head(at) catch _ { none }
    }

    if parsed is some(head) and whole.skipping(head.skipped).sector(0) == at { heads.push(head) }
  }

  if heads.is_empty() and together is none { fail Problem.card_failed }
  heads
}

// Whether a newer snapshot starts just behind this copy's, as it would if that head were stuck.
fn JournalCopy.has_head_behind_first(self) -> Bool {
  @end > 1 and @head_at(1) is some(head) and not head.skipped.is_empty()
}

// Empties both copies, starting with `first`. Returns their edition, which is newer than that of
// any head that's left.
pub fn write_empty_copies(layout: Layout, first: CopyNumber) -> Edition {
  var generation: Size = 0
  for number in [first, 1 - first] {
    written = JournalCopy.write(layout.area(number), Edition.of(0, []), [])
    heads = snapshot_heads(layout.area(number)) catch _ { [] }
    for head in heads {
      is_stuck = not (written is :saved(own) and head == own.first)
      if is_stuck { generation = max(generation, head.stamp + 1) }
    }
  }

  edition = Edition.of(generation, [])
  if generation > 0 {
    for number in 0..2 { _ = JournalCopy.write(layout.area(number), edition, []) }
  }

  edition
}
