// Turns a whole catalog into records and back, and says when some bytes are a catalog's records.

import ./catalog { Catalog, Shed, Stages, times_held }
import ./file { File, extents_of }
import ./history { History, Record, bytes_of, can_save, file_after, retired_by, storm_after }
import ./layout { Layout }
import ./policy { Policy }
import ./problem { Problem }
import ./records
import ./space { are_apart_within, times_covered }

// Whether these bytes are records that leave just the catalog's files, retired blocks and storms.
pub spec fn is_saved_in(catalog: Catalog, bytes: [u8], layout: Layout) -> Bool {
  is_saved_sparing(catalog, bytes, layout, spared: none)
}

// The pin that spares a file while room is made for it is never saved. So meanwhile the records
// have that file as it was, which is `spared`, in place of the catalog's own.
pub spec fn is_saved_sparing(catalog: Catalog, bytes: [u8], layout: Layout, spared: File?) -> Bool {
  opaque

  any past: History {
    past.is_saved_as(bytes, layout) and is_left_by(catalog, past, spared)
  }
}

spec fn is_left_by(catalog: Catalog, past: History, spared: File?) -> Bool {
  catalog.retired == retired_by(past.records)
    and past.leaves_storms(catalog.storms)
    and every name: Text {
      file_after(past.records, name)
        == if spared?.name == name { spared } else { catalog.find(name) }
    }
}

pub spec fn can_save_all(catalog: Catalog, layout: Layout) -> Bool {
  (every _, file in catalog.files { can_save(file, layout) })
    and every name, _ in catalog.storms { name.size <= 64 }
}

pub fn snapshot_of(catalog: Catalog) -> List<u8> {
  claim every layout: Layout {
    if can_save_all(catalog, layout) { is_saved_in(catalog, result, layout) }
  }

  var out = List<u8>()
  spec var past = History { records: [] }
  names = catalog.storms.keys()
  for done, name in names {
    invariant out == bytes_of(past.records) and retired_by(past.records).is_empty()
    invariant every layout: Layout {
      if can_save_all(catalog, layout) { past.is_saved_as(out, layout) }
    }

    invariant every other: Text { file_after(past.records, other) is none }
    invariant every other: Text {
      storm_after(past.records, other)
        == if names[..done].has(other) { catalog.storms.get(other) } else { none }
    }

    spec record = Record.storm(name, catalog.storms[name])
    prove every layout: Layout {
      if can_save_all(catalog, layout) {
        past.then(record).is_saved_as(out + record.bytes(), layout)
      }
    } by {
      past.grows(record, out, layout)
    }

    records.put_storm(edit out, name, catalog.storms[name])
    spec past = past.then(record)
  }

  ids = catalog.ids_in_order()
  for done, id in ids {
    invariant past.leaves_storms(catalog.storms)
    invariant out == bytes_of(past.records) and retired_by(past.records).is_empty()
    invariant every layout: Layout {
      if can_save_all(catalog, layout) { past.is_saved_as(out, layout) }
    }

    invariant every name: Text {
      is_done = catalog.id_of(name) is some(found) and ids[..done].has(found)
      file_after(past.records, name) == if is_done { catalog.find(name) } else { none }
    }

    spec record = Record.add(catalog.files[id])
    prove file_after(past.records, record.name()) is none
    prove every layout: Layout {
      if can_save_all(catalog, layout) {
        past.then(record).is_saved_as(out + record.bytes(), layout)
      }
    } by {
      past.grows(record, out, layout)
    }

    records.put_add(edit out, catalog.files[id])
    spec past = past.then(record)
  }

  for done, extent in catalog.retired {
    invariant past.leaves_storms(catalog.storms)
    invariant out == bytes_of(past.records) and retired_by(past.records) == catalog.retired[..done]
    invariant every layout: Layout {
      if can_save_all(catalog, layout) { past.is_saved_as(out, layout) }
    }

    invariant every name: Text { file_after(past.records, name) == catalog.find(name) }

    spec record = Record.retire(extent)
    prove every layout: Layout {
      if can_save_all(catalog, layout) {
        past.then(record).is_saved_as(out + record.bytes(), layout)
      }
    } by {
      past.grows(record, out, layout)
    }

    records.put_retire(edit out, extent)
    spec past = past.then(record)
  }

  prove is_left_by(catalog, past, none)
  out
}

// Rebuilds a catalog from a snapshot and the changes since.
pub fn load(bytes: [u8], layout: Layout, policy: Policy) -> Catalog {
  claim every earlier: Catalog {
    if succeeds and is_saved_in(earlier, bytes, layout) {
      result.has_same_files_as(earlier)
        and result.retired == earlier.retired
        and result.storms == earlier.storms
        and is_saved_in(result, bytes, layout)
    }
  }

  claim every earlier: Catalog {
    if is_saved_in(earlier, bytes, layout) and earlier.block_count == layout.block_count {
      succeeds
    }
  }

  claim if bytes.is_empty() {
    succeeds
      and result.files.is_empty()
      and result.retired.is_empty()
      and result.storms.is_empty()
      and is_saved_in(result, bytes, layout)
  }

  claim if succeeds {
    result.block_count == layout.block_count
      and result.reserved.is_empty()
      and result.policy() == policy
  }

  prove if bytes.is_empty() { History { records: [] }.is_saved_as(bytes, layout) }
  records.Replayed { files, retired, storms } = take records.replay(bytes, layout)
  prove every earlier: Catalog {
    if is_saved_in(earlier, bytes, layout) {
      storms == earlier.storms and storms.size == earlier.storms.size
    }
  } by {
    permutation_of_equal_maps(storms, earlier.storms)
  }

  prove every earlier: Catalog {
    if is_saved_in(earlier, bytes, layout) {
      are_apart_within(
        retired + files.flat_map(file => extents_of(file.layers)),
        earlier.block_count,
      )
    }
  } by {
    some_files_are_apart(earlier, files)
  }

  catalog =
    Catalog.of(files, retired, layout.block_count, policy, storms) else fail Problem.damaged_catalog
  prove every past: History {
    if past.is_saved_as(bytes, layout) { is_left_by(catalog, past, none) }
  }

  prove if bytes.is_empty() { catalog.files.is_empty() and catalog.storms.is_empty() } by {
    nothing_is_left(catalog)
  }

  catalog
}

// Any of a catalog's files have blocks that are apart, and aren't retired, as all of them do.
proof fn some_files_are_apart(whole: Catalog, files: [File]) {
  require files.all_distinct(file => file.name),
    every file in files { whole.find(file.name) == file }

  spec extents = files.flat_map(file => extents_of(file.layers))
  claim are_apart_within(whole.retired + extents, whole.block_count)

  prove every block: Int {
    times_covered(extents, block) <= times_held(whole.files, block)
  } by {
    some_files_hold_less(files, whole.files.values(), block)
  }
}

proof fn some_files_hold_less(files: [File], all: [File], block: Int) {
  require files.all_distinct(file => file.name), every file in files { all.has(file) }
  decreases files.size
  claim times_covered(files.flat_map(file => extents_of(file.layers)), block)
    <= all.sum(file => times_covered(extents_of(file.layers), block))

  if files.last() is some(last) and all.find(last) is some(at) {
    rest = files[..files.size - 1]
    some_files_hold_less(rest, all.without(at), block)
  }
}

proof fn nothing_is_left(catalog: Catalog) {
  require is_left_by(catalog, History { records: [] }, none)
  claim catalog.files.is_empty() and catalog.storms.is_empty()

  if catalog.files.values().first() is some(file) { prove catalog.find(file.name) is none }
}

// Whether the record says all that differs between these catalogs.
pub spec fn describes(record: Record, was: Catalog, now: Catalog) -> Bool {
  now.find(record.name()) == record.applied_to(was.find(record.name()))
    and now.differs_only_in(record.name(), was)
    and now.retired == was.retired + record.retired()
    and every name: Text {
      now.storms.get(name) == record.applied_to_storm(name, was.storms.get(name))
    }
}

// Adding the record of a change keeps the bytes in step with the catalog.
pub proof fn stays_saved(
  was: Catalog,
  now: Catalog,
  record: Record,
  bytes: [u8],
  layout: Layout,
  spared: File?,
) {
  require record.can_follow(was.find(record.name()), layout), describes(record, was, now)
  require spared?.name != record.name()
  claim if is_saved_sparing(was, bytes, layout, spared) {
    is_saved_sparing(now, bytes + record.bytes(), layout, spared)
  }

  prove every past: History {
    if past.is_saved_as(bytes, layout) and is_left_by(was, past, spared) {
      is_saved_sparing(now, bytes + record.bytes(), layout, spared)
    }
  } by {
    past.grows(record, bytes, layout)
    prove is_left_by(now, past.then(record), spared)
  }
}

pub spec fn shed_bytes(shed: [Shed]) -> [u8] {
  shed.flat_map(gone => Record.shed(gone.name).bytes())
}

pub proof fn shedding_stays_saved(
  was: Catalog,
  now: Catalog,
  blocks: Int,
  shed: [Shed],
  bytes: [u8],
  layout: Layout,
  spared: File?,
) {
  require now.made_room(blocks, was, shed), is_pinned_in(was, spared)
  claim if is_saved_sparing(was, bytes, layout, spared) {
    is_saved_sparing(now, bytes + shed_bytes(shed), layout, spared)
  }

  if is_saved_sparing(was, bytes, layout, spared) {
    prove every stages: Stages {
      if stages.lead(was, now, shed, blocks) {
        is_saved_sparing(now, bytes + shed_bytes(shed), layout, spared)
      }
    } by {
      stage_is_saved(stages, shed.size, shed, bytes, layout, spared)
    }
  }
}

pub spec fn is_pinned_in(catalog: Catalog, spared: File?) -> Bool {
  if spared is some(file) { catalog.find(file.name)?.tags.is_pinned == true }
}

proof fn stage_is_saved(
  stages: Stages,
  at: Int,
  shed: [Shed],
  bytes: [u8],
  layout: Layout,
  spared: File?,
) {
  require 0 <= at <= shed.size and stages.all.size == shed.size + 1
  require every i in 0..shed.size { stages.all[i + 1].shed_one(stages.all[i], shed[i]) }
  require is_saved_sparing(stages.all[0], bytes, layout, spared),
    is_pinned_in(stages.all[0], spared)
  decreases at
  claim is_saved_sparing(stages.all[at], bytes + shed_bytes(shed[..at]), layout, spared)
  claim is_pinned_in(stages.all[at], spared)

  if at > 0 {
    record = Record.shed(shed[at - 1].name)
    earlier = bytes + shed_bytes(shed[..at - 1])
    stage_is_saved(stages, at - 1, shed, bytes, layout, spared)
    unfold stages.all[at].shed_one(stages.all[at - 1], shed[at - 1])
    prove spared?.name != shed[at - 1].name
    stays_saved(stages.all[at - 1], stages.all[at], record, earlier, layout, spared)
    prove bytes + shed_bytes(shed[..at]) == earlier + record.bytes()
  }
}

// The pin that spares a file needn't be saved, since none of the records is about that file.
pub proof fn shedding_beside_stays_saved(
  was: Catalog,
  now: Catalog,
  name: Str,
  blocks: Int,
  shed: [Shed],
  bytes: [u8],
  layout: Layout,
) {
  require now.made_room_beside(name, blocks, was, shed)
  claim if is_saved_in(was, bytes, layout) { is_saved_in(now, bytes + shed_bytes(shed), layout) }

  if is_saved_in(was, bytes, layout) and was.find(name) is some(file) {
    prove every pinned: Catalog {
      every thinned: Catalog {
        if pinned.pins(name, was)
            and thinned.made_room(blocks, pinned, shed)
            and thinned.pins(name, now) {
          is_saved_in(now, bytes + shed_bytes(shed), layout)
        }
      }
    } by {
      prove is_saved_sparing(pinned, bytes, layout, spared: file)
      shedding_stays_saved(pinned, thinned, blocks, shed, bytes, layout, spared: file)
    }
  }
}

pub proof fn saved_files_can_be_saved_again(catalog: Catalog, bytes: [u8], layout: Layout) {
  claim if is_saved_in(catalog, bytes, layout) { can_save_all(catalog, layout) }

  prove every past: History {
    if past.is_saved_as(bytes, layout) and is_left_by(catalog, past, none) {
      can_save_all(catalog, layout)
    }
  } by {
    prove every _, file in catalog.files { can_save(file, layout) } by {
      past.leaves_what_can_be_saved(past.records.size, file.name, bytes, layout)
    }

    prove every name, _ in catalog.storms { name.size <= 64 } by {
      past.leaves_what_can_be_saved(past.records.size, name, bytes, layout)
    }
  }
}
