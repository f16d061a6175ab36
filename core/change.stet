// What a call on a volume changes in the catalog. Each change is saved as one record.

import ./catalog { Catalog, times_held }
import ./file { File, Layer, Tags, extents_of }
import ./history { Record, can_save, can_save_layer }
import ./layout { Layout }
import ./records
import ./saved
import ./space { Extent }
import ./storm { Storm }

// Most records fit in this many bytes.
const usual_record_size = 128

pub type Change =
  | add(File)
  | add_layer(Str, Layer)
  | mark(Str, Tags)
  | remove(Str)
  | record_storm(Str, Storm)
  | forget_storm(Str)

// Makes the change in memory, and returns the bytes of its record.
pub fn Change.apply_to(take self, edit catalog: Catalog) -> List<u8> {
  proved require catalog.reserved == @new_extents()
  spec record = (old self).record()
  claim result == record.bytes() and saved.describes(record, old catalog, catalog)
  claim (old self).leads(old catalog, catalog) and catalog.reserved.is_empty()
  claim catalog.policy() == (old catalog).policy()
    and catalog.block_count == old catalog.block_count
  claim catalog.retired == old catalog.retired
  claim every layout: Layout {
    if (old self).can_be_saved(layout) {
      record.can_follow((old catalog).find(record.name()), layout)
    }
  }

  var bytes = List<u8>()
  bytes.reserve(usual_record_size)
  match take self {
    :add(file) => {
      records.put_add(edit bytes, file)
      catalog.add(file)
    }
    :add_layer(name, layer) => {
      records.put_grow(edit bytes, name, layer)
      catalog.add_layer(name, layer)
    }
    :mark(name, tags) => {
      records.put_mark(edit bytes, name, tags)
      catalog.mark(name, tags)
    }
    :remove(name) => {
      records.put_remove(edit bytes, name)
      catalog.remove(name)
    }
    :record_storm(name, storm) => {
      records.put_storm(edit bytes, name, storm)
      catalog.record_storm(name, storm)
    }
    :forget_storm(name) => {
      records.put_forget(edit bytes, name)
      catalog.forget_storm(name)
    }
  }

  bytes
}

pub spec fn Change.record(self) -> Record {
  match self {
    :add(file) => :add(file)
    :add_layer(name, layer) => :grow(name, layer)
    :mark(name, tags) => :mark(name, tags)
    :remove(name) => :remove(name)
    :record_storm(name, storm) => :storm(name, storm)
    :forget_storm(name) => :forget(name)
  }
}

// The blocks that it gives to a file, which have to be allocated first.
pub spec fn Change.new_extents(self) -> [Extent] {
  match self {
    :add(file) => extents_of(file.layers)
    :add_layer(_, layer) => layer.extents
    :mark(_, _) | :remove(_) | :record_storm(_, _) | :forget_storm(_) => []
  }
}

pub spec fn Change.can_be_saved(self, layout: Layout) -> Bool {
  match self {
    :add(file) => can_save(file, layout)
    :add_layer(_, layer) => can_save_layer(layer, layout)
    :record_storm(name, _) => name.size <= 64
    :mark(_, _) | :remove(_) | :forget_storm(_) => true
  }
}

// Whether `now` is what the change makes of `was`.
pub spec fn Change.leads(self, was: Catalog, now: Catalog) -> Bool {
  keeps_storms = identical(now.storms, was.storms)
  match self {
    :add(file) => keeps_storms
      and now.differs_only_in(file.name, was)
      and now.find(file.name) == file
      and every id, kept in was.files { now.files.get(id) == kept }
    :add_layer(name, layer) => keeps_storms
      and now.differs_only_in(name, was)
      and now.is_grown_from(name, was)
      and now.keeps_protected_layers_of(was)
      and was.find(name) is some(file)
      and now.find(name) == file.with_layer(layer)
    :mark(name, tags) => keeps_storms
      and now.differs_only_in(name, was)
      and now.keeps_layers_of(was)
      and now.find(name)?.tags == tags
    :remove(name) => keeps_storms and now.differs_only_in(name, was) and now.find(name) is none
    :record_storm(name, storm) =>
      now.differs_only_in_storm(name, was) and now.storms.get(name) == storm
    :forget_storm(name) => now.differs_only_in_storm(name, was) and not now.storms.has(name)
  }
}

// Whether it has new layers, and `thinned` has shed nothing for them from their own file.
pub spec fn Change.comes_after_shedding(self, before: Catalog, thinned: Catalog) -> Bool {
  thinned.is_thinned_from(before)
    and (self is :add(_)
      or (self is :add_layer(name, _) and thinned.find(name) == before.find(name)))
}

pub proof fn Change.returns_no_shed_block(self, before: Catalog, thinned: Catalog, now: Catalog) {
  require @comes_after_shedding(before, thinned), @leads(thinned, now)
  claim every block: u32 {
    times_held(thinned.files, block) > 0 or not now.still_holds(block, before)
  }

  prove every id, was in before.files {
    thinned.files.get(id) is some(kept) and (kept == was or now.files.get(id) == kept)
  }
}
