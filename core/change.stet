// What a call on a volume changes in the catalog. Each change is saved as one record.

import ./catalog { Catalog }
import ./file { Tags }
import ./history { Record }
import ./layout { Layout }
import ./records
import ./saved
import ./storm { Storm }

pub type Change = mark(Str, Tags) | remove(Str) | record_storm(Str, Storm) | forget_storm(Str)

// Makes the change in memory, and returns the bytes of its record.
pub fn Change.apply_to(take self, edit catalog: Catalog) -> List<u8> {
  proved require catalog.reserved.is_empty()
  claim result == (old self).record().bytes()
  claim (old self).leads(old catalog, catalog) and catalog.reserved.is_empty()
  claim saved.describes((old self).record(), old catalog, catalog)
  claim catalog.policy() == (old catalog).policy()
    and catalog.block_count == old catalog.block_count
  claim catalog.retired == old catalog.retired

  var bytes = List<u8>()
  match take self {
    :mark(name, tags) => {
      records.put_mark(edit bytes, name, tags)
      catalog.mark(name, tags)
    }
    :remove(name) => {
      records.put_remove(edit bytes, name)
      catalog.remove(name)
    }
    :record_storm(name, storm) => {
      records.put_storm(edit bytes, name, storm)
      catalog.record_storm(name, storm)
    }
    :forget_storm(name) => {
      records.put_forget(edit bytes, name)
      catalog.forget_storm(name)
    }
  }

  bytes
}

pub spec fn Change.record(self) -> Record {
  match self {
    :mark(name, tags) => :mark(name, tags)
    :remove(name) => :remove(name)
    :record_storm(name, storm) => :storm(name, storm)
    :forget_storm(name) => :forget(name)
  }
}

// Whether its record would make sense after those of this catalog.
pub spec fn Change.suits(self, catalog: Catalog, layout: Layout) -> Bool {
  @record().can_follow(catalog.find(@record().name()), layout)
}

// Whether `now` is what the change makes of `was`.
pub spec fn Change.leads(self, was: Catalog, now: Catalog) -> Bool {
  keeps_storms = identical(now.storms, was.storms)
  match self {
    :mark(name, tags) => keeps_storms
      and now.differs_only_in(name, was)
      and now.keeps_layers_of(was)
      and now.find(name)?.tags == tags
    :remove(name) => keeps_storms and now.differs_only_in(name, was) and now.find(name) is none
    :record_storm(name, storm) =>
      now.differs_only_in_storm(name, was) and now.storms.get(name) == storm
    :forget_storm(name) => now.differs_only_in_storm(name, was) and not now.storms.has(name)
  }
}
