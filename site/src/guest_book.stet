// Every guest that the page knows of. guest_store.stet saves them.
import json { Json }
import ./likeness { Percent }
import ./tabletop { Layout, table_to_resume }

// `place` is how many guests came before this one, counting any that have since been removed.
pub data GuestRecord { name: Text, place: Int, layout: Layout, best: Percent? = none }
GuestRecord is Json

// A guest is known by its blueprint. `arrivals` is the place that the next newcomer gets.
pub data GuestBook { records: Map<Layout, GuestRecord> = Map(), arrivals: Int = 0 }

// Every other guest has the same name, place, table and best score, and none has come or gone.
spec fn leaves_other_guests(after: GuestBook, before: GuestBook, blueprint: Layout) -> Bool {
  every other: Layout {
    other == blueprint or after.records.get(other) == before.records.get(other)
  }
}

// Takes in a record that was saved by itself, which is none if its guest has been removed.
pub fn GuestBook.set_record(edit self, blueprint: Layout, saved: GuestRecord?) {
  claim leaves_other_guests(self, old self, blueprint) and @records.get(blueprint) == saved
  claim @arrivals >= old @arrivals and if saved is some(record) { record.place < @arrivals }

  record = saved else return @records.retain((other, _) => other != blueprint)
  @records[blueprint] = record
  @arrivals = max(@arrivals, record.place + 1)
}

pub fn GuestBook.admit(edit self, name: Text, blueprint: Layout) {
  claim leaves_other_guests(self, old self, blueprint)
  claim match (old @records).get(blueprint) {
    some(record) => @records.get(blueprint) == record
    none => @records.get(blueprint) is some(record)
      and record.name == name
      and record.best is none
      and (every entry in record.layout.entries { entry.pose is none })
      and old @arrivals == record.place
      and record.place < @arrivals
  }

  if @records.has(blueprint) { return }
  @records[blueprint] = GuestRecord { name, place: @arrivals, layout: blueprint.cleared() }
  @arrivals += 1
}

pub fn GuestBook.keep_table(edit self, blueprint: Layout, layout: Layout, score: Percent?) {
  claim leaves_other_guests(self, old self, blueprint)

  // A move in a tab that hasn't heard of a removal doesn't bring the guest back.
  claim @records.has(blueprint) == (old @records).has(blueprint)
  claim if (old @records).get(blueprint) is some(before)
      and @records.get(blueprint) is some(record) {
    record == GuestRecord { ..before, layout, best: record.best }
      and (record.best == before.best or record.best == score)
      and (record.best else -1) >= max(before.best else -1, score else -1)
  }

  if edit @records.get(blueprint) is some(record) {
    record.layout = layout
    if score is some(percent) { record.best = max(percent, record.best else 0) }
  }
}

pub fn GuestBook.remove(edit self, blueprint: Layout) -> GuestRecord? {
  claim leaves_other_guests(self, old self, blueprint)
  claim result == (old @records).get(blueprint) and not @records.has(blueprint)

  @records.swap_remove(blueprint)
}

spec fn has_objects_out(record: GuestRecord?) -> Bool {
  record is some(it) and any entry in it.layout.entries { entry.pose is not none }
}

// If the guest has come again since it was removed, all that's kept of that is a better score, and
// its table if the old one is bare.
pub fn GuestBook.bring_back(edit self, blueprint: Layout, record: GuestRecord) {
  spec since = (old @records).get(blueprint)
  claim leaves_other_guests(self, old self, blueprint)
  claim @records.get(blueprint) == GuestRecord {
    ..record,
    layout: if since is some(it) and not has_objects_out(record) {
      it.layout
    } else {
      record.layout
    },
    best: if (since?.best else -1) > (record.best else -1) { since?.best } else { record.best },
  }

  // It never sweeps a table bare, neither the one that's there nor the one that comes back.
  claim if has_objects_out(since) or has_objects_out(record) {
    has_objects_out(@records.get(blueprint))
  }

  newer = copy @records.get(blueprint) else record
  layout = if record.layout.is_bare() { newer.layout } else { record.layout }
  @records[blueprint] = record
  @keep_table(blueprint, layout, newer.best)
}

pub fn GuestBook.oldest_first(self) -> List<Layout> {
  claim is_permutation(result, @records.keys())
  claim every i in 1..result.size { @records[result[i - 1]].place <= @records[result[i]].place }

  @records.keys().sorted_by(blueprint => @records[blueprint].place)
}

spec fn is_for(layout: Layout, blueprint: Layout) -> Bool {
  layout.designs() == blueprint.designs() and layout.eye == blueprint.eye
}

pub fn GuestBook.layout_for(self, blueprint: Layout) -> Layout {
  // Whatever was saved, the player gets this guest's objects and eye.
  claim is_for(result, blueprint)
  claim if @records.get(blueprint) is some(record) and is_for(record.layout, blueprint) {
    result == record.layout
  }

  table_to_resume(@records.get(blueprint)?.layout, blueprint.cleared())
}
