// The changes that an attempt has made, which nobody else sees until it commits.
import sorted { SortedMap }
import ./key_ranges { KeyRange }
import ./picks { Picks }
import ./tables { Schema, Tables, Write, row_after }
import ./values { Row, SortKey, Value }

// Changes that lie over the committed rows. Whoever reads through a draft sees the latest
// committed version of each row that the draft hasn't touched.
pub type Draft { by_table: Map<Text, SortedMap<SortKey, Write>>, pub readonly picks: Picks }
  // Each write is filed under its own table and key.
  claim every name, changes in @by_table {
    changes.is_valid() and every entry in changes.entries() { entry.value.is_at(name, entry.key) }
  }

pub spec fn Draft.write_at(self, name: Text, key: SortKey) -> Write? {
  (try @by_table.get(name)).get(key)
}

// What the draft makes of a committed row.
pub spec fn Draft.row(self, name: Text, key: SortKey, committed: Row?) -> Row? {
  if @write_at(name, key) is some(write) { write.row } else { committed }
}

// `after` has every change that's in the draft, and each other row is as it was `before`.
pub spec fn Draft.is_applied(self, before: Tables, after: Tables) -> Bool {
  every name: Text {
    every key: SortKey {
      after.row(name, key) == @row(name, key, before.row(name, key))
    }
  }
}

pub spec fn Draft.deletes_only_picked(self) -> Bool {
  every name: Text {
    every key: SortKey {
      if @write_at(name, key) is some(write) and write.row is none { @picks.may_have(name, key) }
    }
  }
}

// It has picked no more than one row of the marked tables, and deletes no row that it hasn't
// picked.
pub spec fn Draft.has_one_voucher_at_most(self, tables: Tables) -> Bool {
  @deletes_only_picked() and every name, picked in @picks.by_table {
    if tables.holds_vouchers(name) {
      picked is :one(_)
        and every other, _ in @picks.by_table { other == name or not tables.holds_vouchers(other) }
    }
  }
}

// It has no row for a sold key, unless the table has one too.
pub spec fn Draft.restocks_nothing(self, tables: Tables) -> Bool {
  every name: Text {
    every key: SortKey {
      if tables.has_sold(name, key)
          and @write_at(name, key) is some(write)
          and write.row is not none {
        tables.row(name, key) is not none
      }
    }
  }
}

pub fn Draft.new() -> Draft { Draft { by_table: Map(), picks: Picks.new() } }

// Notes the rows that a statement has picked.
pub fn Draft.pick(edit self, schema: Schema, rows: [Row]) {
  claim @picks.covers(schema, rows) and @picks.keeps(old @picks)
  claim if (old self).deletes_only_picked() { @deletes_only_picked() }
  claim every name: Text {
    if name != schema.name or rows.is_empty() {
      @picks.by_table.get(name) == (old @picks).by_table.get(name)
    }
  }

  @picks.add(schema, rows)
}

pub fn Draft.write(edit self, take write: Write) {
  // It keeps this write, and all that it had for other rows.
  claim every name: Text {
    every key: SortKey {
      every committed: Row? {
        @row(name, key, committed)
          == row_after([old write], name, key, (old self).row(name, key, committed))
      }
    }
  }

  claim if (old self).deletes_only_picked()
      and (old write.row is not none
        or @picks.may_have(old write.table, (old write.key).sort_key())) {
    @deletes_only_picked()
  }

  edit changes = @by_table.get_or_insert_by(write.table, () => SortedMap.new())
  _ = changes.put(write.key.sort_key(), write)
}

pub fn Draft.writes(self) -> List<Write> {
  // Making these writes does just what the draft says, to every row.
  claim every name: Text {
    every key: SortKey {
      every committed: Row? {
        row_after(result, name, key, committed) == @row(name, key, committed)
      }
    }
  }

  var writes = List<Write>()
  for _, changes in @by_table {
    invariant every write in writes { @write_at(write.table, write.key.sort_key()) == write }
    invariant every name: Text {
      every key: SortKey {
        if not _rest.has(name) and @write_at(name, key) is some(write) { writes.has(write) }
      }
    }

    writes.append(changes.values())
  }

  writes
}

// Visits the table's rows within the range in the order of their keys, until `visit` returns false.
pub fn Draft.scan<E>(
  self,
  tables: Tables,
  name: Str,
  range: KeyRange,
  visit: fn(Row) -> Bool fails E,
) {
  var committed = range.narrow(tables.rows(name).iter())
  var waiting = committed.next()

  if @by_table.get(name) is some(changes) {
    for (key, change) in range.narrow(changes.iter()).pairs() {
      while waiting is some(entry) and entry.key <= key {
        if entry.key < key and not visit(entry.value) { return }
        waiting = committed.next()
      }

      if change.row is some(row) and not visit(row) { return }
    }
  }

  while waiting is some(entry) and visit(entry.value) { waiting = committed.next() }
}

pub fn Draft.get(self, tables: Tables, name: Str, key: Value) -> Row? {
  claim result == @row(name, key.sort_key(), tables.row(name, key.sort_key()))

  at = key.sort_key()
  if @by_table.get(name) is some(changes) and changes.get(at) is some(write) { return write.row }
  tables.rows(name).get(at)
}

pub fn Draft.has(self, tables: Tables, name: Str, key: Value) -> Bool {
  @get(tables, name, key) is not none
}
