// The changes that an attempt has made, which nobody else sees until it commits.
import sorted { SortedMap }
import ./holds { Voucher }
import ./key_ranges { KeyRange }
import ./tables { Schema, Tables, Write, row_after }
import ./values { Row, SortKey, Value }

// Which of a table's rows have been picked.
pub type Picked = one(key: Value) | several

// Changes that lie over the committed rows. Whoever reads through a draft sees the latest
// committed version of each row that the draft hasn't touched. `picked` covers unmarked tables too,
// since one may be marked while the sale is open.
pub type Draft {
  by_table: Map<Text, SortedMap<SortKey, Write>>,
  pub readonly picked: Map<Text, Picked>,
}
  // Each write is filed under its own table and key.
  claim every name, changes in @by_table {
    changes.is_valid() and every entry in changes.entries() { entry.value.is_at(name, entry.key) }
  }

pub spec fn Draft.write_at(self, name: Text, key: SortKey) -> Write? {
  (try @by_table.get(name)).get(key)
}

// What the draft makes of a committed row.
pub spec fn Draft.row(self, name: Text, key: SortKey, committed: Row?) -> Row? {
  if @write_at(name, key) is some(write) { write.row } else { committed }
}

// `after` has every change that's in the draft, and each other row is as it was `before`.
pub spec fn Draft.is_applied(self, before: Tables, after: Tables) -> Bool {
  every name: Text {
    every key: SortKey {
      after.row(name, key) == @row(name, key, before.row(name, key))
    }
  }
}

pub spec fn Draft.may_have_picked(self, name: Text, key: SortKey) -> Bool {
  @picked.get(name) is some(picked) and (picked is not :one(only) or only.sort_key() == key)
}

pub spec fn Draft.keeps_picks_of(self, earlier: Draft) -> Bool {
  every name: Text {
    every key: SortKey {
      if earlier.may_have_picked(name, key) { @may_have_picked(name, key) }
    }
  }
}

// Each of these rows counts as picked.
pub spec fn Draft.covers(self, schema: Schema, rows: [Row]) -> Bool {
  every row in rows {
    if row.get(schema.key) is some(key) { @may_have_picked(schema.name, key.sort_key()) }
  }
}

pub spec fn Draft.deletes_only_picked(self) -> Bool {
  every name: Text {
    every key: SortKey {
      if @write_at(name, key) is some(write) and write.row is none { @may_have_picked(name, key) }
    }
  }
}

// It has picked no more than one row of the marked tables, and deletes no row that it hasn't
// picked.
pub spec fn Draft.has_one_voucher_at_most(self, tables: Tables) -> Bool {
  @deletes_only_picked() and every name, picked in @picked {
    if tables.holds_vouchers(name) {
      picked is :one(_)
        and every other, _ in @picked { other == name or not tables.holds_vouchers(other) }
    }
  }
}

// It has no row for a sold key, unless the table has one too.
pub spec fn Draft.restocks_nothing(self, tables: Tables) -> Bool {
  every name: Text {
    every key: SortKey {
      if tables.has_sold(name, key)
          and @write_at(name, key) is some(write)
          and write.row is not none {
        tables.row(name, key) is not none
      }
    }
  }
}

pub fn Draft.new() -> Draft { Draft { by_table: Map(), picked: Map() } }

// Notes the rows that a statement has picked, which all have different keys.
pub fn Draft.pick(edit self, schema: Schema, rows: [Row]) {
  claim @covers(schema, rows)
  claim if (old self).deletes_only_picked() { @deletes_only_picked() }
  claim @keeps_picks_of(old self)

  first = Picked.one((rows.first() else return)[schema.key])
  edit picked = @picked.get_or_insert(schema.name, first)
  if rows.size > 1 or picked != first { picked = :several }
}

// Whether more than one row has been picked, from all the marked tables together.
pub fn Draft.has_several_vouchers(self, tables: Tables) -> Bool {
  @picked.any(
    (name, picked) => tables.holds_vouchers(name)
      and (picked is :several
        or @picked.any((other, _) => other != name and tables.holds_vouchers(other)))
  )
}

// The row that has been picked from the marked tables, for a draft that doesn't have several.
pub fn Draft.voucher(self, tables: Tables) -> Voucher? {
  claim if result is some(voucher) {
    tables.holds_vouchers(voucher.table) and @picked.get(voucher.table) == :one(voucher.key)
  } else {
    every name, picked in @picked { picked is :several or not tables.holds_vouchers(name) }
  }

  for name, picked in @picked {
    if picked is :one(key) and tables.holds_vouchers(name) { return Voucher { table: name, key } }
  }

  none
}

pub fn Draft.write(edit self, take write: Write) {
  // It keeps this write, and all that it had for other rows.
  claim every name: Text {
    every key: SortKey {
      every committed: Row? {
        @row(name, key, committed)
          == row_after([old write], name, key, (old self).row(name, key, committed))
      }
    }
  }

  claim if (old self).deletes_only_picked()
      and (old write.row is not none
        or @may_have_picked(old write.table, (old write.key).sort_key())) {
    @deletes_only_picked()
  }

  edit changes = @by_table.get_or_insert_by(write.table, () => SortedMap.new())
  _ = changes.put(write.key.sort_key(), write)
}

pub fn Draft.writes(self) -> List<Write> {
  // Making these writes does just what the draft says, to every row.
  claim every name: Text {
    every key: SortKey {
      every committed: Row? {
        row_after(result, name, key, committed) == @row(name, key, committed)
      }
    }
  }

  var writes = List<Write>()
  for _, changes in @by_table {
    invariant every write in writes { @write_at(write.table, write.key.sort_key()) == write }
    invariant every name: Text {
      every key: SortKey {
        if not _rest.has(name) and @write_at(name, key) is some(write) { writes.has(write) }
      }
    }

    writes.append(changes.values())
  }

  writes
}

// Visits the table's rows within the range in the order of their keys, until `visit` returns false.
pub fn Draft.scan<E>(
  self,
  tables: Tables,
  name: Str,
  range: KeyRange,
  visit: fn(Row) -> Bool fails E,
) {
  var committed = range.narrow(tables.rows(name).iter())
  var waiting = committed.next()

  if @by_table.get(name) is some(changes) {
    for (key, change) in range.narrow(changes.iter()).pairs() {
      while waiting is some(entry) and entry.key <= key {
        if entry.key < key and not visit(entry.value) { return }
        waiting = committed.next()
      }

      if change.row is some(row) and not visit(row) { return }
    }
  }

  while waiting is some(entry) and visit(entry.value) { waiting = committed.next() }
}

pub fn Draft.get(self, tables: Tables, name: Str, key: Value) -> Row? {
  claim result == @row(name, key.sort_key(), tables.row(name, key.sort_key()))

  at = key.sort_key()
  if @by_table.get(name) is some(changes) and changes.get(at) is some(write) { return write.row }
  tables.rows(name).get(at)
}

pub fn Draft.has(self, tables: Tables, name: Str, key: Value) -> Bool {
  @get(tables, name, key) is not none
}
