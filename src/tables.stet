// The committed rows of each table, and whether it's marked as holding vouchers.
import sorted { SortedMap }
import ./values { Kind, Row, SortKey, Value }

part sold_keys

pub data Column { name: Text, kind: Kind, is_required: Bool = false }

// `key` is the position of the primary key among the columns.
pub data Schema { name: Text, columns: List<Column>, key: Size } where key < columns.size

// A row's new contents, or none if it's deleted.
pub data Write { table: Text, key: Value, row: Row? }

pub spec fn Write.is_at(self, name: Text, key: SortKey) -> Bool {
  @table == name and @key.sort_key() == key
}

// A key in `sold` may have a row too, if an older version let it be inserted again.
type Table {
  schema: Schema,
  rows: SortedMap<SortKey, Row>,
  holds_vouchers: Bool = false,
  sold: Set<SortKey> = Set(),
}
  claim @rows.is_valid()

pub type Tables { by_name: Map<Text, Table> }
  claim every name, table in @by_name { table.schema.name == name }

pub fn Tables.new() -> Tables { Tables { by_name: Map() } }

// For a table that's known to have been created.
fn Tables.table(self, name: Str) -> edit Table {
  @by_name.get(name) else panic("tables are never dropped")
}

pub fn Tables.schema(self, name: Str) -> read Schema? { (try @by_name.get(name)).schema }

pub fn Tables.rows(self, name: Str) -> read SortedMap<SortKey, Row> { @table(name).rows }

pub fn Tables.holds_vouchers(self, name: Str) -> Bool {
  @by_name.get(name) is some(table) and table.holds_vouchers
}

// The committed row that has this key, if there is one.
pub spec fn Tables.row(self, name: Text, key: SortKey) -> Row? {
  (try @by_name.get(name)).rows.get(key)
}

spec fn have_same_rows(before: Tables, after: Tables) -> Bool {
  every name: Text {
    every key: SortKey { after.row(name, key) == before.row(name, key) }
  }
}

spec fn have_same_marks(before: Tables, after: Tables) -> Bool {
  every name: Text { after.holds_vouchers(name) == before.holds_vouchers(name) }
}

// What becomes of a row once the writes have been made, in order.
pub spec fn row_after(writes: [Write], name: Text, key: SortKey, row: Row?) -> Row? {
  claim if any write in writes { write.is_at(name, key) } {
    any write in writes { write.is_at(name, key) and write.row == result }
  } else {
    result == row
  }

  last = writes.last() else return row
  if last.is_at(name, key) { return last.row }
  row_after(writes[..writes.size - 1], name, key, row)
}

pub fn Tables.create(edit self, take schema: Schema) {
  require @schema(schema.name) is none
  claim have_same_rows(old self, self)

  name = copy schema.name
  @by_name[name] = Table { schema, rows: SortedMap.new() }
}

pub fn Tables.mark(edit self, name: Str) {
  claim have_same_rows(old self, self)

  @table(name).holds_vouchers = true
}

// Every write has been made, and no other row has changed.
pub spec fn are_made(writes: [Write], before: Tables, after: Tables) -> Bool {
  every name: Text {
    every key: SortKey {
      after.row(name, key) == row_after(writes, name, key, before.row(name, key))
    }
  }
}

pub fn Tables.apply(edit self, writes: [Write]) {
  claim are_made(writes, old self, self) and have_same_sold_keys(old self, self)
  claim have_same_marks(old self, self)

  for done, write in writes {
    invariant are_made(writes[..done], old self, self) and have_same_sold_keys(old self, self)
    invariant have_same_marks(old self, self)

    edit table = @table(write.table)
    _ = if write.row is some(row) {
      table.rows.put(write.key.sort_key(), row)
    } else {
      table.rows.remove(write.key.sort_key())
    }
  }
}
