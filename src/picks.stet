// The rows that an attempt has picked, for the rule that a sale takes one voucher at most.
import ./holds { Voucher }
import ./tables { Schema, Tables }
import ./values { Row, SortKey, Value }

// Which of a table's rows have been picked.
pub type Picked = one(key: Value) | several

// It covers unmarked tables too, since one may be marked while the sale is open.
pub type Picks { pub readonly by_table: Map<Text, Picked> }

pub fn Picks.new() -> Picks { Picks { by_table: Map() } }

pub spec fn Picks.may_have(self, name: Text, key: SortKey) -> Bool {
  @by_table.get(name) is some(picked) and (picked is not :one(only) or only.sort_key() == key)
}

pub spec fn Picks.keeps(self, earlier: Picks) -> Bool {
  every name: Text {
    every key: SortKey {
      if earlier.may_have(name, key) { @may_have(name, key) }
    }
  }
}

// Each of these rows counts as picked.
pub spec fn Picks.covers(self, schema: Schema, rows: [Row]) -> Bool {
  every row in rows {
    if row.get(schema.key) is some(key) { @may_have(schema.name, key.sort_key()) }
  }
}

// The rows all have different keys.
pub fn Picks.add(edit self, schema: Schema, rows: [Row]) {
  claim @covers(schema, rows) and @keeps(old self)

  first = Picked.one((rows.first() else return)[schema.key])
  edit picked = @by_table.get_or_insert(schema.name, first)
  if rows.size > 1 or picked != first { picked = :several }
}

// Whether more than one row has been picked, from all the marked tables together.
pub fn Picks.has_several_vouchers(self, tables: Tables) -> Bool {
  @by_table.any(
    (name, picked) => tables.holds_vouchers(name)
      and (picked is :several
        or @by_table.any((other, _) => other != name and tables.holds_vouchers(other)))
  )
}

// The row that has been picked from the marked tables, if there aren't several.
pub fn Picks.voucher(self, tables: Tables) -> Voucher? {
  claim if result is some(voucher) {
    tables.holds_vouchers(voucher.table) and @by_table.get(voucher.table) == :one(voucher.key)
  } else {
    every name, picked in @by_table { picked is :several or not tables.holds_vouchers(name) }
  }

  for name, picked in @by_table {
    if picked is :one(key) and tables.holds_vouchers(name) { return Voucher { table: name, key } }
  }

  none
}
