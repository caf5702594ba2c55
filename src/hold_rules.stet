// What it means for a statement or a draft to respect the holds. Only claims use these.
import ./drafts { Draft }
import ./holds { Holds, Voucher }
import ./tables { Schema, Tables }
import ./values { Row, SortKey }

// None of these rows is held by another sale than this one, or by any if `sale` is none.
pub spec fn are_free(rows: [Row], schema: Schema, holds: Holds, sale: Str?) -> Bool {
  every row in rows {
    if row.get(schema.key) is some(key) { not holds.keeps_from(sale, schema.name, key) }
  }
}

// It writes to no voucher that another holds.
pub spec fn spares(draft: Draft, holds: Holds, sale: Str?) -> Bool {
  every name: Text {
    every key: SortKey {
      if draft.write_at(name, key) is some(write) { not holds.keeps_from(sale, name, write.key) }
    }
  }
}

pub proof fn spared_rows_stay(draft: Draft, holds: Holds, sale: Str?) {
  require spares(draft, holds, sale)
  claim every holder, voucher in holds.by_sale {
    sale == holder or draft.write_at(voucher.table, voucher.key.sort_key()) is none
  }
}

// Where it has picked a single row of a table, that isn't one that another holds.
pub spec fn picks_are_free(draft: Draft, holds: Holds, sale: Str?) -> Bool {
  every name, picked in draft.picks.by_table {
    if picked is :one(key) { not holds.keeps_from(sale, name, key) }
  }
}

// It has picked no other row of the marked tables.
pub spec fn picks_only(draft: Draft, voucher: Voucher, tables: Tables) -> Bool {
  every name, picked in draft.picks.by_table {
    if tables.holds_vouchers(name) { name == voucher.table and picked == :one(voucher.key) }
  }
}

pub spec fn respects_holds(draft: Draft, tables: Tables, holds: Holds, sale: Str) -> Bool {
  spares(draft, holds, sale)
    and picks_are_free(draft, holds, sale)
    and (holds.held_by(sale) is not some(held) or picks_only(draft, held, tables))
}
