// Which sale holds which voucher.
import ./values { Value }

// Names a row of a marked table.
pub data Voucher { table: Text, key: Value }

// A sale holds one voucher at most, and a voucher has one holder at most.
pub type Holds { pub readonly by_sale: Map<Text, Voucher>, by_table: Map<Text, Map<Value, Text>> }
  claim every sale, voucher in @by_sale { @holder(voucher.table, voucher.key) == sale }
  claim every table, holders in @by_table {
    every key, sale in holders { @held_by(sale) == Voucher { table, key } }
  }

pub fn Holds.new() -> Holds { Holds { by_sale: Map(), by_table: Map() } }

pub fn Holds.held_by(self, sale: Str) -> read Voucher? { @by_sale.get(sale) }

pub fn Holds.holder(self, table: Str, key: Value) -> read Text? {
  (try @by_table.get(table)).get(key)
}

// Whether the row is held, and not by this sale. `sale` is none for a statement outside any sale.
pub fn Holds.keeps_from(self, sale: Str?, table: Str, key: Value) -> Bool {
  claim every holder, voucher in @by_sale {
    if voucher.table == table and voucher.key == key { result == (sale != holder) }
  }

  @holder(table, key) is some(holder) and sale != holder
}

pub fn Holds.add(edit self, sale: Str, voucher: Voucher) {
  require @held_by(sale) is none and @holder(voucher.table, voucher.key) is none

  @by_sale[sale] = voucher
  edit holders = @by_table.get_or_insert_by(voucher.table, () => Map())
  holders[voucher.key] = sale
}

pub fn Holds.release(edit self, sale: Str) {
  voucher = @by_sale.swap_remove(sale) else return
  _ = @by_table[voucher.table].swap_remove(voucher.key)
}
