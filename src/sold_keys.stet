// The keys that sales have sold from each marked table, and the terms that claims about them use.
part of tables

pub fn Tables.has_sold(self, name: Str, key: SortKey) -> Bool {
  @by_name.get(name) is some(table) and table.sold.has(key)
}

// `writes` are those of a sale's commit.
pub fn Tables.note_sold(edit self, writes: [Write]) {
  claim are_sold(writes, old self, self) and have_same_rows(old self, self)
  claim have_same_marks(old self, self)

  for done, write in writes {
    invariant are_sold(writes[..done], old self, self) and have_same_rows(old self, self)
    invariant have_same_marks(old self, self)

    if write.row is none and @holds_vouchers(write.table) {
      @table(write.table).sold.add(write.key.sort_key())
    }
  }
}

// The keys that the writes delete from marked tables have been added to those sold, and no others.
pub spec fn are_sold(writes: [Write], before: Tables, after: Tables) -> Bool {
  every name: Text {
    every key: SortKey {
      after.has_sold(name, key)
        == (before.has_sold(name, key)
          or before.holds_vouchers(name)
            and any write in writes { write.is_at(name, key) and write.row is none })
    }
  }
}

pub spec fn have_same_sold_keys(before: Tables, after: Tables) -> Bool {
  every name: Text {
    every key: SortKey { after.has_sold(name, key) == before.has_sold(name, key) }
  }
}

// A sold key that had no row still has none.
pub spec fn keep_sold_keys_out(before: Tables, after: Tables) -> Bool {
  every name: Text {
    every key: SortKey {
      if before.has_sold(name, key) and before.row(name, key) is none {
        after.row(name, key) is none
      }
    }
  }
}

spec fn loses_voucher(before: Tables, after: Tables, name: Text, key: SortKey) -> Bool {
  before.holds_vouchers(name) and before.row(name, key) is not none and after.row(name, key) is none
}

pub spec fn sell_each_lost_voucher(before: Tables, after: Tables) -> Bool {
  every name: Text {
    every key: SortKey {
      if loses_voucher(before, after, name, key) { after.has_sold(name, key) }
    }
  }
}

pub spec fn lose_at_most_one_voucher(before: Tables, after: Tables) -> Bool {
  every name: Text {
    every key: SortKey {
      every other_name: Text {
        every other_key: SortKey {
          if loses_voucher(before, after, name, key)
              and loses_voucher(before, after, other_name, other_key) {
            name == other_name and key == other_key
          }
        }
      }
    }
  }
}
