import ./parser

const columns: List<Column> = [
  Column { name: "k", kind: :int },
  Column { name: "t", kind: :text },
  Column { name: "n", kind: :int },
]

fn tests_in(clause: Str) -> List<Test> {
  sql = parser.parse("delete from x where {clause}")
  :statement(statements.Statement { action: :delete(selection), .. }) = sql else panic("a delete")
  selection.conditions.map(condition => Scope { columns, inputs: [] }.test(condition))
}

fn holds(clause: Str, key: Int = 5) -> Bool {
  tests_in(clause).all(test => test.holds([:int(key), :text("b"), :null]))
}

expect holds("k = 5 and k <> 4 and k < 6 and k <= 5 and k > 4 and k >= 5")
expect not holds(each("k = 4", "k <> 5", "k < 5", "k <= 4", "k > 5", "k >= 6"))
expect holds("t > 'a' and t < 'ba' and 10 - k - 1 = k + -1")
expect holds("n is null and k is not null and k + n is null")
expect not holds(each("n = null", "n <> 1", "n < 1", "k > null", "k is null", "n is not null"))

expect holds("x = 1") fails Problem { message: "there is no column x" }
expect holds("t = 1") fails Problem { message: "text can't be compared with a number" }
expect holds("k + t = 1") fails Problem { message: "text can't be added or subtracted" }

expect holds(each("k + 9223372036854775807 > 0", "0 - -9223372036854775808 > 0")) fails Problem {
  message: "a sum doesn't fit in 64 bits",
}

test "a key range leaves out no row that passes" {
  (first, second) = (each(Comparison.all), each(Comparison.all))
  clause = "{each("k", "k - 2")} {first.symbol} 2 and k {second.symbol} {each("3", "1 + 2")}"
  range = key_range(tests_in(clause), 0)
  for key in 0..7 {
    at = Value.int(key).sort_key()
    if holds(clause, key) { expect (range.low else at) <= at <= (range.high else at) }
  }
}

test "a lookup by key reads only that key" {
  key = Value.int(7).sort_key()
  expect key_range(tests_in("t = 'a' and k = 7"), 0) == KeyRange { low: key, high: key }
}
