import ./values { Answer }

fn commit(edit tables: Tables, text: Str) {
  var draft = Draft.new()
  expect rerun(Step { text, answer: Answer { count: 0 } }, tables, Holds.new(), "s", edit draft)
    is :answered(_)
  tables.apply(draft.writes())
}

fn stocked() -> Tables {
  var tables = Tables.new()
  :create(schema) = parser.parse("create table t (k int primary key, v int)") else panic("a table")
  tables.create(schema)
  commit(edit tables, "insert into t values (1, 10), (2, 20)")
  tables
}

fn keys(first: Int, second: Int) -> Answer {
  Answer { count: 2, columns: ["k"], rows: [[:int(first)], [:int(second)]] }
}

fn recorded() -> List<Step> {
  [
    Step { text: "update t set v = v + 1 where k = 2", answer: Answer { count: 1 } },
    Step { text: "select k from t order by v", answer: keys(1, 2) },
    Step { text: "insert into t values (3, 0)", answer: Answer { count: 1 } },
  ]
}

test "a replay that matches builds on the current data" {
  var tables = stocked()
  commit(edit tables, "update t set v = 50 where k = 2")
  :matched(draft) = replay(recorded(), tables, Holds.new(), "s") else panic("no answer shows v")
  expect draft.writes().map(write => write.row)
    == [some([:int(2), :int(51)]), some([:int(3), :int(0)])]
}

test "the same rows in another order are a difference" {
  var tables = stocked()
  commit(edit tables, "update t set v = 50 where k = 1")
  expect replay(recorded(), tables, Holds.new(), "s") is :differed(difference)
    and difference == Difference { index: 1, now: :answered(keys(2, 1)) }
}

test "only the first difference is reported" {
  var tables = stocked()
  commit(edit tables, "delete from t")
  expect replay(recorded(), tables, Holds.new(), "s") is :differed(difference)
    and difference == Difference { index: 0, now: :answered(Answer { count: 0 }) }
}

test "a statement that now fails is a difference" {
  var tables = stocked()
  commit(edit tables, "insert into t values (3, 0)")
  expect replay(recorded()[2..], tables, Holds.new(), "s") is :differed(difference)
    and difference == Difference { index: 0, now: :failed("t already has the key 3") }
}
