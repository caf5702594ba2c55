fn complaint(text: Str) -> Text {
  _ = parse(text) catch e { return e.message }
  "accepted"
}

fn column(name: Str) -> Expression { Expression { first: :column(name) } }
fn constant(value: Value) -> Expression { Expression { first: :constant(value) } }

test "a table has columns and a key" {
  columns: List<Column> = [
    Column { name: "pin", kind: :text, is_required: true },
    Column { name: "serial", kind: :int, is_required: true },
    Column { name: "note", kind: :text },
  ]
  expect parse("CREATE TABLE Stock (pin text not null, serial INT primary key, note text);")
    == :create(Schema { name: "stock", columns, key: 1 })
}

test "an update has all of a select's clauses" {
  selection = Selection {
    table: "t",
    conditions: [:compare(column("a"), :at_most, constant(:int(-2))), :is_not_null(column("b"))],
    order: [
      Ordering { column: "a", is_descending: true },
      Ordering { column: "count", is_descending: false },
    ],
    limit: 3,
  }

  less_one = Expression { first: :column("a"), rest: [(:minus, :constant(:int(1)))] }
  text = "update t set a = a-1 where a<=-2 and b is not null order by a desc, count asc limit 3 "
    + "returning *, b as c -- a comment"
  expect parse(text) == :statement(Statement {
    action: :update(selection, [Assignment { column: "a", value: less_one }]),
    outputs: [:every_column, :named("c", column("b"))],
  })
}

test "every value reads back from its literal" (value: Value) {
  expect parse("select {value.literal()} as v")
    == :statement(Statement { action: :compute, outputs: [:named("v", constant(value))] })
}

test "inputs are listed in the order that they're written" {
  expect parse("insert into t values (next(n), :a, uuid()) returning now() as at, now")
      is :statement(statement)
    and statement.inputs == [:next("n"), :earlier_answer("a"), :uuid, :now]
}

test "rows can't share a value that should be unique" {
  text = each(
    "update t set a = uuid()",
    "select next(n) as n from t",
    "delete from t where a = next(n)",
    "insert into t values (1), (2) returning uuid() as u",
  )
  expect complaint(text) == "next() and uuid() only go in `values`, or in a select with no table"
}

test "mistakes are refused" {
  expect complaint("") == "expected a statement"
  expect complaint("select from t") == "expected a name"
  expect complaint("select 1") == "expected `as` and a name for this value"
  expect complaint("select 'a as b") == "expected a closing quote"
  expect complaint("select 9223372036854775808 as n") == "expected a 64-bit integer"
  expect complaint("select a from t limit -1") == "the limit is out of range"
  expect complaint("delete from t where a") == "expected a comparison"
  expect complaint("delete from t were a = 1") != "accepted"
  expect complaint("update t set a = 1, a = 2") == "a column is named twice"
  expect complaint("insert into t (a, a) values (1, 2)") == "a column is named twice"
  expect complaint("create table t (a int primary key, a int)") == "a column is named twice"
  expect complaint("create table t (a real)") == "a column is `int` or `text`"
  expect complaint("create table t (a int)") == "a table needs exactly one primary key"
  expect complaint("create table t (a int primary key, b int primary key)")
    == "a table needs exactly one primary key"
}

test "damaged statements don't crash the parser" (position: u8, replacement: Text) {
  text = each(
    "insert into t (a, b) values (1, 'x''y'), (-2, null) returning a + 1 as c",
    "select count(*) from t where a >= 1 and b is null",
    "create table t (a int primary key, b text not null)",
  )
  at = Int(position) % text.size
  _ = complaint("{text[..at]}{replacement}{text[at + 1..]}")
}
