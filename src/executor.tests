import ./parser

type Bench { tables: Tables, draft: Draft }

fn bench() -> Bench {
  var tables = Tables.new()
  for text in [
    "create table t (k int primary key, v int)",
    "create table u (note text, name text primary key, n int not null)",
    "create table w (k int primary key, a int, b int)",
  ] {
    :create(schema) = parser.parse(text) else panic("it creates a table")
    tables.create(schema)
  }

  Bench { tables, draft: Draft.new() }
}

fn Bench.ask(edit self, text: Str) -> Answer {
  :statement(statement) = parser.parse(text) else panic("it's a statement")
  run(statement, [], @tables, Holds.new(), none, edit @draft)
}

fn problem_with(text: Str) -> Text {
  var db = bench()
  _ = db.ask(text) catch Problem(problem) { return problem.message }
  "none"
}

test "each statement answers with what it found or changed" {
  var db = bench()
  expect db.ask("insert into u (n, name) values (1, 'b'), (2, 'a')") == Answer { count: 2 }
  expect db.ask("update u set note = name, n = n + n where n > 1 returning *, n - 1 as m")
    == Answer {
      count: 1,
      columns: ["note", "name", "n", "m"],
      rows: [[:text("a"), :text("a"), :int(4), :int(3)]],
    }

  expect db.ask("select name from u order by note").rows == [[:text("b")], [:text("a")]]
  expect db.ask("delete from u limit 1 returning name").rows == [[:text("a")]]
  expect db.ask("select count(*) from u").rows == [[:int(1)]]
  expect db.ask("select 1 + 2 as n") == Answer { count: 1, columns: ["n"], rows: [[:int(3)]] }
}

test "an update works from the row as it was" {
  var db = bench()
  _ = db.ask("insert into w values (1, 5, 6)")
  expect db.ask("update w set a = b, b = a returning a, b").rows == [[:int(6), :int(5)]]
}

test "mistakes fail, even in an empty table" {
  expect problem_with("select * from x") == "there is no table x"
  expect problem_with("select x from t") == "there is no column x"
  expect problem_with("select * from t order by x") == "there is no column x"
  expect problem_with("insert into t values (1)") == "expected 2 values in each row"
  expect problem_with("insert into t values (1, k)") == "there is no column k"
  expect problem_with("insert into t values (1, 'a')") == "v only holds int"
  expect problem_with("insert into t (v) values (1)") == "k can't be null"
  expect problem_with("insert into u values ('a', 'b', null)") == "n can't be null"
  expect problem_with("insert into t values (1, 1), (1, 2)") == "t already has the key 1"
  expect problem_with("update t set k = 2") == "a primary key can't be updated"
  expect problem_with("update u set note = n") == "note only holds text"
}

type Small = Int where 0 <= it < 5
type Order = by_key | by_key_down | by_value | by_value_down
data Choice { from: Small, to: Small, below: Small, order: Order, limit: Small }
type Step = insert(Small, Small) | select(Choice) | raise(Choice) | delete(Choice) | commit

fn Choice.clauses(self) -> Text {
  order = match @order {
    :by_key => "k"
    :by_key_down => "k desc"
    :by_value => "v"
    :by_value_down => "v desc"
  }

  "where k >= {@from} and k < {@to} + 1 and v <= {@below} order by {order} limit {@limit}"
}

fn Choice.keys_in(self, model: Map<Int, Int>) -> List<Int> {
  keys = model.keys().filter(key => @from <= key <= @to and model[key] <= @below)
  ranked = keys.sorted_by(key => match @order {
    :by_key => (key, key)
    :by_key_down => (-key, key)
    :by_value => (model[key], key)
    :by_value_down => (-model[key], key)
  })

  copy ranked.first_items(@limit)
}

fn rows_at(keys: [Int], model: Map<Int, Int>) -> List<Row> {
  keys.map(key => [Value.int(key), Value.int(model[key])])
}

test "statements agree with a plain map" (steps: List<Step>) {
  var db = bench(), model = Map.of_pairs([(1, 2), (2, 0), (3, 2)])
  _ = db.ask("insert into t values (1, 2), (2, 0), (3, 2)")
  for step in steps {
    match step {
      :insert(key, value) => if model.has(key) {
        expect db.ask("insert into t values ({key}, {value})") fails Problem { .. }
      } else {
        expect db.ask("insert into t values ({key}, {value})").count == 1
        model[key] = value
      }
      :select(choice) => {
        expect db.ask("select * from t {choice.clauses()}").rows
          == rows_at(choice.keys_in(model), model)
      }
      :raise(choice) => {
        keys = choice.keys_in(model)
        for key in keys { model[key] += 1 }
        expect db.ask("update t set v = v + 1 {choice.clauses()} returning *").rows
          == rows_at(keys, model)
      }
      :delete(choice) => {
        keys = choice.keys_in(model)
        expect db.ask("delete from t {choice.clauses()} returning *").rows == rows_at(keys, model)
        model.retain((key, _) => not keys.has(key))
      }
      :commit => db.tables.apply(replace(edit db.draft, Draft.new()).writes())
    }

    expect db.ask("select * from t").rows == rows_at(model.keys().sorted(), model)
  }
}

test "a sold key is refused before a null is, and its row can be updated if it's already back" {
  var db = bench()
  db.tables.mark("u")
  db.tables.note_sold([Write { table: "u", key: :text("a"), row: none }])
  expect db.ask("insert into u (name) values ('a')") fails Problem {
    message: "u has already sold the key 'a'",
  }

  db.tables.apply([Write { table: "u", key: :text("a"), row: [:null, :text("a"), :int(1)] }])
  expect db.ask("update u set n = n + 1 returning n").rows == [[:int(2)]]
}
