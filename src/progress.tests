fn step(text: Str) -> Step { Step { text, answer: Answer { count: 1 } } }

fn may_follow(recorded: Str, sent: Str) -> Bool {
  Progress.at_end([step(recorded)]).check_new(parser.parse_recorded(sent)) catch _ { return false }
  true
}

test may_follow {
  "update t set a = a + 1", "UPDATE T SET A=A+1"                             => false
  "delete from t order by a limit 1", "delete from t order by a asc limit 1" => false
  "insert into t values (next(n))", "insert into t values (NEXT(N)) returning :a as a" => false
  "insert into t values (next(n))", "insert into t values (next(m))"         => true
  "insert into t values ('a')", "insert into t values ('A')"                 => true
  "delete from t where a = :a", "delete from t where a = :b"                 => true
  "select a from t", "SELECT A AS a FROM T"                                  => false
  "select a from t", "select b from t"                                       => true
  "select a from t", "delete from t returning a"                             => true
  "select count(*) from t", "select count(*) from t"                         => false
}

test "a repeat is told the first statement that it repeats" {
  texts: List<Text> = ["select 1 as a", "select 2 as a", "SELECT 2 AS A"]
  place = Progress.at_end(texts.map(text => step(text)))
  expect place.check_new(parser.parse_recorded(texts[2])) fails Mismatch.already_ran(1)
}
