// Transcripts of sessions, by subject. The tests with generated steps are in models/, and drive the
// same Process.
import ./script

// A run with an engine of its own, which hears of the others only through the journal's records.
pub type Process { pub readonly database: Engine, vendors: Sessions, loaded: Size = 0 }

pub fn Process.new() -> Process { Process { database: Engine.new(), vendors: Sessions.new() } }

// Carries out a line as one turn at the journal, and returns its reply.
pub fn Process.say(edit self, line: Str, edit records: List<List<u8>>) -> Text {
  for record in records[@loaded..] { @database.load(record) }
  reply = @vendors.perform(script.parse(line) else panic("it isn't blank"), edit @database)
  if @database.take_unsaved() is some(record) { records.push(record) }
  @loaded = records.size
  reply.text
}

// Its next line rebuilds the engine from the records, but its vendors stay connected.
pub fn Process.forget_engine(edit self) { (@database, @loaded) = (Engine.new(), 0) }

// Which of four runs takes a generated step.
pub type RunNumber = Int where 0 <= it < 4

// Plays a transcript on a database with three vouchers in stock. A line that starts with `> ` is
// the script's, and the rest are what it should print. `> restart` goes on in a new run.
fn expect_transcript(transcript: Str) {
  var records = List<List<u8>>(), run = Process.new(), played = List<Text>()
  for line in [
    "create table stock (serial int primary key, pin text not null)",
    "create table issued (sale text primary key, serial int not null)",
    "insert into stock values (1, '1111'), (2, '2222'), (3, '3333')",
  ] {
    _ = run.say(line, edit records)
  }

  for line in transcript.lines() {
    sent = line.strip_prefix("> ") else continue
    played.push(line)
    if sent == "restart" { run = Process.new() } else { played.push(run.say(sent, edit records)) }
  }

  expect played.join("\n") == transcript
}

// Commits and rollbacks

test "a sale's changes are its own until it commits" {
  expect_transcript("""
    > ann: begin a
    ann: a attempt 1 began
    > ann: delete from stock limit 1 returning pin
    ann: 1 row
      pin='1111'
    > ann: select count(*) from stock
    ann: 1 row
      count=2
    > select count(*) from stock
    1 row
      count=3
    > ann: commit
    ann: a attempt 1 committed
    > restart
    > select count(*) from stock
    1 row
      count=2
    > bob: begin a
    bob: error: a is ann's sale
    """)
}

test "of two vendors who pick the same voucher, the first to commit sells it" {
  expect_transcript("""
    > ann: begin a
    ann: a attempt 1 began
    > ann: delete from stock limit 1 returning serial
    ann: 1 row
      serial=1
    > bob: begin b
    bob: b attempt 1 began
    > bob: delete from stock limit 1 returning serial
    bob: 1 row
      serial=1
    > bob: commit
    bob: b attempt 1 committed
    > ann: commit
    ann: a attempt 1 did not commit: answer 1 differs
      statement: delete from stock limit 1 returning serial
      saw: 1 row
        serial=1
      now: 1 row
        serial=2
    > ann: begin a
    ann: a attempt 2 began
    """)
}

test "a commit doesn't undo another vendor's change to the same row" {
  expect_transcript("""
    > insert into issued values ('total', 0)
    1 row
    > ann: begin a
    ann: a attempt 1 began
    > ann: update issued set serial = serial + 1
    ann: 1 row
    > update issued set serial = serial + 10
    1 row
    > ann: commit
    ann: a attempt 1 committed
    > select serial from issued
    1 row
      serial=11
    """)
}

test "a failed statement or a rollback ends the attempt, and later lines do nothing" {
  expect_transcript("""
    > ann: begin a
    ann: a attempt 1 began
    > ann: delete from stock
    ann: 3 rows
    > ann: insert into issued values ('a', null)
    ann: a attempt 1 did not commit: serial can't be null
    > ann: commit
    ann: error: not in a sale
    > ann: begin a
    ann: a attempt 2 began
    > ann: delete from stock
    ann: 3 rows
    > ann: rollback
    ann: a attempt 2 rolled back
    > ann: delete from stock
    ann: error: not in a sale
    > select count(*) from stock
    1 row
      count=3
    """)
}

test "a sale sees the latest committed rows, and a rollback is reported after a restart" {
  expect_transcript("""
    > ann: begin a
    ann: a attempt 1 began
    > ann: delete from stock limit 1
    ann: 1 row
    > delete from stock where serial = 2
    1 row
    > ann: select serial from stock where pin is not null
    ann: 1 row
      serial=3
    > ann: rollback
    ann: a attempt 1 rolled back
    > ann: rollback
    ann: error: not in a sale
    > restart
    > ann: resume a
    ann: a attempt 1 did not commit: it was rolled back
    """)
}

test "after a refused begin, statements don't land in the vendor's previous sale" {
  expect_transcript("""
    > bob: begin b
    bob: b attempt 1 began
    > ann: begin a
    ann: a attempt 1 began
    > ann: begin b
    ann: error: b is bob's sale
    > ann: delete from stock
    ann: error: not in a sale
    """)
}

test "a sale that finds no voucher fails, and doesn't use an older one" {
  expect_transcript("""
    > ann: begin a
    ann: a attempt 1 began
    > ann: select serial from stock limit 1
    ann: 1 row
      serial=1
    > ann: select serial from stock where serial > :serial + 5
    ann: 0 rows
    > ann: insert into issued values ('a', :serial)
    ann: a attempt 1 did not commit: :serial needs an earlier answer with exactly one row
    > select :serial as s
    error: :serial needs an earlier answer with exactly one row
    """)
}

// Resuming

test "an interrupted sale goes on if its answers still hold" {
  expect_transcript("""
    > ann: begin a
    ann: a attempt 1 began
    > ann: delete from stock limit 1 returning serial
    ann: 1 row
      serial=1
    > ann: disconnect
    ann: disconnected
    > delete from stock where serial = 3
    1 row
    > restart
    > bob: resume a
    bob: error: a is ann's sale
    > ann: resume a
    ann: a attempt 1 is blocked; 1 answer matched, so attempt 2 goes on
      1. delete from stock limit 1 returning serial
         1 row
           serial=1
    > ann: select serial from stock
    ann: 1 row
      serial=2
    > ann: commit
    ann: a attempt 2 committed
    > select serial from stock
    1 row
      serial=2
    """)
}

test "a difference is reported again, even after the data has changed back" {
  expect_transcript("""
    > ann: begin a
    ann: a attempt 1 began
    > ann: select count(*) from stock
    ann: 1 row
      count=3
    > ann: insert into issued values ('a', 1)
    ann: 1 row
    > insert into issued values ('a', 2)
    1 row
    > ann: resume a
    ann: a attempt 1 did not commit: answer 2 differs
      statement: insert into issued values ('a', 1)
      saw: 1 row
      now: error: issued already has the key 'a'
    > ann: commit
    ann: error: not in a sale
    > delete from issued
    1 row
    > restart
    > ann: resume a
    ann: a attempt 1 did not commit: answer 2 differs
      statement: insert into issued values ('a', 1)
      saw: 1 row
      now: error: issued already has the key 'a'
    """)
}

test "a replay keeps generated numbers, and nobody else is given them" {
  expect_transcript("""
    > ann: begin a
    ann: a attempt 1 began
    > ann: insert into issued values ('a', next(receipts)) returning serial
    ann: 1 row
      serial=1
    > restart
    > select next(receipts) as n, next(others) as m
    1 row
      n=2 m=1
    > insert into stock values (next(receipts), 'taken')
    error: stock already has the key 3
    > restart
    > ann: resume a
    ann: a attempt 1 is blocked; 1 answer matched, so attempt 2 goes on
      1. insert into issued values ('a', next(receipts)) returning serial
         1 row
           serial=1
    > ann: select :serial as kept, next(receipts) as fresh
    ann: 1 row
      kept=1 fresh=4
    > ann: commit
    ann: a attempt 2 committed
    > select * from issued
    1 row
      sale='a' serial=1
    """)
}

test "resuming a committed sale shows what it sold, and can't add to it" {
  expect_transcript("""
    > ann: resume a
    ann: error: there is no sale a
    > ann: begin a
    ann: a attempt 1 began
    > ann: delete from stock limit 1 returning pin
    ann: 1 row
      pin='1111'
    > ann: commit
    ann: a attempt 1 committed
    > restart
    > ann: resume a
    ann: a attempt 1 had committed
      1. delete from stock limit 1 returning pin
         1 row
           pin='1111'
    > ann: delete from stock limit 1 returning pin
    ann: error: a attempt 1 has already committed
    """)
}

test "a commit that arrives before the vendor resumes is found, with or without its reply" {
  expect_transcript("""
    > ann: begin a
    ann: a attempt 1 began
    > ann: commit unanswered
    ann: a attempt 1 sent its commit and lost the connection
    > ann: resume a
    ann: a attempt 1 had committed
    > ann: commit
    ann: a attempt 1 committed
    > ann: begin b
    ann: b attempt 1 began
    > ann: delete from stock limit 1
    ann: 1 row
    > deliver b 1
    error: b attempt 1 hasn't sent a commit
    > ann: commit delayed
    ann: b attempt 1 sent its commit and lost the connection
    > restart
    > deliver b 1
    b attempt 1 committed
    > deliver b 1
    b attempt 1 committed
    > select count(*) from stock
    1 row
      count=2
    """)
}

test "a delayed commit can't revive a blocked attempt" {
  expect_transcript("""
    > ann: begin a
    ann: a attempt 1 began
    > ann: delete from stock limit 1
    ann: 1 row
    > ann: commit delayed
    ann: a attempt 1 sent its commit and lost the connection
    > ann: resume a
    ann: a attempt 1 is blocked; 1 answer matched, so attempt 2 goes on
      1. delete from stock limit 1
         1 row
    > deliver a 1
    error: a attempt 1 is blocked
    > ann: commit
    ann: a attempt 2 committed
    > restart
    > deliver a 1
    error: a attempt 1 is blocked
    > deliver a 3
    error: a attempt 3 hasn't sent a commit
    > select count(*) from stock
    1 row
      count=2
    """)
}

// Scripts that are run again

test "a script that's run again is answered from the record until it has caught up" {
  expect_transcript("""
    > ann: begin a
    ann: a attempt 1 began
    > ann: delete from stock limit 1
    ann: 1 row
    > restart
    > ann: begin a
    ann: a attempt 1 is blocked; 1 answer matched, so attempt 2 goes on
      1. delete from stock limit 1
         1 row
    > ann: resume a
    ann: a attempt 2 is blocked; 1 answer matched, so attempt 3 goes on
      1. delete from stock limit 1
         1 row
    > ann: delete from stock limit 1
    ann: 1 row
    > ann: commit
    ann: a attempt 3 committed
    > ann: begin a
    ann: a attempt 3 had committed
      1. delete from stock limit 1
         1 row
    > ann: delete from stock limit 1
    ann: 1 row
    > ann: commit
    ann: a attempt 3 committed
    > select count(*) from stock
    1 row
      count=2
    """)
}

test "a script that doesn't agree with the record is refused" {
  expect_transcript("""
    > ann: begin a
    ann: a attempt 1 began
    > ann: delete from stock limit 1
    ann: 1 row
    > ann: begin a
    ann: a attempt 1 is blocked; 1 answer matched, so attempt 2 goes on
      1. delete from stock limit 1
         1 row
    > ann: delete from stock limit 2
    ann: error: this sale's statement 1 is: delete from stock limit 1
    > ann: resume a
    ann: a attempt 2 is blocked; 1 answer matched, so attempt 3 goes on
      1. delete from stock limit 1
         1 row
    > ann: commit
    ann: error: this sale's statement 1 is: delete from stock limit 1
    > restart
    > ann: resume a
    ann: a attempt 3 is blocked; 1 answer matched, so attempt 4 goes on
      1. delete from stock limit 1
         1 row
    > ann: delete from stock limit 1
    ann: error: that already ran as statement 1; run the sale from `begin`
    """)
}

test "a run can't take up a record that another run has begun again" {
  var records = List<List<u8>>(), first = Process.new(), second = Process.new()
  for line in ["ann: begin a", "ann: select next(n) as n"] { _ = first.say(line, edit records) }
  for line in ["ann: resume a", "ann: rollback", "ann: begin a", "ann: select next(n) as n"] {
    _ = second.say(line, edit records)
  }

  expect first.say("ann: commit", edit records) == "ann: error: a attempt 1 is blocked"
  for _ in 0..2 {
    expect first.say("ann: resume a", edit records)
      == "ann: error: another run has begun this sale again; run it from `begin`"
  }

  expect second.say("ann: commit", edit records) == "ann: a attempt 3 committed"
}

// Lost statements

test "a sale can't go on or commit without a statement that was lost" {
  expect_transcript("""
    > ann: begin a
    ann: a attempt 1 began
    > ann: disconnect
    ann: disconnected
    > ann: delete from stock limit 1
    ann: error: not in a sale
    > ann: resume a
    ann: a attempt 1 is blocked; 0 answers matched, so attempt 2 goes on
    > ann: commit
    ann: error: this sale's statement 1 is: delete from stock limit 1
    > ann: resume a
    ann: a attempt 2 is blocked; 0 answers matched, so attempt 3 goes on
    > ann: insert into issued values ('a', 1)
    ann: error: this sale's statement 1 is: delete from stock limit 1
    > ann: resume a
    ann: a attempt 3 is blocked; 0 answers matched, so attempt 4 goes on
    > ann: delete from stock limit 1
    ann: 1 row
    > ann: insert into issued values ('a', 1)
    ann: 1 row
    > ann: commit
    ann: a attempt 4 committed
    """)
}

test "a sale can't commit with only the first of two statements that were lost" {
  expect_transcript("""
    > ann: begin a
    ann: a attempt 1 began
    > ann: disconnect
    ann: disconnected
    > ann: delete from stock limit 1
    ann: error: not in a sale
    > ann: insert into issued values ('a', 1)
    ann: error: not in a sale
    > ann: delete from stock limit 1
    ann: error: not in a sale
    > ann: resume a
    ann: a attempt 1 is blocked; 0 answers matched, so attempt 2 goes on
    > ann: delete from stock limit 1
    ann: 1 row
    > ann: commit
    ann: error: this sale's statement 2 is: insert into issued values ('a', 1)
    > ann: resume a
    ann: a attempt 2 is blocked; 1 answer matched, so attempt 3 goes on
      1. delete from stock limit 1
         1 row
    > ann: insert into issued values ('a', 1)
    ann: 1 row
    > ann: commit
    ann: a attempt 3 committed
    """)
}

test "a statement that's sent before a new run has resumed its sale is owed too" {
  expect_transcript("""
    > ann: begin a
    ann: a attempt 1 began
    > ann: delete from stock limit 1
    ann: 1 row
    > restart
    > ann: insert into issued values ('a', 1)
    ann: error: not in a sale
    > ann: resume a
    ann: a attempt 1 is blocked; 1 answer matched, so attempt 2 goes on
      1. delete from stock limit 1
         1 row
    > ann: commit
    ann: error: this sale's statement 2 is: insert into issued values ('a', 1)
    """)
}

test "a lost statement is owed to a sale that couldn't be resumed yet, and to no other" {
  var records = List<List<u8>>(), early = Process.new(), late = Process.new()
  lines: List<Text> = ["ann: resume a", "ann: select 1 as n"]
  for line in each(lines, lines.reversed()) { _ = early.say(line, edit records) }
  for line in ["ann: begin a", "ann: begin b"] { _ = late.say(line, edit records) }

  _ = early.say("ann: resume b", edit records)
  expect early.say("ann: commit", edit records) == "ann: b attempt 2 committed"
  _ = early.say("ann: resume a", edit records)
  expect early.say("ann: commit", edit records)
    == "ann: error: this sale's statement 1 is: select 1 as n"

  // After `begin`, the script states the whole sale afresh.
  _ = early.say("ann: begin a", edit records)
  expect early.say("ann: commit", edit records) == "ann: a attempt 3 committed"
}

// Marks, holds and open sales

test "a table that exists can be marked, as often as you like" {
  expect_transcript("""
    > VOUCHERS Stock
    stock holds vouchers
    > vouchers stock
    stock holds vouchers
    > restart
    > vouchers stock
    stock holds vouchers
    > vouchers nope
    error: there is no table nope
    > select count(*) from stock
    1 row
      count=3
    """)
}

test "nobody can take the key of a held voucher that its sale inserted" {
  expect_transcript("""
    > vouchers stock
    stock holds vouchers
    > bob: begin b
    bob: b attempt 1 began
    > bob: insert into stock values (0, 'bob')
    bob: 1 row
    > ann: begin a
    ann: a attempt 1 began
    > ann: insert into stock values (0, 'ann')
    ann: 1 row
    > ann: select pin from stock limit 1
    ann: 1 row
      pin='ann'
    > insert into stock values (0, 'owner')
    error: stock already has the key 0
    > bob: commit
    bob: b attempt 1 did not commit: answer 1 differs
      statement: insert into stock values (0, 'bob')
      saw: 1 row
      now: error: stock already has the key 0
    > ann: commit
    ann: a attempt 1 committed
    """)
}

test "a statement's own error comes before a hold's, and a row that it doesn't see gives none" {
  expect_transcript("""
    > vouchers stock
    stock holds vouchers
    > ann: begin a
    ann: a attempt 1 began
    > ann: select pin from stock where serial = 3
    ann: 1 row
      pin='3333'
    > update stock set pin = null where serial = 3
    error: pin can't be null
    > ann: select pin from stock where serial + 9223372036854775805 < 0 and serial < 2
    ann: 0 rows
    > bob: begin b
    bob: b attempt 1 began
    > bob: select pin from stock where serial + 9223372036854775805 < 0
    bob: 0 rows
    """)
}

test "`sales` lists the open sales in the order in which they last began" {
  expect_transcript("""
    > sales
    0 rows
    > ann: begin c
    ann: c attempt 1 began
    > ann: rollback
    ann: c attempt 1 rolled back
    > ann: begin b
    ann: b attempt 1 began
    > bob: begin a
    bob: a attempt 1 began
    > bob: commit delayed
    bob: a attempt 1 sent its commit and lost the connection
    > ann: begin c
    ann: c attempt 2 began
    > ann: begin b
    ann: b attempt 1 is blocked; 0 answers matched, so attempt 2 goes on
    > restart
    > sales
    3 rows
      sale='b' vendor='ann' attempt=2 table=null key=null
      sale='a' vendor='bob' attempt=1 table=null key=null
      sale='c' vendor='ann' attempt=2 table=null key=null
    > sales bob
    1 row
      sale='a' vendor='bob' attempt=1 table=null key=null
    > sales Bob
    0 rows
    > deliver a 1
    a attempt 1 committed
    > sales bob
    0 rows
    """)
}

test "an abandoned attempt is blocked, even while its script is answered from the record" {
  expect_transcript("""
    > ann: begin a
    ann: a attempt 1 began
    > ann: delete from stock limit 1
    ann: 1 row
    > ann: begin a
    ann: a attempt 1 is blocked; 1 answer matched, so attempt 2 goes on
      1. delete from stock limit 1
         1 row
    > abandon a 0
    error: a attempt 0 hasn't begun
    > abandon a 2
    a attempt 2 abandoned
    > ann: delete from stock limit 1
    ann: error: a attempt 2 is blocked
    > restart
    > sales
    0 rows
    > ann: resume a
    ann: a attempt 2 did not commit: it was abandoned
    """)
}
