// Transcripts of sessions, by subject. The tests with generated steps are in models/, and drive the
// same Process.
import ./models/shelves { Ask, Shelf, shelved, with_shelves }
import ./script

// A run with an engine of its own, which hears of the others only through the journal's records.
pub type Process { pub readonly database: Engine, vendors: Sessions, loaded: Size = 0 }

pub fn Process.new() -> Process { Process { database: Engine.new(), vendors: Sessions.new() } }

// Carries out a line as one turn at the journal, and returns its reply.
pub fn Process.say(edit self, line: Str, edit records: List<List<u8>>) -> Text {
  for record in records[@loaded..] { @database.load(record) }
  reply = @vendors.perform(script.parse(line) else panic("it isn't blank"), edit @database)
  if @database.take_unsaved() is some(record) { records.push(record) }
  @loaded = records.size
  reply.text
}

// Its next line rebuilds the engine from the records, but its vendors stay connected.
pub fn Process.forget_engine(edit self) { (@database, @loaded) = (Engine.new(), 0) }

// Which of four runs takes a generated step.
pub type RunNumber = Int where 0 <= it < 4

// Plays a transcript on a database with three vouchers in stock. A line that starts with `> ` is
// the script's, and the rest are what it should print. `> restart` goes on in a new run.
fn expect_transcript(transcript: Str) {
  var records = List<List<u8>>(), run = Process.new(), played = List<Text>()
  for line in [
    "create table stock (serial int primary key, pin text not null)",
    "create table issued (sale text primary key, serial int not null)",
    "insert into stock values (1, '1111'), (2, '2222'), (3, '3333')",
  ] {
    _ = run.say(line, edit records)
  }

  for line in transcript.lines() {
    sent = line.strip_prefix("> ") else continue
    played.push(line)
    if sent == "restart" { run = Process.new() } else { played.push(run.say(sent, edit records)) }
  }

  expect played.join("\n") == transcript
}

test "a sale's changes are its own until it commits" {
  expect_transcript("""
    > ann: begin a
    ann: a attempt 1 began
    > ann: delete from stock limit 1 returning pin
    ann: 1 row
      pin='1111'
    > ann: select count(*) from stock
    ann: 1 row
      count=2
    > select count(*) from stock
    1 row
      count=3
    > ann: commit
    ann: a attempt 1 committed
    > restart
    > select count(*) from stock
    1 row
      count=2
    > bob: begin a
    bob: error: a is ann's sale
    """)
}

test "of two vendors who pick the same voucher, the first to commit sells it" {
  expect_transcript("""
    > ann: begin a
    ann: a attempt 1 began
    > ann: delete from stock limit 1 returning serial
    ann: 1 row
      serial=1
    > bob: begin b
    bob: b attempt 1 began
    > bob: delete from stock limit 1 returning serial
    bob: 1 row
      serial=1
    > bob: commit
    bob: b attempt 1 committed
    > ann: commit
    ann: a attempt 1 did not commit: answer 1 differs
      statement: delete from stock limit 1 returning serial
      saw: 1 row
        serial=1
      now: 1 row
        serial=2
    > ann: begin a
    ann: a attempt 2 began
    """)
}

test "a commit doesn't undo another vendor's change to the same row" {
  expect_transcript("""
    > insert into issued values ('total', 0)
    1 row
    > ann: begin a
    ann: a attempt 1 began
    > ann: update issued set serial = serial + 1
    ann: 1 row
    > update issued set serial = serial + 10
    1 row
    > ann: commit
    ann: a attempt 1 committed
    > select serial from issued
    1 row
      serial=11
    """)
}

test "a failed statement or a rollback ends the attempt, and later lines do nothing" {
  expect_transcript("""
    > ann: begin a
    ann: a attempt 1 began
    > ann: delete from stock
    ann: 3 rows
    > ann: insert into issued values ('a', null)
    ann: a attempt 1 did not commit: serial can't be null
    > ann: commit
    ann: error: not in a sale
    > ann: begin a
    ann: a attempt 2 began
    > ann: delete from stock
    ann: 3 rows
    > ann: rollback
    ann: a attempt 2 rolled back
    > ann: delete from stock
    ann: error: not in a sale
    > select count(*) from stock
    1 row
      count=3
    """)
}

test "after a refused begin, statements don't land in the vendor's previous sale" {
  expect_transcript("""
    > bob: begin b
    bob: b attempt 1 began
    > ann: begin a
    ann: a attempt 1 began
    > ann: begin b
    ann: error: b is bob's sale
    > ann: delete from stock
    ann: error: not in a sale
    """)
}

test "an interrupted sale goes on if its answers still hold" {
  expect_transcript("""
    > ann: begin a
    ann: a attempt 1 began
    > ann: delete from stock limit 1 returning serial
    ann: 1 row
      serial=1
    > ann: disconnect
    ann: disconnected
    > delete from stock where serial = 3
    1 row
    > restart
    > bob: resume a
    bob: error: a is ann's sale
    > ann: resume a
    ann: a attempt 1 is blocked; 1 answer matched, so attempt 2 goes on
      1. delete from stock limit 1 returning serial
         1 row
           serial=1
    > ann: select serial from stock
    ann: 1 row
      serial=2
    > ann: commit
    ann: a attempt 2 committed
    > select serial from stock
    1 row
      serial=2
    """)
}

test "a difference is reported again, even after the data has changed back" {
  expect_transcript("""
    > ann: begin a
    ann: a attempt 1 began
    > ann: select count(*) from stock
    ann: 1 row
      count=3
    > ann: insert into issued values ('a', 1)
    ann: 1 row
    > insert into issued values ('a', 2)
    1 row
    > ann: resume a
    ann: a attempt 1 did not commit: answer 2 differs
      statement: insert into issued values ('a', 1)
      saw: 1 row
      now: error: issued already has the key 'a'
    > ann: commit
    ann: error: not in a sale
    > delete from issued
    1 row
    > restart
    > ann: resume a
    ann: a attempt 1 did not commit: answer 2 differs
      statement: insert into issued values ('a', 1)
      saw: 1 row
      now: error: issued already has the key 'a'
    """)
}

test "resuming a committed sale shows what it sold, and can't add to it" {
  expect_transcript("""
    > ann: resume a
    ann: error: there is no sale a
    > ann: begin a
    ann: a attempt 1 began
    > ann: delete from stock limit 1 returning pin
    ann: 1 row
      pin='1111'
    > ann: commit
    ann: a attempt 1 committed
    > restart
    > ann: resume a
    ann: a attempt 1 had committed
      1. delete from stock limit 1 returning pin
         1 row
           pin='1111'
    > ann: delete from stock limit 1 returning pin
    ann: error: a attempt 1 has already committed
    """)
}

test "a commit that arrives before the vendor resumes is found, with or without its reply" {
  expect_transcript("""
    > ann: begin a
    ann: a attempt 1 began
    > ann: commit unanswered
    ann: a attempt 1 sent its commit and lost the connection
    > ann: resume a
    ann: a attempt 1 had committed
    > ann: commit
    ann: a attempt 1 committed
    > ann: begin b
    ann: b attempt 1 began
    > ann: delete from stock limit 1
    ann: 1 row
    > deliver b 1
    error: b attempt 1 hasn't sent a commit
    > ann: commit delayed
    ann: b attempt 1 sent its commit and lost the connection
    > restart
    > deliver b 1
    b attempt 1 committed
    > deliver b 1
    b attempt 1 committed
    > select count(*) from stock
    1 row
      count=2
    """)
}

test "a delayed commit can't revive a blocked attempt" {
  expect_transcript("""
    > ann: begin a
    ann: a attempt 1 began
    > ann: delete from stock limit 1
    ann: 1 row
    > ann: commit delayed
    ann: a attempt 1 sent its commit and lost the connection
    > ann: resume a
    ann: a attempt 1 is blocked; 1 answer matched, so attempt 2 goes on
      1. delete from stock limit 1
         1 row
    > deliver a 1
    error: a attempt 1 is blocked
    > ann: commit
    ann: a attempt 2 committed
    > restart
    > deliver a 1
    error: a attempt 1 is blocked
    > deliver a 3
    error: a attempt 3 hasn't sent a commit
    > select count(*) from stock
    1 row
      count=2
    """)
}

test "a replay keeps generated numbers, and nobody else is given them" {
  expect_transcript("""
    > ann: begin a
    ann: a attempt 1 began
    > ann: insert into issued values ('a', next(receipts)) returning serial
    ann: 1 row
      serial=1
    > restart
    > select next(receipts) as n, next(others) as m
    1 row
      n=2 m=1
    > insert into stock values (next(receipts), 'taken')
    error: stock already has the key 3
    > restart
    > ann: resume a
    ann: a attempt 1 is blocked; 1 answer matched, so attempt 2 goes on
      1. insert into issued values ('a', next(receipts)) returning serial
         1 row
           serial=1
    > ann: select :serial as kept, next(receipts) as fresh
    ann: 1 row
      kept=1 fresh=4
    > ann: commit
    ann: a attempt 2 committed
    > select * from issued
    1 row
      sale='a' serial=1
    """)
}

test "a sale that finds no voucher fails, and doesn't use an older one" {
  expect_transcript("""
    > ann: begin a
    ann: a attempt 1 began
    > ann: select serial from stock limit 1
    ann: 1 row
      serial=1
    > ann: select serial from stock where serial > :serial + 5
    ann: 0 rows
    > ann: insert into issued values ('a', :serial)
    ann: a attempt 1 did not commit: :serial needs an earlier answer with exactly one row
    > select :serial as s
    error: :serial needs an earlier answer with exactly one row
    """)
}

test "a script that's run again is answered from the record until it has caught up" {
  expect_transcript("""
    > ann: begin a
    ann: a attempt 1 began
    > ann: delete from stock limit 1
    ann: 1 row
    > restart
    > ann: begin a
    ann: a attempt 1 is blocked; 1 answer matched, so attempt 2 goes on
      1. delete from stock limit 1
         1 row
    > ann: resume a
    ann: a attempt 2 is blocked; 1 answer matched, so attempt 3 goes on
      1. delete from stock limit 1
         1 row
    > ann: delete from stock limit 1
    ann: 1 row
    > ann: commit
    ann: a attempt 3 committed
    > ann: begin a
    ann: a attempt 3 had committed
      1. delete from stock limit 1
         1 row
    > ann: delete from stock limit 1
    ann: 1 row
    > ann: commit
    ann: a attempt 3 committed
    > select count(*) from stock
    1 row
      count=2
    """)
}

test "a script that doesn't agree with the record is refused" {
  expect_transcript("""
    > ann: begin a
    ann: a attempt 1 began
    > ann: delete from stock limit 1
    ann: 1 row
    > ann: begin a
    ann: a attempt 1 is blocked; 1 answer matched, so attempt 2 goes on
      1. delete from stock limit 1
         1 row
    > ann: delete from stock limit 2
    ann: error: this sale's statement 1 is: delete from stock limit 1
    > ann: resume a
    ann: a attempt 2 is blocked; 1 answer matched, so attempt 3 goes on
      1. delete from stock limit 1
         1 row
    > ann: commit
    ann: error: this sale's statement 1 is: delete from stock limit 1
    > restart
    > ann: resume a
    ann: a attempt 3 is blocked; 1 answer matched, so attempt 4 goes on
      1. delete from stock limit 1
         1 row
    > ann: delete from stock limit 1
    ann: error: that already ran as statement 1; run the sale from `begin`
    """)
}

test "a sale can't go on or commit without a statement that was lost" {
  expect_transcript("""
    > ann: begin a
    ann: a attempt 1 began
    > ann: disconnect
    ann: disconnected
    > ann: delete from stock limit 1
    ann: error: not in a sale
    > ann: resume a
    ann: a attempt 1 is blocked; 0 answers matched, so attempt 2 goes on
    > ann: commit
    ann: error: this sale's statement 1 is: delete from stock limit 1
    > ann: resume a
    ann: a attempt 2 is blocked; 0 answers matched, so attempt 3 goes on
    > ann: insert into issued values ('a', 1)
    ann: error: this sale's statement 1 is: delete from stock limit 1
    > ann: resume a
    ann: a attempt 3 is blocked; 0 answers matched, so attempt 4 goes on
    > ann: delete from stock limit 1
    ann: 1 row
    > ann: insert into issued values ('a', 1)
    ann: 1 row
    > ann: commit
    ann: a attempt 4 committed
    """)
}

test "a sale can't commit with only the first of two statements that were lost" {
  expect_transcript("""
    > ann: begin a
    ann: a attempt 1 began
    > ann: disconnect
    ann: disconnected
    > ann: delete from stock limit 1
    ann: error: not in a sale
    > ann: insert into issued values ('a', 1)
    ann: error: not in a sale
    > ann: delete from stock limit 1
    ann: error: not in a sale
    > ann: resume a
    ann: a attempt 1 is blocked; 0 answers matched, so attempt 2 goes on
    > ann: delete from stock limit 1
    ann: 1 row
    > ann: commit
    ann: error: this sale's statement 2 is: insert into issued values ('a', 1)
    > ann: resume a
    ann: a attempt 2 is blocked; 1 answer matched, so attempt 3 goes on
      1. delete from stock limit 1
         1 row
    > ann: insert into issued values ('a', 1)
    ann: 1 row
    > ann: commit
    ann: a attempt 3 committed
    """)
}

type Seller = ann | bob
type Trouble = nothing | disconnect | unanswered | delayed
type Lines = Int where 1 <= it <= 6
type AttemptNumber = Int where 1 <= it <= 4

type SellerStep =
  | advance(RunNumber, Lines)
  | kill(RunNumber, Trouble)
  | deliver(Seller, AttemptNumber)

// The key of `issued` is a receipt number, so only the engine keeps a sale from issuing twice.
fn sale_script(seller: Seller, trouble: Trouble) -> Deque<Text> {
  (take_voucher, issue) = (
    "delete from stock limit 1 returning serial",
    "insert into issued values (next(receipts), '{seller.name}', :serial)",
  )
  resume = "resume {seller.name}"
  requests: List<Text> = match trouble {
    :nothing => [take_voucher, issue, "commit"]
    :disconnect => [take_voucher, "disconnect", resume, issue, "disconnect", resume, "commit"]
    :unanswered | :delayed => [take_voucher, issue, "commit {trouble.name}", resume, "commit"]
  }

  var lines = Deque<Text>()
  lines.push_back("{seller.name}: begin {seller.name}")
  for request in requests { lines.push_back("{seller.name}: {request}") }
  lines
}

fn count_of(rows: Str, edit operator: Process, edit records: List<List<u8>>) -> Int {
  reply = operator.say("select count(*) from {rows}", edit records)
  (reply.cut('=').1 else "").to_int() else panic("it's a count")
}

// Two runs of each vendor's script race each other, as if each had been taken for dead.
test "a sale issues one whole voucher, however its runs are interrupted" (steps: List<SellerStep>) {
  var records = List<List<u8>>(), operator = Process.new(), told = Set<Seller>()
  for line in [
    "create table stock (serial int primary key)",
    "create table issued (receipt int primary key, sale text, serial int)",
    "insert into stock values (1), (2), (3), (4)",
  ] {
    _ = operator.say(line, edit records)
  }

  var runs = List.filled(4, Process.new())
  var scripts = List.filled_by(4, run => sale_script(Seller.all[run % 2], Trouble.all[run]))
  last_runs: List<SellerStep> = [
    :kill(0, :nothing),
    :advance(0, 4),
    :kill(1, :nothing),
    :advance(1, 4),
  ]
  for step in steps + last_runs + last_runs {
    match step {
      :kill(run, trouble) => {
        runs[run] = Process.new()
        scripts[run] = sale_script(Seller.all[run % 2], trouble)
      }
      :deliver(seller, attempt) => _ = operator.say("deliver {seller.name} {attempt}", edit records)
      :advance(run, lines) => for _ in 0..lines {
        line = scripts[run].pop_front() else break
        if runs[run].say(line, edit records).lines()[0].ends_with(" committed") {
          told.add(Seller.all[run % 2])
        }
      }
    }

    for seller in Seller.all {
      issued = count_of("issued where sale = '{seller.name}'", edit operator, edit records)
      expect issued == 1 or (issued == 0 and not told.has(seller))
    }

    for serial in 1..=4 {
      in_stock = count_of("stock where serial = {serial}", edit operator, edit records)
      issued = count_of("issued where serial = {serial}", edit operator, edit records)
      expect in_stock + issued == 1
    }
  }

  expect told.size == 2
}

test "a run can't take up a record that another run has begun again" {
  var records = List<List<u8>>(), first = Process.new(), second = Process.new()
  for line in ["ann: begin a", "ann: select next(n) as n"] { _ = first.say(line, edit records) }
  for line in ["ann: resume a", "ann: rollback", "ann: begin a", "ann: select next(n) as n"] {
    _ = second.say(line, edit records)
  }

  expect first.say("ann: commit", edit records) == "ann: error: a attempt 1 is blocked"
  for _ in 0..2 {
    expect first.say("ann: resume a", edit records)
      == "ann: error: another run has begun this sale again; run it from `begin`"
  }

  expect second.say("ann: commit", edit records) == "ann: a attempt 3 committed"
}

test "a sale sees the latest committed rows, and a rollback is reported after a restart" {
  expect_transcript("""
    > ann: begin a
    ann: a attempt 1 began
    > ann: delete from stock limit 1
    ann: 1 row
    > delete from stock where serial = 2
    1 row
    > ann: select serial from stock where pin is not null
    ann: 1 row
      serial=3
    > ann: rollback
    ann: a attempt 1 rolled back
    > ann: rollback
    ann: error: not in a sale
    > restart
    > ann: resume a
    ann: a attempt 1 did not commit: it was rolled back
    """)
}

// A script may send these in any order. Each `take` is the same change, spelled its own way.
table Message      | lines: Str {
  begin            | "ann: begin a"
  resume           | "ann: resume a"
  resume_and_take  | "ann: resume a\nann: delete from stock limit 1 returning serial"
  resume_and_shout | "ann: resume a\nann: DELETE FROM stock LIMIT 1;"
  commit           | "ann: commit"
  delay            | "ann: commit delayed"
  roll_back        | "ann: rollback"
  deliver          | "deliver a 2\ndeliver a 3\ndeliver a 4"
}

test "runs that each ask for a voucher once never take two between them" (
  steps: List<(RunNumber, Message)>,
) {
  var records = List<List<u8>>(), operator = Process.new(), runs = List.filled(4, Process.new())
  for line in [
    "create table stock (serial int primary key)",
    "insert into stock values (1), (2), (3)",
    "ann: begin a",
  ] {
    _ = operator.say(line, edit records)
  }

  var has_taken = Set<Int>()
  for (run, message) in steps {
    if message is :resume_and_take | :resume_and_shout {
      if has_taken.has(run) { runs[run] = Process.new() }
      has_taken.add(run)
    }

    for line in message.lines.lines() { _ = runs[run].say(line, edit records) }
    left = operator.say("select count(*) from stock", edit records)
    sale = operator.database.sale("a")
    expect sale.steps.size <= 1
    expect left
      == "1 row\n  count={if sale.status is :committed { 3 - sale.steps.size } else { 3 }}"
  }
}

table ScriptLine | text: Str {
  look           | "select serial from stock limit 1"
  count          | "select count(*) from stock"
  draw           | "select next(receipts) as receipt"
  remove         | "delete from stock limit 1"
  update         | "update stock set edits = 1 where edits is null limit 1"
  add            | "insert into stock values (next(serials) + 9, null)"
}

type Reach = Int where 0 <= it <= 6

// One script begins the sale, and a second resumes it and is killed again and again.
test "however often a script is run again, its sale records each statement once" (
  lines: Set<ScriptLine>,
  split: Reach,
  kills: List<Reach>,
) {
  texts = lines.keys().map(line => "{line.text}")
  first = texts.first_items(split)
  (begin, resume): (List<Text>, List<Text>) = (["begin a"], ["resume a"])
  var runs: List<List<Text>> = [begin + first]
  for reach in kills { runs.push(resume + texts[first.size..].first_items(reach)) }
  runs.push(begin + texts + ["commit"])

  var records = List<List<u8>>(), run = Process.new()
  _ = run.say("create table stock (serial int primary key, edits int)", edit records)
  _ = run.say("insert into stock (serial) values (1), (2), (3)", edit records)
  for requests in runs {
    run = Process.new()
    for request in requests { _ = run.say("ann: {request}", edit records) }
  }

  expect run.database.sale("a").steps.map(step => step.text) == texts
  expect run.database.sale("a").status is :committed
}

test "a statement that's sent before a new run has resumed its sale is owed too" {
  expect_transcript("""
    > ann: begin a
    ann: a attempt 1 began
    > ann: delete from stock limit 1
    ann: 1 row
    > restart
    > ann: insert into issued values ('a', 1)
    ann: error: not in a sale
    > ann: resume a
    ann: a attempt 1 is blocked; 1 answer matched, so attempt 2 goes on
      1. delete from stock limit 1
         1 row
    > ann: commit
    ann: error: this sale's statement 2 is: insert into issued values ('a', 1)
    """)
}

test "a lost statement is owed to a sale that couldn't be resumed yet, and to no other" {
  var records = List<List<u8>>(), early = Process.new(), late = Process.new()
  lines: List<Text> = ["ann: resume a", "ann: select 1 as n"]
  for line in each(lines, lines.reversed()) { _ = early.say(line, edit records) }
  for line in ["ann: begin a", "ann: begin b"] { _ = late.say(line, edit records) }

  _ = early.say("ann: resume b", edit records)
  expect early.say("ann: commit", edit records) == "ann: b attempt 2 committed"
  _ = early.say("ann: resume a", edit records)
  expect early.say("ann: commit", edit records)
    == "ann: error: this sale's statement 1 is: select 1 as n"

  // After `begin`, the script states the whole sale afresh.
  _ = early.say("ann: begin a", edit records)
  expect early.say("ann: commit", edit records) == "ann: a attempt 3 committed"
}

test "a table that exists can be marked, as often as you like" {
  expect_transcript("""
    > VOUCHERS Stock
    stock holds vouchers
    > vouchers stock
    stock holds vouchers
    > restart
    > vouchers stock
    stock holds vouchers
    > vouchers nope
    error: there is no table nope
    > select count(*) from stock
    1 row
      count=3
    """)
}

type TwinStep = ask(Ask) | mark(Shelf) | reconnect

// The twin is the same sale in a database that's never marked. The marks come from another run.
// Where the held voucher fits a statement, the twin's is narrowed to that row.
test "a marked table refuses just a second row, and all else is answered as if unmarked" (
  marked_first: Set<Shelf>,
  steps: List<TwinStep>,
) {
  var records = List<List<u8>>(), twin_records = List<List<u8>>()
  var till = with_shelves(edit records), twin = with_shelves(edit twin_records)
  var operator = Process.new(), marked = Set<Shelf>(), picked = Set<(Shelf, Text)>()
  _ = till.say("ann: begin a", edit records)
  _ = twin.say("ann: begin a", edit twin_records)

  var held: (Shelf, Text)? = none
  refusal = "a sale can take only one voucher"
  for step in marked_first.map(shelf => TwinStep.mark(shelf)) + steps {
    match step {
      :mark(shelf) => {
        _ = operator.say("vouchers {shelf.name}", edit records)
        marked.add(shelf)
      }
      :reconnect => {
        reply = till.say("ann: resume a", edit records)
        has_two = picked.count(((shelf, _)) => marked.has(shelf)) > 1
        expect reply.ends_with("now: error: {refusal}") == has_two
        if has_two { return }
        held = picked.keys().first_where(((shelf, _)) => marked.has(shelf))
      }
      :ask(ask) => {
        var narrowing = ""
        if held is some((shelf, row)) and shelf == ask.shelf {
          fitting =
            twin.say("ann: {Ask { ..ask, limit: 1 }.preview(" and {row}")}", edit twin_records)
          if fitting != "ann: 0 rows" { narrowing = " and {row}" }
        }

        preview = twin.say("ann: {ask.preview(narrowing)}", edit twin_records)
        rows: List<Str> = if ask.verb is :count | :insert { [] } else { copy preview.lines()[1..] }
        for row in rows { picked.add((ask.shelf, "{row}")) }
        has_two = picked.count(((shelf, _)) => marked.has(shelf)) > 1

        reply = till.say("ann: {ask.text()}", edit records)
        if has_two and marked.has(ask.shelf) and not rows.is_empty() {
          expect reply.ends_with("did not commit: {refusal}") and reply.lines().size == 1
          return
        }

        unmarked = twin.say("ann: {ask.text(narrowing)}", edit twin_records)
        if unmarked.cut_text("did not commit").1 is some(reason) {
          expect reply.ends_with(reason)
          return
        }

        expect reply == unmarked
        if marked.has(ask.shelf) and rows.first() is some(row) { held = (ask.shelf, "{row}") }
      }
    }
  }

  expect till.say("ann: commit", edit records).ends_with(" committed")
    == (picked.count(((shelf, _)) => marked.has(shelf)) <= 1)
}

type RivalStep = ask(RunNumber, Ask) | send(RunNumber, Message) | kill(RunNumber) | outside(Ask)

test "whatever its runs send, a sale removes or changes at most one row of the marked tables" (
  steps: List<RivalStep>,
) {
  var records = List<List<u8>>(), runs = List.filled(4, Process.new())
  var operator = with_shelves(edit records), taken = 0
  for line in ["vouchers stock", "vouchers promo", "ann: begin a"] {
    _ = operator.say(line, edit records)
  }

  for step in steps + [:kill(0), :send(0, :resume), :send(0, :commit)] {
    before = shelved(edit operator, edit records)
    match step {
      :ask(run, ask) => for line in ["ann: resume a", "ann: {ask.text()}"] {
        _ = runs[run].say(line, edit records)
      }
      :send(run, message) => for line in message.lines.lines() {
        _ = runs[run].say(line, edit records)
      }
      :kill(run) => runs[run] = Process.new()
      :outside(ask) => {
        expect not operator.say(ask.text(), edit records).contains("only one voucher")
        continue
      }
    }

    after = shelved(edit operator, edit records)
    taken += before.count(row => not after.has(row))
    expect taken <= 1
  }
}

test "`sales` lists the open sales in the order in which they last began" {
  expect_transcript("""
    > sales
    0 rows
    > ann: begin c
    ann: c attempt 1 began
    > ann: rollback
    ann: c attempt 1 rolled back
    > ann: begin b
    ann: b attempt 1 began
    > bob: begin a
    bob: a attempt 1 began
    > bob: commit delayed
    bob: a attempt 1 sent its commit and lost the connection
    > ann: begin c
    ann: c attempt 2 began
    > ann: begin b
    ann: b attempt 1 is blocked; 0 answers matched, so attempt 2 goes on
    > restart
    > sales
    3 rows
      sale='b' vendor='ann' attempt=2 table=null key=null
      sale='a' vendor='bob' attempt=1 table=null key=null
      sale='c' vendor='ann' attempt=2 table=null key=null
    > sales bob
    1 row
      sale='a' vendor='bob' attempt=1 table=null key=null
    > sales Bob
    0 rows
    > deliver a 1
    a attempt 1 committed
    > sales bob
    0 rows
    """)
}

test "an abandoned attempt is blocked, even while its script is answered from the record" {
  expect_transcript("""
    > ann: begin a
    ann: a attempt 1 began
    > ann: delete from stock limit 1
    ann: 1 row
    > ann: begin a
    ann: a attempt 1 is blocked; 1 answer matched, so attempt 2 goes on
      1. delete from stock limit 1
         1 row
    > abandon a 0
    error: a attempt 0 hasn't begun
    > abandon a 2
    a attempt 2 abandoned
    > ann: delete from stock limit 1
    ann: error: a attempt 2 is blocked
    > restart
    > sales
    0 rows
    > ann: resume a
    ann: a attempt 2 did not commit: it was abandoned
    """)
}

test "nobody can take the key of a held voucher that its sale inserted" {
  expect_transcript("""
    > vouchers stock
    stock holds vouchers
    > bob: begin b
    bob: b attempt 1 began
    > bob: insert into stock values (0, 'bob')
    bob: 1 row
    > ann: begin a
    ann: a attempt 1 began
    > ann: insert into stock values (0, 'ann')
    ann: 1 row
    > ann: select pin from stock limit 1
    ann: 1 row
      pin='ann'
    > insert into stock values (0, 'owner')
    error: stock already has the key 0
    > bob: commit
    bob: b attempt 1 did not commit: answer 1 differs
      statement: insert into stock values (0, 'bob')
      saw: 1 row
      now: error: stock already has the key 0
    > ann: commit
    ann: a attempt 1 committed
    """)
}

test "a statement's own error comes before a hold's, and a row that it doesn't see gives none" {
  expect_transcript("""
    > vouchers stock
    stock holds vouchers
    > ann: begin a
    ann: a attempt 1 began
    > ann: select pin from stock where serial = 3
    ann: 1 row
      pin='3333'
    > update stock set pin = null where serial = 3
    error: pin can't be null
    > ann: select pin from stock where serial + 9223372036854775805 < 0 and serial < 2
    ann: 0 rows
    > bob: begin b
    bob: b attempt 1 began
    > bob: select pin from stock where serial + 9223372036854775805 < 0
    bob: 0 rows
    """)
}

type Book = receipts | refunds
type Page = Int where 0 <= it <= 12
type BookStep = set(Page) | draw | draw_in_sale | restart

test "runs that set and draw numbers agree with a plain model, and open sales keep theirs" (
  steps: List<(RunNumber, Book, BookStep)>,
) {
  var records = List<List<u8>>(), runs = List.filled(4, Process.new())
  var upcoming = Map<Book, Int>(), given = Set<(Book, Int)>(), in_sales = List<(Book, Int)>()
  for book in Book.all {
    _ = runs[0].say("create table {book.name} (n int primary key, step int)", edit records)
  }

  for run in 0..4 { _ = runs[run].say("ann: begin s{run}", edit records) }
  for index, (run, book, step) in steps {
    edit next = upcoming.get_or_insert(book, 1)
    match step {
      :set(page) => {
        reply = runs[run].say("sequence {book.name} {page}", edit records)
        if page == 0 {
          expect reply == "error: the number is out of range"
        } else if given.has((book, page)) {
          expect reply == "error: {book.name} has already given {page}"
        } else {
          expect reply == "{book.name} goes on from {page}"
          next = page
        }
      }
      :draw | :draw_in_sale => {
        while given.has((book, next)) { next += 1 }
        sender = if step is :draw { "" } else { "ann: " }
        insert = "{sender}insert into {book.name} values (next({book.name}), {index}) returning n"
        expect runs[run].say(insert, edit records) == "{sender}1 row\n  n={next}"
        given.add((book, next))
        if step is :draw_in_sale { in_sales.push((book, next)) }
      }
      :restart => {
        runs[run] = Process.new()
        expect runs[run].say("ann: resume s{run}", edit records).contains("matched")
      }
    }
  }

  for run in 0..4 {
    expect runs[run].say("ann: commit", edit records).ends_with(" committed")
  }

  for (book, number) in in_sales {
    expect runs[0].say("select n from {book.name} where n = {number}", edit records)
      == "1 row\n  n={number}"
  }
}

type Label = left | right
type RecallStep = show(Label) | show_none(Label) | recall(Label) | restart | begin_again

test "`:COLUMN` is from the sale's latest answer with that column" (steps: List<RecallStep>) {
  set_time_limit(120s)
  var records = List<List<u8>>(), till = with_shelves(edit records), latest = Map<Label, Int?>()
  _ = till.say("ann: begin a", edit records)
  for index, step in steps {
    match step {
      :show(label) => {
        _ = till.say("ann: select {index} as {label.name}", edit records)
        latest[label] = some(index)
      }
      :show_none(label) => {
        _ = till.say("ann: select {index} as {label.name} from stock limit 0", edit records)
        latest[label] = none
      }
      :recall(label) => {
        reply = till.say("ann: select :{label.name} as n{index}", edit records)
        if latest.get(label) is some(some(value)) {
          expect reply == "ann: 1 row\n  n{index}={value}"
        } else {
          expect reply.ends_with(":{label.name} needs an earlier answer with exactly one row")
          _ = till.say("ann: begin a", edit records)
          latest.clear()
        }
      }
      :restart => {
        till = Process.new()
        _ = till.say("ann: resume a", edit records)
      }
      :begin_again => {
        for line in ["ann: rollback", "ann: begin a"] { _ = till.say(line, edit records) }
        latest.clear()
      }
    }
  }
}
