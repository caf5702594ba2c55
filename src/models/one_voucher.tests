// Whatever its runs send, a sale takes one voucher at most.
import ../sessions { Process, RunNumber }
import ./shelves { Ask, Shelf, shelved, with_shelves }

type TwinStep = ask(Ask) | mark(Shelf) | reconnect

// The twin is the same sale in a database that's never marked. The marks come from another run.
// Where the held voucher fits a statement, the twin's is narrowed to that row.
test "a marked table refuses just a second row, and all else is answered as if unmarked" (
  marked_first: Set<Shelf>,
  steps: List<TwinStep>,
) {
  var records = List<List<u8>>(), twin_records = List<List<u8>>()
  var till = with_shelves(edit records), twin = with_shelves(edit twin_records)
  var operator = Process.new(), marked = Set<Shelf>(), picked = Set<(Shelf, Text)>()
  _ = till.say("ann: begin a", edit records)
  _ = twin.say("ann: begin a", edit twin_records)

  var held: (Shelf, Text)? = none
  refusal = "a sale can take only one voucher"
  for step in marked_first.map(shelf => TwinStep.mark(shelf)) + steps {
    match step {
      :mark(shelf) => {
        _ = operator.say("vouchers {shelf.name}", edit records)
        marked.add(shelf)
      }
      :reconnect => {
        reply = till.say("ann: resume a", edit records)
        has_two = picked.count(((shelf, _)) => marked.has(shelf)) > 1
        expect reply.ends_with("now: error: {refusal}") == has_two
        if has_two { return }
        held = picked.keys().first_where(((shelf, _)) => marked.has(shelf))
      }
      :ask(ask) => {
        var narrowing = ""
        if held is some((shelf, row)) and shelf == ask.shelf {
          fitting =
            twin.say("ann: {Ask { ..ask, limit: 1 }.preview(" and {row}")}", edit twin_records)
          if fitting != "ann: 0 rows" { narrowing = " and {row}" }
        }

        preview = twin.say("ann: {ask.preview(narrowing)}", edit twin_records)
        rows: List<Str> = if ask.verb is :count | :insert { [] } else { copy preview.lines()[1..] }
        for row in rows { picked.add((ask.shelf, "{row}")) }
        has_two = picked.count(((shelf, _)) => marked.has(shelf)) > 1

        reply = till.say("ann: {ask.text()}", edit records)
        if has_two and marked.has(ask.shelf) and not rows.is_empty() {
          expect reply.ends_with("did not commit: {refusal}") and reply.lines().size == 1
          return
        }

        unmarked = twin.say("ann: {ask.text(narrowing)}", edit twin_records)
        if unmarked.cut_text("did not commit").1 is some(reason) {
          expect reply.ends_with(reason)
          return
        }

        expect reply == unmarked
        if marked.has(ask.shelf) and rows.first() is some(row) { held = (ask.shelf, "{row}") }
      }
    }
  }

  expect till.say("ann: commit", edit records).ends_with(" committed")
    == (picked.count(((shelf, _)) => marked.has(shelf)) <= 1)
}

// A script may send these in any order. Each `take` is the same change, spelled its own way.
table Message      | lines: Str {
  begin            | "ann: begin a"
  resume           | "ann: resume a"
  resume_and_take  | "ann: resume a\nann: delete from stock limit 1 returning serial"
  resume_and_shout | "ann: resume a\nann: DELETE FROM stock LIMIT 1;"
  commit           | "ann: commit"
  delay            | "ann: commit delayed"
  roll_back        | "ann: rollback"
  deliver          | "deliver a 2\ndeliver a 3\ndeliver a 4"
}

test "runs that each ask for a voucher once never take two between them" (
  steps: List<(RunNumber, Message)>,
) {
  var records = List<List<u8>>(), operator = Process.new(), runs = List.filled(4, Process.new())
  for line in [
    "create table stock (serial int primary key)",
    "insert into stock values (1), (2), (3)",
    "ann: begin a",
  ] {
    _ = operator.say(line, edit records)
  }

  var has_taken = Set<Int>()
  for (run, message) in steps {
    if message is :resume_and_take | :resume_and_shout {
      if has_taken.has(run) { runs[run] = Process.new() }
      has_taken.add(run)
    }

    for line in message.lines.lines() { _ = runs[run].say(line, edit records) }
    left = operator.say("select count(*) from stock", edit records)
    sale = operator.database.sale("a")
    expect sale.steps.size <= 1
    expect left
      == "1 row\n  count={if sale.status is :committed { 3 - sale.steps.size } else { 3 }}"
  }
}

type RivalStep = ask(RunNumber, Ask) | send(RunNumber, Message) | kill(RunNumber) | outside(Ask)

test "whatever its runs send, a sale removes or changes at most one row of the marked tables" (
  steps: List<RivalStep>,
) {
  var records = List<List<u8>>(), runs = List.filled(4, Process.new())
  var operator = with_shelves(edit records), taken = 0
  for line in ["vouchers stock", "vouchers promo", "ann: begin a"] {
    _ = operator.say(line, edit records)
  }

  for step in steps + [:kill(0), :send(0, :resume), :send(0, :commit)] {
    before = shelved(edit operator, edit records)
    match step {
      :ask(run, ask) => for line in ["ann: resume a", "ann: {ask.text()}"] {
        _ = runs[run].say(line, edit records)
      }
      :send(run, message) => for line in message.lines.lines() {
        _ = runs[run].say(line, edit records)
      }
      :kill(run) => runs[run] = Process.new()
      :outside(ask) => {
        expect not operator.say(ask.text(), edit records).contains("only one voucher")
        continue
      }
    }

    after = shelved(edit operator, edit records)
    taken += before.count(row => not after.has(row))
    expect taken <= 1
  }
}
