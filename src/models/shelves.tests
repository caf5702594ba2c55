// Two small tables, and the statements about them that several tests generate.
import ../sessions { Process }

pub type Shelf = stock | promo
pub type Verb = select | update | delete | count | insert
pub type Serial = Int where 1 <= it <= 4
pub type Limit = Int where 0 <= it <= 2
pub data Ask { verb: Verb, shelf: Shelf, from: Serial, limit: Limit }

// Lists the rows that the statement's `where` and `limit` leave.
pub fn Ask.preview(self, narrowing: Str) -> Text {
  "select serial from {@shelf.name} {@clauses(narrowing)}"
}

fn Ask.clauses(self, narrowing: Str) -> Text { "where serial >= {@from}{narrowing} limit {@limit}" }

pub fn Ask.text(self, narrowing: Str = "") -> Text {
  match @verb {
    :select => "select edits from {@shelf.name} {@clauses(narrowing)}"
    :update => "update {@shelf.name} set edits = edits + 1 {@clauses(narrowing)}"
    :delete => "delete from {@shelf.name} {@clauses(narrowing)}"
    :count => "select count(*) from {@shelf.name}"
    :insert => "insert into {@shelf.name} values ({@from}, 0), ({@from + 4}, 0) returning serial"
  }
}

// Makes both tables, with three rows each, and returns the run that did.
pub fn with_shelves(edit records: List<List<u8>>) -> Process {
  var run = Process.new()
  for shelf in Shelf.all {
    _ = run.say("create table {shelf.name} (serial int primary key, edits int)", edit records)
    _ = run.say("insert into {shelf.name} values (2, 0), (3, 0), (4, 0)", edit records)
  }

  run
}

// The rows of both tables, as this run sees them.
pub fn shelved(edit run: Process, edit records: List<List<u8>>) -> List<Text> {
  Shelf.all.flat_map(shelf => {
    reply = run.say("select * from {shelf.name}", edit records)
    reply.lines()[1..].map(row => "{shelf.name}{row}")
  })
}
