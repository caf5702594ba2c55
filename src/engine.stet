// The whole database, in memory. Every change to it is an Event. The caller saves those in the
// journal before it reports anything, and other processes load them from there.
import bytes { Bytes }
import ./executor
import ./formulas { Problem }
import ./statements { Statement }
import ./tables { Draft, Schema, Tables, Write }
import ./values { Answer }

type Event = created(Schema) | written(List<Write>)

// One record of the journal. Its events take effect together or not at all.
data Entry { events: List<Event> }
Entry is Bytes { is_saved = true }

// A record is intact, but isn't one that this version could have written at that point.
pub data BadRecord {}

pub type Engine { tables: Tables, unsaved: List<Event> = [] }

pub fn Engine.new() -> Engine { Engine { tables: Tables.new() } }

pub fn Engine.load(edit self, record: [u8]) {
  entry = bytes.try_decode<Entry>(record) else fail BadRecord {}
  for event in entry.events { @apply(event) }
}

// Returns the record of what has changed since the last call, if anything has.
pub fn Engine.take_unsaved(edit self) -> List<u8>? {
  if @unsaved.is_empty() { return none }
  bytes.encode(Entry { events: replace(edit @unsaved, []) })
}

fn Engine.apply(edit self, event: Event) {
  match event {
    :created(schema) => @tables.create(schema)
    :written(writes) => @tables.apply(writes)
  }
}

fn Engine.record(edit self, take event: Event) {
  @apply(event)
  @unsaved.push(event)
}

pub fn Engine.create_table(edit self, schema: Schema) {
  if @tables.schema(schema.name) is not none {
    fail Problem { message: "there is already a table {schema.name}" }
  }

  @record(:created(schema))
}

// Runs a statement outside any sale, and commits it at once.
pub fn Engine.run_alone(edit self, statement: Statement) -> Answer {
  var draft = Draft.new()
  answer = executor.run(statement, @tables, edit draft)
  writes = draft.writes()
  if not writes.is_empty() { @record(:written(writes)) }
  answer
}
