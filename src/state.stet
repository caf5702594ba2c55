// All that the journal keeps, and the events that are the only way to change it.
import ./sales { Change, Sales, Ticket }
import ./sequences { Sequences, Start }
import ./tables { Schema, Tables, Write }

pub type Event =
  | created(Schema)
  | written(List<Write>)  // by a statement outside any sale
  | drew(sequence: Text)
  | opened(sale: Text, vendor: Text)
  | changed(Ticket, Change)
  | marked(table: Text)  // as holding vouchers
  | set(sequence: Text, next: Start)

pub type State {
  pub readonly tables: Tables,
  pub readonly sales: Sales,
  pub readonly sequences: Sequences,
}

pub fn State.new() -> State {
  State { tables: Tables.new(), sales: Sales.new(), sequences: Sequences.new() }
}

// Only claims use this, since they can't call a method that edits.
pub fn State.applied(self, event: Event) -> State? {
  var next = copy self
  next.apply(event) catch _ { return none }
  next
}

// What the events make of this state, or none if one of them isn't allowed.
pub spec fn State.after(self, events: [Event]) -> State? {
  last = events.last() else return self
  (try @after(events[..events.size - 1])).applied(last)
}

pub proof fn earlier_events_were_allowed(start: State, events: [Event], count: Int) {
  require 0 <= count <= events.size and start.after(events) is not none
  claim start.after(events[..count]) is not none
}

pub fn State.apply(edit self, event: Event) {
  claim if succeeds { identical((old self).applied(event), some(self)) }
  claim if fails {
    (old self).applied(event) is none and identical(self, old self)
  }

  // A sale's changes reach the tables only as its live attempt becomes the committed one.
  claim if event is :changed(ticket, _) and not identical(@tables, old @tables) {
    (old @sales).standing(ticket) is :live and @sales.standing(ticket) is :committed
  }

  // Every write of a commit is made, and no other row changes.
  claim if succeeds and event is :written(writes) | :changed(_, :commit(writes)) {
    tables.are_made(writes, old @tables, @tables)
  }

  // A commit sells the keys that it deletes from marked tables, and nothing else sells one.
  claim if succeeds and event is :changed(_, :commit(writes)) {
    tables.are_sold(writes, old @tables, @tables)
  } else {
    tables.have_same_sold_keys(old @tables, @tables)
  }

  // A table holds vouchers from the moment that it's marked, and only then.
  claim every name: Text {
    @tables.holds_vouchers(name) == ((old @tables).holds_vouchers(name) or event == :marked(name))
  }

  match event {
    :created(schema) => @tables.create(schema)
    :marked(table) => @tables.mark(table)
    :written(writes) => @tables.apply(writes)
    :drew(sequence) => @sequences.advance(sequence)
    :set(sequence, next) => @sequences.set(sequence, next)
    :opened(name, vendor) => @sales.open(name, vendor)
    :changed(ticket, change) => {
      @sales.change(ticket, change)
      if change is :commit(writes) {
        @tables.apply(writes)
        @tables.note_sold(writes)
      }
    }
  }
}
