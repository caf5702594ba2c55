// All that the journal keeps, and the events that are the only way to change it.
import ./sales { Change, Sales, Ticket }
import ./sequences { Sequences }
import ./tables { Schema, Tables, Write }

pub type Event =
  | created(Schema)
  | written(List<Write>)  // by a statement outside any sale
  | drew(sequence: Text)
  | opened(sale: Text, vendor: Text)
  | changed(Ticket, Change)

pub type State {
  pub readonly tables: Tables,
  pub readonly sales: Sales,
  pub readonly sequences: Sequences,
}

pub fn State.new() -> State {
  State { tables: Tables.new(), sales: Sales.new(), sequences: Sequences.new() }
}

pub fn State.apply(edit self, event: Event) {
  // A sale's changes reach the tables only as its live attempt becomes the committed one.
  claim if event is :changed(ticket, _) and not identical(@tables, old @tables) {
    (old @sales).standing(ticket) is :live and @sales.standing(ticket) is :committed
  }

  match event {
    :created(schema) => @tables.create(schema)
    :written(writes) => @tables.apply(writes)
    :drew(sequence) => @sequences.advance(sequence)
    :opened(name, vendor) => @sales.open(name, vendor)
    :changed(ticket, change) => {
      @sales.change(ticket, change)
      if change is :commit(writes) { @tables.apply(writes) }
    }
  }
}
