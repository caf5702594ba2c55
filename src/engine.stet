// The whole database, in memory. Every change to it is an Event. The caller saves those in the
// journal before it reports anything, and other processes load them from there.
import bytes { Bytes }
import uuid
import ./drafts { Draft }
import ./executor
import ./formulas { Problem }
import ./hold_rules
import ./parser
import ./replay
import ./sales { Ending, Sale, Standing, Step, Ticket }
import ./sequences { Start }
import ./state { Event, State }
import ./statements { Input, Statement }
import ./tables { Schema }
import ./values { Answer, SortKey, Value }

// One record of the journal. Its events take effect together or not at all.
data Entry { events: List<Event> }
Entry is Bytes { is_saved = true }

// A record is intact, but isn't one that this version could have written at that point.
pub data BadRecord {}

// Why a client's message was turned down. Nothing has changed.
pub type Refusal =
  | no_such_sale(Text)
  | other_vendor(sale: Text, vendor: Text)
  | not_begun(Ticket)
  | no_commit_sent(Ticket)
  | blocked(Ticket)
  | already_committed(Ticket)

// `ended` means that the attempt hasn't committed, and now never can.
pub type Verdict = committed | ended(Ending)

// Where a vendor stands after connecting to a sale.
pub type Opening =
  | began(Ticket)
  | resumed(Ticket, Draft)  // The ticket is the new attempt's.
  | settled(Ticket, Verdict)

// `saved` is the state that the records which it has loaded or given out lead to.
pub type Engine {
  pub readonly state: State,
  unsaved: List<Event> = [],
  pub readonly saved: ProofOnly<State>,
}
  // Each change since then is among the events that will go to the journal, and no other is.
  claim identical(@saved.after(@unsaved), some(@state))
  claim every method except [load, take_unsaved] { identical(@saved, old @saved) }

  // Whatever a client sends or the journal holds, an attempt that has been settled stays so.
  claim every method {
    every ticket: Ticket {
      (old @state.sales).standing(ticket) is :unknown | :live
        or @state.sales.standing(ticket) == (old @state.sales).standing(ticket)
    }
  }

  // A number that has been drawn is never fresh again.
  claim every method { @state.sequences.remembers(old @state.sequences) }

  // No sequence goes back unless it's set.
  claim every method except [load, record, set_sequence] {
    every name: Text {
      @state.sequences.latest(name) >= (old @state.sequences).latest(name)
    }
  }

  // A table that has been marked holds vouchers for good.
  claim every method {
    every name: Text {
      if (old @state.tables).holds_vouchers(name) { @state.tables.holds_vouchers(name) }
    }
  }

  // Beginning, resuming or ending a sale never gets to the panic in `record`.
  claim every pub method except [load, execute, delay_commit] { State.apply never failed }

  // Nothing that a sale does before it commits changes the tables.
  claim every pub method except [load, create_table, mark_table, run_alone, commit, deliver] {
    identical(@state.tables, old @state.tables)
  }

  // A sale keeps its voucher for as long as it's open.
  claim every pub method except [load] { keeps_holds(old @state, @state) }

  // A held voucher's row stays as it is, unless its own sale commits.
  claim every pub method except [load] { spares_held_rows(old @state, @state) }

  // A key that has been sold stays so, and nothing that a client sends gives it a row again.
  claim every method {
    every name: Text {
      every key: SortKey {
        if (old @state.tables).has_sold(name, key) { @state.tables.has_sold(name, key) }
      }
    }
  }

  claim every pub method except [load] {
    tables.keep_sold_keys_out(old @state.tables, @state.tables)
  }

spec fn keeps_holds(before: State, after: State) -> Bool {
  every name: Text {
    if before.sales.holds.held_by(name) is some(voucher) {
      after.sales.holds.held_by(name) == voucher
        or after.sales.by_name.get(name) is some(sale) and not sale.is_open()
    }
  }
}

spec fn spares_held_rows(before: State, after: State) -> Bool {
  every name: Text {
    if before.sales.holds.held_by(name) is some(voucher) {
      key = voucher.key.sort_key()
      after.tables.row(voucher.table, key) == before.tables.row(voucher.table, key)
        or after.sales.by_name.get(name) is some(sale) and sale.status is :committed
    }
  }
}

pub fn Engine.new() -> Engine {
  Engine { state: State.new(), saved: proof_only(State.new()) }
}

pub fn Engine.is_saved(self) -> Bool { @unsaved.is_empty() }

// The record's events turn one state into the other.
pub spec fn leads_to(before: State, record: [u8], after: State) -> Bool {
  any entry: Entry {
    bytes.spells(record, entry) and identical(before.after(entry.events), some(after))
  }
}

pub fn Engine.load(edit self, record: [u8]) {
  require @is_saved()
  claim @is_saved()

  // Whoever loads a record ends up in just the state that its writer was in.
  claim every after: State {
    if leads_to(old @state, record, after) { succeeds and identical(@state, after) }
  }

  entry = bytes.try_decode<Entry>(record) else fail BadRecord {}
  for done, event in entry.events {
    invariant identical(@saved, @state)
    invariant identical((old @state).after(entry.events[..done]), some(@state))

    proof if (old @state).after(entry.events) is not none {
      state.earlier_events_were_allowed(old @state, entry.events, done + 1)
    }

    @state.apply(event) catch _ { fail BadRecord {} }
    @saved = proof_only(@state)
  }
}

// Returns the record of what has changed since the last call, if anything has.
pub fn Engine.take_unsaved(edit self) -> List<u8>? {
  claim @is_saved() and identical(@state, old @state)
  claim if result is some(record) {
    leads_to(old @saved, record, @state)
  } else {
    identical(old @saved, @state)
  }

  if @is_saved() { return none }
  @saved = proof_only(@state)
  bytes.encode(Entry { events: replace(edit @unsaved, []) })
}

fn Engine.record(edit self, take event: Event) {
  claim identical((old @state).applied(event), some(@state))

  @state.apply(event) catch _ { panic("the sale's state was checked first") }
  @unsaved.push(event)
}

pub fn Engine.create_table(edit self, schema: Schema) {
  if @state.tables.schema(schema.name) is not none {
    fail Problem { message: "there is already a table {schema.name}" }
  }

  @record(:created(schema))
}

// Marks a table as holding vouchers.
pub fn Engine.mark_table(edit self, name: Str) {
  claim succeeds == ((old @state.tables).schema(name) is not none)

  if @state.tables.schema(name) is none { fail Problem { message: "there is no table {name}" } }
  if not @state.tables.holds_vouchers(name) { @record(:marked(name)) }
}

// Makes `next` the sequence's next number. It can't be one that the sequence has already given.
pub fn Engine.set_sequence(edit self, name: Str, next: Int) {
  claim succeeds
    == (1 <= next <= 1_000_000_000_000 and not (old @state.sequences).has_given(name, next))
  claim if succeeds { @state.sequences.latest(name) == next - 1 } else { identical(self, old self) }

  // It draws nothing, and changes no other sequence and no sale's record.
  claim (old @state.sequences).remembers(@state.sequences)
  claim every other: Text {
    other == name or @state.sequences.latest(other) == (old @state.sequences).latest(other)
  }

  claim identical(@state.sales, old @state.sales)

  start = Start.of(next) else fail Problem { message: "the number is out of range" }
  if not @state.sequences.is_unused(name, start) {
    fail Problem { message: "{name} has already given {start}" }
  }

  @record(:set(name, start))
}

fn Engine.draw(edit self, name: Str) -> Int {
  claim identical(@state.tables, old @state.tables) and identical(@state.sales, old @state.sales)
  claim (old @state.sequences).latest(name) < result and result == @state.sequences.latest(name)
  claim not (old @state.sequences).has_given(name, result)
  claim @state.sequences.has_given(name, result)

  // It passes over only numbers that have been given.
  claim every passed in (old @state.sequences).latest(name) + 1..result {
    (old @state.sequences).has_given(name, passed)
  }

  @record(:drew(name))
  @state.sequences.latest(name)
}

// Each `next` is given a number of its own, which its sequence hadn't given before and now has.
spec fn are_fresh(wanted: [Input], given: [Value], before: State, after: State) -> Bool {
  given.size == wanted.size and every at, input in wanted {
    if input is :next(name) {
      given[at] is :int(number)
        and before.sequences.latest(name) < number <= after.sequences.latest(name)
        and not before.sequences.has_given(name, number)
        and after.sequences.has_given(name, number)
        and every earlier in 0..at { wanted[earlier] != input or given[earlier] != given[at] }
    }
  }
}

// Works out a statement's inputs.
fn Engine.inputs(edit self, wanted: [Input], sale: Str?) -> List<Value> {
  claim identical(@state.tables, old @state.tables) and identical(@state.sales, old @state.sales)
  claim if succeeds { are_fresh(wanted, result, old @state, @state) }

  now = Clock.now()
  var given = List<Value>()
  for done, input in wanted {
    invariant @state.sequences.remembers(old @state.sequences)
    invariant every name: Text {
      @state.sequences.latest(name) >= (old @state.sequences).latest(name)
    }

    invariant are_fresh(wanted[..done], given, old @state, @state)

    given.push(match input {
      :now => :int(now.ms())
      :uuid => :text("{uuid.v4(Random.bytes(16))}")
      :next(sequence) => :int(@draw(sequence))
      :earlier_answer(column) => @earlier_answer(sale, column)
        else fail Problem { message: ":{column} needs an earlier answer with exactly one row" }
    })
  }

  given
}

// Only the latest answer with that column counts. If that found nothing, an older value mustn't
// stand in for it.
fn Engine.earlier_answer(self, sale: Str?, column: Str) -> Value? {
  open = try @state.sales.by_name.get(try sale)
  answer = open.steps[try open.by_column.get(column)].answer
  [row] = answer.rows else return none
  row[try answer.columns.find(column)]
}

// Runs a statement outside any sale, and commits it at once.
pub fn Engine.run_alone(edit self, statement: Statement) -> Answer {
  // It runs with fresh numbers, and takes effect whole or not at all.
  claim if succeeds {
    any executor.run(ran, inputs, _, _, _, draft) returned answer {
      ran == statement
        and answer == result
        and are_fresh(statement.inputs, inputs, old @state, @state)
        and draft.is_applied(old @state.tables, @state.tables)
    }
  }

  claim if fails { identical(@state.tables, old @state.tables) }

  var draft = Draft.new()
  inputs = @inputs(statement.inputs, none)
  answer = executor.run(statement, inputs, @state.tables, @state.sales.holds, none, edit draft)
  proof hold_rules.spared_rows_stay(draft, @state.sales.holds, none)
  writes = draft.writes()
  if not writes.is_empty() { @record(:written(writes)) }
  answer
}

pub fn Engine.sale(self, name: Str) -> read Sale fails Refusal {
  @state.sales.by_name.get(name) else fail Refusal.no_such_sale(name)
}

// Returns the ticket of the sale's latest attempt, if the sale is this vendor's.
fn Engine.latest(self, name: Str, vendor: Str) -> Ticket {
  sale = @sale(name)
  if sale.vendor != vendor { fail Refusal.other_vendor(name, sale.vendor) }
  Ticket { sale: name, attempt: sale.attempt }
}

pub fn Engine.check_live(self, ticket: Ticket) {
  match @state.sales.standing(ticket) {
    :live => {}
    :committed => fail Refusal.already_committed(ticket)
    :blocked => fail Refusal.blocked(ticket)
    :unknown => panic("a ticket is for an attempt that has begun")
  }
}

// The changes that the sale's record makes on the current tables, or none if an answer differs.
spec fn replayed(now: State, name: Str) -> Draft? {
  replay.replayed((try now.sales.by_name.get(name)).steps, now.tables, now.sales.holds, name)
}

// The verdict names the first answer in the sale's record that no longer holds.
spec fn names_first_difference(verdict: Verdict, now: State, name: Str) -> Bool {
  verdict is :ended(:differed(difference))
    and now.sales.by_name.get(name) is some(sale)
    and replay.is_first_difference(difference, sale.steps, now.tables, now.sales.holds, name)
}

// An open sale goes on if every answer still holds, as its next attempt and with its replay's
// changes. Otherwise its vendor is told the first difference. Any other is reported as it stands.
spec fn is_resumption(opening: Opening, name: Str, before: State, after: State) -> Bool {
  sale = before.sales.by_name.get(name) else return false
  if after.sales.by_name.get(name)?.steps != sale.steps { return false }
  match opening {
    :began(_) => false
    :resumed(ticket, draft) => {
      sale.is_open()
        and identical(replayed(before, name), some(draft))
        and ticket.sale == name
        and ticket.attempt == sale.attempt + 1
        and after.sales.standing(ticket) is :live
    }
    :settled(ticket, verdict) => ticket == Ticket { sale: name, attempt: sale.attempt }
      and if sale.is_open() {
        replayed(before, name) is none and names_first_difference(verdict, before, name)
      } else if sale.status is :ended(ending) {
        verdict == :ended(ending)
      } else {
        verdict is :committed
      }
  }
}

// If every answer still holds, the sale commits, with all of its replay's changes and no others,
// and with one voucher at most. Otherwise the tables are as they were, and its vendor is told the
// first difference.
spec fn is_commit(verdict: Verdict, name: Str, before: State, after: State) -> Bool {
  if replayed(before, name) is some(draft) {
    verdict is :committed
      and draft.has_one_voucher_at_most(before.tables)
      and draft.is_applied(before.tables, after.tables)
  } else {
    names_first_difference(verdict, before, name) and identical(after.tables, before.tables)
  }
}

// Begins a new sale, or begins again one that ended without committing. Any other is resumed, so
// it's always safe to run a script again.
pub fn Engine.begin(edit self, name: Str, vendor: Str) -> Opening {
  claim succeeds
    == ((old @state.sales).by_name.get(name) is not some(sale) or sale.vendor == vendor)
  claim if succeeds {
    if (old @state.sales).by_name.get(name) is some(sale) and sale.status is not :ended(_) {
      is_resumption(result, name, old @state, @state)
    } else {
      result is :began(ticket)
        and ticket.sale == name
        and (old @state.sales).standing(ticket) is :unknown
        and @state.sales.standing(ticket) is :live
        and @state.sales.by_name[name].steps.is_empty()
    }
  }

  if not @state.sales.by_name.has(name) {
    @record(:opened(name, vendor))
    return :began(@latest(name, vendor))
  }

  previous = @latest(name, vendor)
  if @sale(name).status is not :ended(_) { return @resume(name, vendor) }
  @record(:changed(previous, :restart))
  :began(@latest(name, vendor))
}

// Settles whether the sale's latest attempt committed. If it didn't, it's blocked for good, and
// the next attempt begins only if a replay gives every answer that the client saw.
pub fn Engine.resume(edit self, name: Str, vendor: Str) -> Opening {
  // A vendor always gets a verdict on its own sale, and the verdict is true.
  claim succeeds == ((old @state.sales).by_name.get(name) is some(sale) and sale.vendor == vendor)
  claim if succeeds and (old @state.sales).by_name.get(name) is some(sale) {
    @state.sales.standing(Ticket { sale: name, attempt: sale.attempt })
      == if result is :settled(_, :committed) { Standing.committed } else { Standing.blocked }
  }

  // It goes on just if every answer still holds.
  claim if succeeds { is_resumption(result, name, old @state, @state) }

  // From then on, it holds the voucher that its replay picked.
  claim if succeeds
      and result is :resumed(_, draft)
      and draft.picks.voucher(@state.tables) is some(voucher) {
    @state.sales.holds.held_by(name) == voucher
  }

  previous = @latest(name, vendor)
  match @sale(name).status {
    :committed => :settled(previous, :committed)
    :ended(ending) => :settled(previous, :ended(ending))
    :open | :commit_sent => match @replay(name) {
      :matched(draft) => {
        @record(:changed(previous, :resume))
        ticket = @latest(name, vendor)
        @hold(ticket, draft)
        :resumed(ticket, draft)
      }
      :differed(difference) => :settled(previous, @end(previous, :differed(difference)))
    }
  }
}

fn Engine.replay(self, name: Str) -> replay.Replay {
  replay.replay(@sale(name).steps, @state.tables, @state.sales.holds, name)
}

// Gives the sale the voucher that it has picked, unless it holds one already. That's an event, and
// isn't worked out from the record, since it depends on the rows and the marks of the moment.
fn Engine.hold(edit self, ticket: Ticket, draft: Draft) {
  claim every name: Text {
    identical(@state.sales.by_name.get(name), (old @state.sales).by_name.get(name))
  }

  claim @state.sales.holds.held_by(ticket.sale)
    == if (old @state.sales).holds.held_by(ticket.sale) is some(held) {
      some(held)
    } else {
      draft.picks.voucher(@state.tables)
    }

  if @state.sales.holds.held_by(ticket.sale) is none
      and draft.picks.voucher(@state.tables) is some(voucher) {
    @record(:changed(ticket, :hold(voucher)))
  }
}

fn Engine.end(edit self, ticket: Ticket, ending: Ending) -> Verdict {
  @record(:changed(ticket, :end(ending)))
  :ended(ending)
}

// Runs a statement of a sale, and records it with its answer. One that fails ends the attempt,
// since the rest of the sale mustn't commit without it.
pub fn Engine.execute(
  edit self,
  ticket: Ticket,
  text: Str,
  statement: Statement,
  edit draft: Draft,
) -> Step {
  // The step that it returns is added to the record, and has fresh numbers.
  claim if succeeds {
    (old @state.sales).standing(ticket) is :live
      and @state.sales.standing(ticket) is :live
      and @state.sales.by_name[ticket.sale].steps
        == (old @state.sales).by_name[ticket.sale].steps + [result]
  }

  claim if succeeds {
    result.text == text and are_fresh(statement.inputs, result.inputs, old @state, @state)
  }

  // Its answer is the one that the recorded text gives with the recorded values.
  claim if succeeds and parser.parse(text) returns :statement(parsed) and parsed == statement {
    replay.outcome(result, @state.tables, old @state.sales.holds, ticket.sale, old draft)
        is some(now)
      and now.response == :answered(result.answer)
      and identical(now.draft, draft)
  }

  // If it picked a voucher, the sale now holds that one. Otherwise no hold changes.
  claim if succeeds {
    if result.answer.count > 0
        and statement.action.picks_from() is some(table)
        and @state.tables.holds_vouchers(table) {
      draft.picks.by_table.get(table) is some(:one(key))
        and @state.sales.holds.held_by(ticket.sale) is some(held)
        and held.table == table
        and held.key == key
    } else {
      identical(@state.sales.holds, old @state.sales.holds)
    }
  }

  claim if fails Refusal.blocked(_) { (old @state.sales).standing(ticket) is :blocked }

  // A live attempt's statement is never refused. If it fails, the rest of the sale can't commit.
  claim if fails and (old @state.sales).standing(ticket) is :live {
    (executor.run_in_sale failed _ or Engine.inputs failed _)
      and fails Problem
      and @state.sales.standing(ticket) is :blocked
  }

  @check_live(ticket)
  step = {
    inputs = @inputs(statement.inputs, ticket.sale)
    Step {
      text,
      inputs,
      answer: executor.run_in_sale(
        statement,
        inputs,
        @state.tables,
        @state.sales.holds,
        ticket.sale,
        edit draft,
      ),
    }
  } catch problem {
    _ = @end(ticket, :failed(problem.message))
    fail problem
  }

  @record(:changed(ticket, :record(step)))
  if executor.picked_voucher(statement, step.answer, @state.tables) { @hold(ticket, draft) }
  step
}

// A sale holds only its voucher, so others may have changed the rest of what it saw. It's replayed
// here, and commits the changes of that replay. That makes it as if the whole sale had run alone,
// at this moment.
pub fn Engine.commit(edit self, ticket: Ticket) -> Verdict {
  // A commit that comes late or comes twice changes nothing.
  claim if (old @state.sales).standing(ticket) is not :live { identical(self, old self) }
  claim fails == ((old @state.sales).standing(ticket) is :blocked)

  // The verdict is true.
  claim if succeeds {
    @state.sales.standing(ticket)
      == if result is :committed { Standing.committed } else { Standing.blocked }
  }

  // A live attempt commits just if its answers still hold.
  claim if (old @state.sales).standing(ticket) is :live {
    succeeds and is_commit(result, ticket.sale, old @state, @state)
  }

  // Whatever the sale's statements are, the marked tables lose one row at most.
  claim tables.lose_at_most_one_voucher(old @state.tables, @state.tables)

  // That row's key is then sold.
  claim tables.sell_each_lost_voucher(old @state.tables, @state.tables)

  if @state.sales.standing(ticket) is :committed { return :committed }
  @check_live(ticket)
  match @replay(ticket.sale) {
    :matched(draft) => {
      proof hold_rules.spared_rows_stay(draft, @state.sales.holds, ticket.sale)
      @record(:changed(ticket, :commit(draft.writes())))
      :committed
    }
    :differed(difference) => @end(ticket, :differed(difference))
  }
}

// Notes that the client has sent a commit that the network is holding up, for `deliver`.
pub fn Engine.delay_commit(edit self, ticket: Ticket) {
  if @state.sales.standing(ticket) is :live { @record(:changed(ticket, :send_commit)) }
}

// A delayed commit message arrives, perhaps not for the first time.
pub fn Engine.deliver(edit self, ticket: Ticket) -> Verdict {
  claim if (old @state.sales).standing(ticket) is :blocked { fails }

  // A commit that was sent is treated as if it had come at once, if its attempt is still live.
  // Any other changes nothing.
  claim if (old @state.sales).standing(ticket) is :live
      and (old @state.sales).by_name[ticket.sale].status is :commit_sent {
    succeeds and is_commit(result, ticket.sale, old @state, @state)
  } else {
    identical(self, old self)
  }

  claim if succeeds {
    @state.sales.standing(ticket)
      == if result is :committed { Standing.committed } else { Standing.blocked }
  }

  claim tables.lose_at_most_one_voucher(old @state.tables, @state.tables)
  claim tables.sell_each_lost_voucher(old @state.tables, @state.tables)

  is_unsent = match @state.sales.standing(ticket) {
    :unknown => true
    :live => @sale(ticket.sale).status is not :commit_sent
    :committed | :blocked => false
  }

  if is_unsent { fail Refusal.no_commit_sent(ticket) }
  @commit(ticket)
}

pub fn Engine.roll_back(edit self, ticket: Ticket) {
  @check_live(ticket)
  _ = @end(ticket, :rolled_back)
}

// The owner gives up an attempt, whatever its vendor is doing.
pub fn Engine.abandon(edit self, ticket: Ticket) {
  claim succeeds == ((old @state.sales).standing(ticket) is :live)
  claim if succeeds { @state.sales.standing(ticket) is :blocked } else { identical(self, old self) }

  if @state.sales.standing(ticket) is :unknown { fail Refusal.not_begun(ticket) }
  @check_live(ticket)
  _ = @end(ticket, :abandoned)
}
