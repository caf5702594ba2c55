// Carries out a script's commands, and keeps each vendor's connection.
import ./backlog { Backlog }
import ./drafts { Draft }
import ./engine { Engine, Opening, Refusal }
import ./formulas { Problem }
import ./progress { Mismatch, Progress }
import ./replies { Reply }
import ./sales { Standing, Ticket }
import ./script { Command, Delivery, Request }
import ./statements { Statement }

// The comments on the claims of `perform` and `serve` name the rules in README.md that they carry.
// The terms that they use are in this part.
part session_rules

// A connection is all that an interruption loses.
type Connection { ticket: Ticket, draft: Draft }

type Session {
  vendor: Text,
  connection: Connection? = none,
  progress: Map<Text, Progress> = Map(),  // by sale
  backlog: Backlog = Backlog.new(),
}

pub type Sessions { by_vendor: Map<Text, Session> }

pub fn Sessions.new() -> Sessions { Sessions { by_vendor: Map() } }

pub fn Sessions.perform(edit self, command: Command, edit database: Engine) -> Reply {
  // Saving: whatever it changes is left for the caller to save.
  claim identical(database.saved, old database.saved)

  // Recorded answers
  claim before Engine.execute(_, _, text, statement, _) {
    command is :request(_, request) and request == :execute(text, statement)
  }

  claim if command is :request(vendor, _) {
    every Session.serve returned reply { result.text == "{vendor}: {reply.text}" }
  }

  // Blocked statements
  claim if command is :request(vendor, :execute(_, _))
      and (old @by_vendor).get(vendor) is some(session)
      and session.blocked_attempt(old database) is some(ticket) {
    not result.is_ok and result.text == "{vendor}: {replies.refusal(:blocked(ticket)).text}"
  }

  // Late lines and True reports
  claim if command is :deliver(ticket) { changes_only_if_live(ticket, old database, database) }
  claim if command is :deliver(ticket) { reports_delivery(result, ticket, database) }

  // Abandoning
  claim if command is :abandon(ticket) {
    reports_abandoning(result, ticket, old database, database)
  }

  // Marks
  claim if command is :sql(:mark(table)) {
    result.is_ok == database.state.tables.holds_vouchers(table)
  }

  // Settings
  claim if command is :sql(:set_sequence(name, next)) {
    reports_setting(result, name, next, old database, database)
  }

  match command {
    :sql(:create(schema)) => {
      database.create_table(schema) catch problem { return replies.error(problem.message) }
      Reply { text: "created {schema.name}" }
    }
    :sql(:mark(table)) => {
      database.mark_table(table) catch problem { return replies.error(problem.message) }
      Reply { text: "{table} holds vouchers" }
    }
    :sql(:set_sequence(name, next)) => {
      database.set_sequence(name, next) catch problem { return replies.error(problem.message) }
      Reply { text: "{name} goes on from {next}" }
    }
    :sql(:statement(statement)) => {
      replies.answer(database.run_alone(statement)) catch problem { replies.error(problem.message) }
    }
    :deliver(ticket) => deliver(ticket, edit database) catch reason { replies.refusal(reason) }
    :abandon(ticket) => {
      database.abandon(ticket) catch reason { return replies.refusal(reason) }
      replies.news(ticket, "abandoned")
    }
    :list_sales(vendor) => replies.open_sales(database.state.sales.listings(vendor))
    :request(vendor, request) => {
      edit session = @by_vendor.get_or_insert(vendor, Session { vendor })
      reply = session.serve(request, edit database) catch failure {
        match failure {
          Refusal(reason) => replies.refusal(reason)
          Mismatch(reason) => replies.mismatch(reason)
        }
      }

      Reply { ..reply, text: "{vendor}: {reply.text}" }
    }
  }
}

// The connection is taken away first, and only put back by a request that leaves the sale going.
// So after anything has gone wrong, the vendor's next lines can't land in the wrong sale.
fn Session.serve(edit self, request: Request, edit database: Engine) -> Reply {
  spec is_connecting = request is :begin(_) | :resume(_)

  // Late lines
  claim is_connecting or (old self).is_live(old database) or identical(database, old database)

  // True reports
  claim if succeeds and result.is_ok { was_carried_out(request, old self, database) }

  // Resuming
  claim if request is :resume(name) and not (old @progress).has(name) {
    Engine.resume(_, name, old @vendor) called
  }

  // Recorded answers
  claim if request is :execute(text, _) and succeeds and result.is_ok {
    shows_recorded_answer(result, text, old self, self)
  }

  // Running again
  claim if is_connecting or (old self).agrees_with(old database) { @agrees_with(database) }

  // Blocked statements, even if the record has the answer
  claim if request is :execute(_, _) and (old @connection) is some(connection) {
    (fails Refusal.blocked(ticket) and ticket == connection.ticket)
      == ((old self).blocked_attempt(old database) is not none)
  }

  // No repeats
  claim keeps_skipped(request, old self, self, database)
  claim before Engine.execute(_, ticket, _, statement, _) { (old self).is_new(ticket, statement) }

  // Complete commits
  claim follows_named_sale(request, old @backlog, @backlog)
  claim if request is :execute(text, _) and not (succeeds and result.is_ok) { @owes(text) }
  claim keeps_owed(request, succeeds and result.is_ok, old @backlog, self) by { cases request }
  claim before Engine.commit(_, ticket) { (old self).is_caught_up(ticket) }
  claim before Engine.delay_commit(_, ticket) { (old self).is_caught_up(ticket) }
  claim if request is :commit(:prompt | :unanswered) { (old self).commits_if_caught_up() }

  held = @connection.take()
  match request {
    :begin(name) => @begin(name, edit database)
    :resume(name) => @resume(name, edit database)
    :disconnect => Reply { text: "disconnected" }
    :execute(text, statement) => {
      @backlog.note_sent(text)
      @execute(held else return replies.not_in_a_sale(), text, statement, edit database)
    }
    :commit(delivery) => {
      ticket = held?.ticket else return replies.not_in_a_sale()
      @progress[ticket.sale].check_caught_up(@backlog.owed(ticket.sale))
      reply = commit(ticket, delivery, edit database)
      if database.state.sales.standing(ticket) is :committed {
        _ = @progress.swap_remove(ticket.sale)
      }

      reply
    }
    :roll_back => {
      ticket = held?.ticket else return replies.not_in_a_sale()
      database.roll_back(ticket)
      replies.news(ticket, "rolled back")
    }
  }
}

fn Session.begin(edit self, name: Str, edit database: Engine) -> Reply {
  claim if (old @connection) is none { @agrees_with(database) }

  @backlog.turn_to(name)
  opening = database.begin(name, @vendor)
  @backlog.forget(name)
  @progress[name] = Progress.at_start(database.sale(name).steps)
  @connect(opening, database)
}

fn Session.resume(edit self, name: Str, edit database: Engine) -> Reply {
  claim if (old @connection) is none { @agrees_with(database) }

  @backlog.turn_to(name)
  if edit @progress.get(name) is some(place) { place.follow(database.sale(name).steps) }
  opening = database.resume(name, @vendor)
  if not @progress.has(name) { @progress[name] = Progress.at_end(database.sale(name).steps) }
  @connect(opening, database)
}

fn Session.connect(edit self, take opening: Opening, database: Engine) -> Reply {
  match take opening {
    :began(ticket) => {
      @connection = Connection { ticket, draft: Draft.new() }
      replies.news(ticket, "began")
    }
    :resumed(ticket, draft) => {
      @connection = Connection { ticket, draft }
      replies.resumed(ticket, database.sale(ticket.sale))
    }
    // It stays connected, so that a script can say `commit` without knowing what it will find.
    :settled(ticket, :committed) => {
      @connection = Connection { ticket, draft: Draft.new() }
      replies.found_committed(ticket, database.sale(ticket.sale))
    }
    :settled(ticket, :ended(ending)) => replies.ended(ticket, database.sale(ticket.sale), ending)
  }
}

fn Session.execute(
  edit self,
  take connection: Connection,
  text: Str,
  statement: Statement,
  edit database: Engine,
) -> Reply {
  // Each answer moves the script on by one step.
  claim if succeeds and result.is_ok {
    name = (old connection).ticket.sale
    @progress[name].position == (old @progress)[name].position + 1
  }

  claim (fails Refusal.blocked(refused) and refused == (old connection).ticket)
    == ((old database).state.sales.standing((old connection).ticket) is :blocked)

  // Only an answer takes anything off the backlog.
  claim if not (succeeds and result.is_ok) { identical(@backlog, old @backlog) }

  ticket = copy connection.ticket

  // The record may show a voucher that's now another sale's, so it mustn't answer from there.
  if database.state.sales.standing(ticket) is :blocked { fail Refusal.blocked(ticket) }
  edit place = @progress[ticket.sale]
  answer = place.repeat(text, @backlog.owed(ticket.sale)) else {
    database.check_live(ticket)
    place.check_new(statement)
    step = database.execute(ticket, text, statement, edit connection.draft) catch Problem(e) {
      return replies.ended(ticket, database.sale(ticket.sale), :failed(e.message))
    }

    place.add(step)
    step.answer
  }

  @backlog.note_answered(ticket.sale, text)
  @connection = connection
  replies.answer(answer)
}

fn commit(ticket: Ticket, delivery: Delivery, edit database: Engine) -> Reply {
  match delivery {
    :prompt => {
      verdict = database.commit(ticket)
      return replies.verdict(ticket, database.sale(ticket.sale), verdict)
    }
    // A refusal is lost like any other reply.
    :unanswered => _ = database.commit(ticket) catch Refusal(_) {}
    :delayed => database.delay_commit(ticket)
  }

  replies.news(ticket, "sent its commit and lost the connection")
}

fn deliver(ticket: Ticket, edit database: Engine) -> Reply {
  verdict = database.deliver(ticket)
  replies.verdict(ticket, database.sale(ticket.sale), verdict)
}
