// Carries out a script's commands, and keeps each vendor's connection.
import ./backlog { Backlog }
import ./drafts { Draft }
import ./engine { Engine, Opening, Refusal }
import ./formulas { Problem }
import ./progress { Mismatch, Progress }
import ./replies { Reply }
import ./sales { Standing, Ticket }
import ./script { Command, Delivery, Request }
import ./statements { Statement }

// A connection is all that an interruption loses.
type Connection { ticket: Ticket, draft: Draft }

type Session {
  vendor: Text,
  connection: Connection? = none,
  progress: Map<Text, Progress> = Map(),  // by sale
  backlog: Backlog = Backlog.new(),
}

pub type Sessions { by_vendor: Map<Text, Session> }

pub fn Sessions.new() -> Sessions { Sessions { by_vendor: Map() } }

pub fn Sessions.perform(edit self, command: Command, edit database: Engine) -> Reply {
  // Whatever it changes is left for the caller to save.
  claim identical(database.saved, old database.saved)

  // A vendor's statement reaches the engine as it was written, and its reply comes back unchanged.
  claim before Engine.execute(_, _, text, statement, _) {
    command is :request(_, request) and request == :execute(text, statement)
  }

  claim if command is :request(vendor, _) {
    every Session.serve returned reply { result.text == "{vendor}: {reply.text}" }
  }

  // A blocked attempt's statement is never answered, and its vendor is told why.
  claim if command is :request(vendor, :execute(_, _))
      and (old @by_vendor).get(vendor) is some(session)
      and session.connection is some(connection)
      and (old database).state.sales.standing(connection.ticket) is :blocked {
    not result.is_ok
      and result.text == "{vendor}: {replies.refusal(:blocked(connection.ticket)).text}"
  }

  // A late commit can't act for a later attempt, and it's reported as good just if its own
  // committed.
  claim if command is :deliver(ticket) {
    result.is_ok == (database.state.sales.standing(ticket) is :committed)
      and ((old database).state.sales.standing(ticket) is :live
        or identical(database, old database))
  }

  // An attempt is reported as abandoned just if it was live, and then it's blocked.
  claim if command is :abandon(ticket) {
    result.is_ok == ((old database).state.sales.standing(ticket) is :live)
      and if result.is_ok {
        database.state.sales.standing(ticket) is :blocked
      } else {
        identical(database, old database)
      }
  }

  // A mark is reported as good just if it has been made.
  claim if command is :sql(:mark(table)) {
    result.is_ok == database.state.tables.holds_vouchers(table)
  }

  // A setting that's reported as good is of a number that's unused and comes next. Any other
  // changes nothing.
  claim if command is :sql(:set_sequence(name, next)) {
    if result.is_ok {
      database.state.sequences.latest(name) == next - 1
        and not database.state.sequences.has_given(name, next)
    } else {
      identical(database, old database)
    }
  }

  match command {
    :sql(:create(schema)) => {
      database.create_table(schema) catch problem { return replies.error(problem.message) }
      Reply { text: "created {schema.name}" }
    }
    :sql(:mark(table)) => {
      database.mark_table(table) catch problem { return replies.error(problem.message) }
      Reply { text: "{table} holds vouchers" }
    }
    :sql(:set_sequence(name, next)) => {
      database.set_sequence(name, next) catch problem { return replies.error(problem.message) }
      Reply { text: "{name} goes on from {next}" }
    }
    :sql(:statement(statement)) => {
      replies.answer(database.run_alone(statement)) catch problem { replies.error(problem.message) }
    }
    :deliver(ticket) => deliver(ticket, edit database) catch reason { replies.refusal(reason) }
    :abandon(ticket) => {
      database.abandon(ticket) catch reason { return replies.refusal(reason) }
      replies.news(ticket, "abandoned")
    }
    :list_sales(vendor) => replies.open_sales(database.state.sales.listings(vendor))
    :request(vendor, request) => {
      edit session = @by_vendor.get_or_insert(vendor, Session { vendor })
      reply = session.serve(request, edit database) catch failure {
        match failure {
          Refusal(reason) => replies.refusal(reason)
          Mismatch(reason) => replies.mismatch(reason)
        }
      }

      Reply { ..reply, text: "{vendor}: {reply.text}" }
    }
  }
}

// If it's connected, its copy of the sale's record is the same as the engine's.
spec fn Session.agrees_with(self, database: Engine) -> Bool {
  name = @connection?.ticket.sale else return true
  @progress.get(name) is some(place)
    and database.state.sales.by_name.get(name) is some(sale)
    and place.steps == sale.steps
}

spec fn Session.is_live(self, database: Engine) -> Bool {
  @connection is some(connection) and database.state.sales.standing(connection.ticket) is :live
}

// The script has been answered for each statement that it sent, and for each in its copy.
spec fn Session.is_caught_up(self, ticket: Ticket) -> Bool {
  @progress.get(ticket.sale) is some(place)
    and place.position == place.steps.size
    and @backlog.owed(ticket.sale).is_empty()
}

// The connection is taken away first, and only put back by a request that leaves the sale going.
// So after anything has gone wrong, the vendor's next lines can't land in the wrong sale.
fn Session.serve(edit self, request: Request, edit database: Engine) -> Reply {
  // A script that didn't begin a sale skips the whole record that it finds, and that's never
  // forgotten while it keeps its place.
  claim every name, place in @progress {
    if request is not :begin(begun) or begun != name {
      if (old @progress).get(name) is some(earlier) {
        place.skipped() == earlier.skipped()
      } else {
        database.state.sales.by_name.get(name) is some(sale) and place.skipped() == sale.steps
      }
    }
  }

  // No statement that it skipped is run a second time.
  claim before Engine.execute(_, ticket, _, statement, _) {
    (old @progress).get(ticket.sale) is some(place)
      and every step in place.skipped() { not progress.repeats(statement, step) }
  }

  // The answer that a vendor is shown is the one in the record, at the script's place in it.
  claim if request is :execute(text, _) and succeeds and result.is_ok {
    @connection is some(connection)
      and (old @progress).get(connection.ticket.sale) is some(earlier)
      and @progress.get(connection.ticket.sale) is some(place)
      and place.position == earlier.position + 1
      and place.steps[earlier.position].text == text
      and result == replies.answer(place.steps[earlier.position].answer)
  }

  // A statement is refused as blocked just if its attempt is, even if the record has its answer.
  claim if request is :execute(_, _) and (old @connection) is some(connection) {
    (fails Refusal.blocked(ticket) and ticket == connection.ticket)
      == ((old database).state.sales.standing(connection.ticket) is :blocked)
  }

  claim if request is :begin(_) | :resume(_) or (old self).agrees_with(old database) {
    @agrees_with(database)
  }

  claim if request is :begin(name) | :resume(name) {
    @backlog.sale == name
  } else {
    @backlog.sale == (old @backlog).sale
  }

  // A statement that isn't answered is owed to the sale that the vendor last named. If it hasn't
  // named one, that could be any.
  claim if request is :execute(text, _) and not (succeeds and result.is_ok) {
    every name: Text {
      if @backlog.sale is none or @backlog.sale == name { @backlog.owed(name).has(text) }
    }
  }

  // It stays owed until it's answered in that sale, or the script says `begin`. If it could have
  // been for any sale, it's owed to the first that's named.
  claim every name: Text {
    every owed in (old @backlog).owed(name) {
      @backlog.owed(name).has(owed) or match request {
        :execute(text, _) =>
          text == owed and succeeds and result.is_ok and @connection?.ticket.sale == name
        :begin(named) => named == name or (old @backlog).sale is none
        :resume(named) => named != name and (old @backlog).sale is none
        else => false
      }
    }
  }

  // A commit is only sent for all that the script has asked for, and no more.
  claim before Engine.commit(_, ticket) { (old self).is_caught_up(ticket) }
  claim before Engine.delay_commit(_, ticket) { (old self).is_caught_up(ticket) }

  // Then it does reach the engine. So does a run's first `resume` of a sale.
  claim if request is :commit(:prompt | :unanswered)
      and (old @connection) is some(connection)
      and (old self).is_caught_up(connection.ticket) {
    Engine.commit(_, connection.ticket) called
  }

  claim if request is :resume(name) and not (old @progress).has(name) {
    Engine.resume(_, name, old @vendor) called
  }

  // A vendor whose attempt is over changes nothing until it connects again.
  claim if request is not :begin(_) | :resume(_) and not (old self).is_live(old database) {
    identical(database, old database)
  }

  // It gets a good reply to a commit or a rollback only if that has happened.
  claim if succeeds and result.is_ok and request is :commit(:prompt) | :roll_back {
    (old @connection) is some(connection)
      and database.state.sales.standing(connection.ticket)
        == if request is :roll_back { Standing.blocked } else { Standing.committed }
  }

  held = @connection.take()
  match request {
    :begin(name) => @begin(name, edit database)
    :resume(name) => @resume(name, edit database)
    :disconnect => Reply { text: "disconnected" }
    :execute(text, statement) => {
      @backlog.note_sent(text)
      @execute(held else return replies.not_in_a_sale(), text, statement, edit database)
    }
    :commit(delivery) => {
      ticket = held?.ticket else return replies.not_in_a_sale()
      @progress[ticket.sale].check_caught_up(@backlog.owed(ticket.sale))
      reply = commit(ticket, delivery, edit database)
      if database.state.sales.standing(ticket) is :committed {
        _ = @progress.swap_remove(ticket.sale)
      }

      reply
    }
    :roll_back => {
      ticket = held?.ticket else return replies.not_in_a_sale()
      database.roll_back(ticket)
      replies.news(ticket, "rolled back")
    }
  }
}

fn Session.begin(edit self, name: Str, edit database: Engine) -> Reply {
  claim if (old @connection) is none { @agrees_with(database) }

  @backlog.turn_to(name)
  opening = database.begin(name, @vendor)
  @backlog.forget(name)
  @progress[name] = Progress.at_start(database.sale(name).steps)
  @connect(opening, database)
}

fn Session.resume(edit self, name: Str, edit database: Engine) -> Reply {
  claim if (old @connection) is none { @agrees_with(database) }

  @backlog.turn_to(name)
  if edit @progress.get(name) is some(place) { place.follow(database.sale(name).steps) }
  opening = database.resume(name, @vendor)
  if not @progress.has(name) { @progress[name] = Progress.at_end(database.sale(name).steps) }
  @connect(opening, database)
}

fn Session.connect(edit self, take opening: Opening, database: Engine) -> Reply {
  match take opening {
    :began(ticket) => {
      @connection = Connection { ticket, draft: Draft.new() }
      replies.news(ticket, "began")
    }
    :resumed(ticket, draft) => {
      @connection = Connection { ticket, draft }
      replies.resumed(ticket, database.sale(ticket.sale))
    }
    // It stays connected, so that a script can say `commit` without knowing what it will find.
    :settled(ticket, :committed) => {
      @connection = Connection { ticket, draft: Draft.new() }
      replies.found_committed(ticket, database.sale(ticket.sale))
    }
    :settled(ticket, :ended(ending)) => replies.ended(ticket, database.sale(ticket.sale), ending)
  }
}

fn Session.execute(
  edit self,
  take connection: Connection,
  text: Str,
  statement: Statement,
  edit database: Engine,
) -> Reply {
  // Each answer moves the script on by one step.
  claim if succeeds and result.is_ok {
    name = (old connection).ticket.sale
    @progress[name].position == (old @progress)[name].position + 1
  }

  claim (fails Refusal.blocked(refused) and refused == (old connection).ticket)
    == ((old database).state.sales.standing((old connection).ticket) is :blocked)

  // Only an answer takes anything off the backlog.
  claim if not (succeeds and result.is_ok) { identical(@backlog, old @backlog) }

  ticket = copy connection.ticket

  // The record may show a voucher that's now another sale's, so it mustn't answer from there.
  if database.state.sales.standing(ticket) is :blocked { fail Refusal.blocked(ticket) }
  edit place = @progress[ticket.sale]
  answer = place.repeat(text, @backlog.owed(ticket.sale)) else {
    database.check_live(ticket)
    place.check_new(statement)
    step = database.execute(ticket, text, statement, edit connection.draft) catch Problem(e) {
      return replies.ended(ticket, database.sale(ticket.sale), :failed(e.message))
    }

    place.add(step)
    step.answer
  }

  @backlog.note_answered(ticket.sale, text)
  @connection = connection
  replies.answer(answer)
}

fn commit(ticket: Ticket, delivery: Delivery, edit database: Engine) -> Reply {
  match delivery {
    :prompt => {
      verdict = database.commit(ticket)
      return replies.verdict(ticket, database.sale(ticket.sale), verdict)
    }
    // A refusal is lost like any other reply.
    :unanswered => _ = database.commit(ticket) catch Refusal(_) {}
    :delayed => database.delay_commit(ticket)
  }

  replies.news(ticket, "sent its commit and lost the connection")
}

fn deliver(ticket: Ticket, edit database: Engine) -> Reply {
  verdict = database.deliver(ticket)
  replies.verdict(ticket, database.sale(ticket.sale), verdict)
}
