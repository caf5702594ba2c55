// What the claims in sessions.stet say. Each heading is the name of a rule in README.md.
part of sessions

// Late lines

spec fn Session.is_live(self, database: Engine) -> Bool {
  @connection is some(connection) and database.state.sales.standing(connection.ticket) is :live
}

// A late commit can't act for a later attempt.
spec fn changes_only_if_live(ticket: Ticket, before: Engine, after: Engine) -> Bool {
  before.state.sales.standing(ticket) is :live or identical(after, before)
}

// True reports

// If the request is a plain commit or a rollback, that has happened to the connection's attempt.
spec fn was_carried_out(request: Request, before: Session, database: Engine) -> Bool {
  request is not :commit(:prompt) | :roll_back
    or before.connection is some(connection)
      and database.state.sales.standing(connection.ticket)
        == if request is :roll_back { Standing.blocked } else { Standing.committed }
}

// The delivery is reported as good just if its own attempt has committed.
spec fn reports_delivery(reply: Reply, ticket: Ticket, database: Engine) -> Bool {
  reply.is_ok == (database.state.sales.standing(ticket) is :committed)
}

// Abandoning

// The attempt is reported as abandoned just if it was live, and then it's blocked.
spec fn reports_abandoning(reply: Reply, ticket: Ticket, before: Engine, after: Engine) -> Bool {
  reply.is_ok == (before.state.sales.standing(ticket) is :live)
    and if reply.is_ok {
      after.state.sales.standing(ticket) is :blocked
    } else {
      identical(after, before)
    }
}

// Settings

// A setting that's reported as good is of a number that's unused and comes next. Any other changes
// nothing.
spec fn reports_setting(
  reply: Reply,
  name: Text,
  next: Int,
  before: Engine,
  after: Engine,
) -> Bool {
  if reply.is_ok {
    after.state.sequences.latest(name) == next - 1
      and not after.state.sequences.has_given(name, next)
  } else {
    identical(after, before)
  }
}

// Recorded answers

// The reply is the record's answer to that text at the script's place, which has moved on by one.
spec fn shows_recorded_answer(reply: Reply, text: Text, before: Session, after: Session) -> Bool {
  after.connection is some(connection)
    and before.progress.get(connection.ticket.sale) is some(earlier)
    and after.progress.get(connection.ticket.sale) is some(place)
    and place.position == earlier.position + 1
    and place.steps[earlier.position].text == text
    and reply == replies.answer(place.steps[earlier.position].answer)
}

// Running again

// If it's connected, its copy of the sale's record is the same as the engine's.
spec fn Session.agrees_with(self, database: Engine) -> Bool {
  name = @connection?.ticket.sale else return true
  @progress.get(name) is some(place)
    and database.state.sales.by_name.get(name) is some(sale)
    and place.steps == sale.steps
}

// Blocked statements

// The attempt that it's connected to, if that's blocked.
spec fn Session.blocked_attempt(self, database: Engine) -> Ticket? {
  ticket = try @connection?.ticket
  if database.state.sales.standing(ticket) is :blocked { ticket } else { none }
}

// No repeats

// A script that didn't begin a sale skips the whole record that it finds, and that's never
// forgotten while it keeps its place.
spec fn keeps_skipped(request: Request, before: Session, after: Session, database: Engine) -> Bool {
  every name, place in after.progress {
    if request is not :begin(begun) or begun != name {
      if before.progress.get(name) is some(earlier) {
        place.skipped() == earlier.skipped()
      } else {
        database.state.sales.by_name.get(name) is some(sale) and place.skipped() == sale.steps
      }
    }
  }
}

// The statement repeats none of the steps that the script skipped.
spec fn Session.is_new(self, ticket: Ticket, statement: Statement) -> Bool {
  @progress.get(ticket.sale) is some(place)
    and every step in place.skipped() { not progress.repeats(statement, step) }
}

// Complete commits

// The script has been answered for each statement that it sent, and for each in its copy.
spec fn Session.is_caught_up(self, ticket: Ticket) -> Bool {
  @progress.get(ticket.sale) is some(place)
    and place.position == place.steps.size
    and @backlog.owed(ticket.sale).is_empty()
}

// Once it has caught up, its commit does reach the engine.
spec fn Session.commits_if_caught_up(self) -> Bool {
  if @connection is some(connection) and @is_caught_up(connection.ticket) {
    Engine.commit(_, connection.ticket) called
  } else {
    true
  }
}

// The backlog is turned to the sale that the vendor last named.
spec fn follows_named_sale(request: Request, before: Backlog, after: Backlog) -> Bool {
  if request is :begin(name) | :resume(name) {
    after.sale == name
  } else {
    after.sale == before.sale
  }
}

// The text is owed to the sale that the vendor last named. If it hasn't named one, that could be
// any.
spec fn Session.owes(self, text: Text) -> Bool {
  every name: Text {
    if @backlog.sale is none or @backlog.sale == name { @backlog.owed(name).has(text) }
  }
}

// A statement stays owed until it's answered in that sale, or the script says `begin`. If it could
// have been for any sale, it's owed to the first that's named.
spec fn keeps_owed(request: Request, is_answered: Bool, before: Backlog, after: Session) -> Bool {
  every name: Text {
    every owed in before.owed(name) {
      after.backlog.owed(name).has(owed) or match request {
        :execute(text, _) => text == owed and is_answered and after.connection?.ticket.sale == name
        :begin(named) => named == name or before.sale is none
        :resume(named) => named != name and before.sale is none
        else => false
      }
    }
  }
}
