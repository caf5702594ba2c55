// Carries out a script's commands, and keeps each vendor's connection.
import ./engine { Engine, Opening, Refusal }
import ./formulas { Problem }
import ./replies { Reply }
import ./sales { Ticket }
import ./script { Command, Delivery, Request }
import ./tables { Draft }

// A connection is all that an interruption loses. The engine has the rest.
type Connection { ticket: Ticket, draft: Draft }

pub type Sessions { connections: Map<Text, Connection> }

pub fn Sessions.new() -> Sessions { Sessions { connections: Map() } }

pub fn Sessions.perform(edit self, command: Command, edit database: Engine) -> Reply {
  match command {
    :sql(:create(schema)) => {
      database.create_table(schema) catch problem { return replies.error(problem.message) }
      Reply { text: "created {schema.name}" }
    }
    :sql(:statement(statement)) => {
      replies.answer(database.run_alone(statement)) catch problem { replies.error(problem.message) }
    }
    :deliver(ticket) => deliver(ticket, edit database) catch reason { replies.refusal(reason) }
    :request(vendor, request) => {
      reply = @serve(vendor, request, edit database) catch reason { replies.refusal(reason) }
      Reply { ..reply, text: "{vendor}: {reply.text}" }
    }
  }
}

// The connection is taken away first, and only put back by a request that leaves the sale going.
// So after anything has gone wrong, the vendor's next lines can't land in the wrong sale.
fn Sessions.serve(edit self, vendor: Str, request: Request, edit database: Engine) -> Reply {
  held = @connections.swap_remove(vendor)
  match request {
    :begin(name) => @connect(vendor, database.begin(name, vendor), database)
    :resume(name) => @connect(vendor, database.resume(name, vendor), database)
    :disconnect => Reply { text: "disconnected" }
    :execute(text, statement) => {
      var connection = held else return replies.not_in_a_sale()
      ticket = connection.ticket
      answer = database.execute(ticket, text, statement, edit connection.draft) catch Problem(e) {
        return replies.ended(ticket, database.sale(ticket.sale), :failed(e.message))
      }

      @connections[vendor] = connection
      replies.answer(answer)
    }
    :commit(delivery) => {
      ticket = held?.ticket else return replies.not_in_a_sale()
      commit(ticket, delivery, edit database)
    }
    :roll_back => {
      ticket = held?.ticket else return replies.not_in_a_sale()
      database.roll_back(ticket)
      replies.news(ticket, "rolled back")
    }
  }
}

fn Sessions.connect(edit self, vendor: Str, take opening: Opening, database: Engine) -> Reply {
  match take opening {
    :began(ticket) => {
      @connections[vendor] = Connection { ticket, draft: Draft.new() }
      replies.news(ticket, "began")
    }
    :resumed(ticket, draft) => {
      @connections[vendor] = Connection { ticket, draft }
      replies.resumed(ticket, database.sale(ticket.sale))
    }
    // It stays connected, so that a script can say `commit` without knowing what it will find.
    :settled(ticket, :committed) => {
      @connections[vendor] = Connection { ticket, draft: Draft.new() }
      replies.found_committed(ticket, database.sale(ticket.sale))
    }
    :settled(ticket, :ended(ending)) => replies.ended(ticket, database.sale(ticket.sale), ending)
  }
}

fn commit(ticket: Ticket, delivery: Delivery, edit database: Engine) -> Reply {
  match delivery {
    :prompt => {
      verdict = database.commit(ticket)
      return replies.verdict(ticket, database.sale(ticket.sale), verdict)
    }
    // A refusal is lost like any other reply.
    :unanswered => _ = database.commit(ticket) catch Refusal(_) {}
    :delayed => database.delay_commit(ticket)
  }

  replies.news(ticket, "sent its commit and lost the connection")
}

fn deliver(ticket: Ticket, edit database: Engine) -> Reply {
  verdict = database.deliver(ticket)
  replies.verdict(ticket, database.sale(ticket.sale), verdict)
}
