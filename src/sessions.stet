// Carries out a script's commands, and keeps each vendor's connection.
import ./engine { Engine, Refusal }
import ./formulas { Problem }
import ./replies { Reply }
import ./sales { Ticket }
import ./script { Command, Request }
import ./tables { Draft }

// A connection is all that an interruption loses. The engine has the rest.
type Connection { ticket: Ticket, draft: Draft }

pub type Sessions { connections: Map<Text, Connection> }

pub fn Sessions.new() -> Sessions { Sessions { connections: Map() } }

pub fn Sessions.perform(edit self, command: Command, edit database: Engine) -> Reply {
  match command {
    :sql(:create(schema)) => {
      database.create_table(schema) catch problem { return replies.error(problem.message) }
      Reply { text: "created {schema.name}" }
    }
    :sql(:statement(statement)) => {
      replies.answer(database.run_alone(statement)) catch problem { replies.error(problem.message) }
    }
    :request(vendor, request) => {
      reply = @serve(vendor, request, edit database) catch reason { replies.refusal(reason) }
      Reply { ..reply, text: "{vendor}: {reply.text}" }
    }
  }
}

// The connection is taken away first, and only put back by a request that leaves the sale going.
// So after anything has gone wrong, the vendor's next lines can't land in the wrong sale.
fn Sessions.serve(edit self, vendor: Str, request: Request, edit database: Engine) -> Reply {
  held = @connections.swap_remove(vendor)
  if request is :begin(name) {
    ticket = database.begin(name, vendor)
    @connections[vendor] = Connection { ticket, draft: Draft.new() }
    return replies.news(ticket, "began")
  }

  var connection = held else return replies.error("not in a sale")
  ticket = copy connection.ticket
  match request {
    :begin(_) => panic("it needs no connection")
    :execute(text, statement) => {
      answer = database.execute(ticket, text, statement, edit connection.draft) catch Problem(e) {
        return replies.ended(ticket, database.sale(ticket.sale), :failed(e.message))
      }

      @connections[vendor] = connection
      replies.answer(answer)
    }
    :commit => commit(ticket, edit database)
    :roll_back => {
      database.roll_back(ticket)
      replies.news(ticket, "rolled back")
    }
  }
}

fn commit(ticket: Ticket, edit database: Engine) -> Reply {
  match database.commit(ticket) {
    :committed => replies.news(ticket, "committed")
    :ended(ending) => replies.ended(ticket, database.sale(ticket.sale), ending)
  }
}
