// Carries out a script's commands.
import ./engine { Engine }
import ./replies { Reply }
import ./script { Command }

pub fn perform(command: Command, edit database: Engine) -> Reply {
  match command {
    :sql(:create(schema)) => {
      database.create_table(schema) catch problem { return replies.error(problem.message) }
      Reply { text: "created {schema.name}" }
    }
    :sql(:statement(statement)) => {
      replies.answer(database.run_alone(statement)) catch problem { replies.error(problem.message) }
    }
  }
}
