// vend DATABASE [SCRIPT]
//
// Carries out a script a line at a time. Each line is one turn at the journal, so several runs can
// share a database.
import cli
import io
import system
import ./engine { Engine }
import ./executor
import ./journal { Journal }
import ./replies { Reply }
import ./script { Command }
import ./sessions { Sessions }
import ./tables

// Runs a script of sales against the database in a folder, which is created if it's missing.
data Options {
  database: cli.File,
  script: cli.FileOrDash?,  // standard input, if it's left out
}

Options is cli.Cli { database as "DATABASE", script as "SCRIPT" }

// There's no way to change a table but through an event that the engine has checked.
claim never uses tables.Tables.apply except [Engine.load, Engine.record]
claim never uses tables.Tables.mark except [Engine.load, Engine.record]
claim never uses tables.Tables.note_sold except [Engine.load, Engine.record]

// Nor is there a way to add to a sale without the checks in `serve`.
claim never uses Engine.execute except [sessions.Session.serve]

// Only a statement outside any sale is free to pick several vouchers.
claim never uses executor.run except [executor.run_in_sale, Engine.run_alone]

// The journal is only cut where that's reported.
claim never uses io.Appender.cut_to except [Journal.start_turn]

const byte_order_mark = "\u{feff}"

// Why a script was stopped.
data Stop { exit_code: u8, message: Text }

fn bad_script(message: Str) -> Stop { Stop { exit_code: 2, message } }
fn lost(message: Str) -> Stop { Stop { exit_code: 3, message } }

fn unusable(reason: journal.Unusable) -> Stop {
  lost(match reason {
    :not_a_journal => "the file named journal isn't one of this program's"
    :damaged(offset) => "the journal is damaged at byte {offset}"
    :replaced => "the journal was replaced or cut short while it was in use"
    :unsynced => "another run couldn't sync the journal; start this one again"
    :unreported => "the journal has a torn end, and the warning of it couldn't be written"
  })
}

type Run { log: Journal, database: Engine, vendors: Sessions }
  // No change is left over from one turn to the next.
  claim @database.is_saved()

// After a failure, the engine may hold changes that the journal doesn't, so the run has to stop.
fn Run.take_turn(edit self, command: Command) -> Reply {
  claim if succeeds { Journal.finish_turn returned _ }

  // The command runs during the turn, and the journal is given a record of all that it changed.
  claim before Sessions.perform(_, _, database) {
    Journal.start_turn returned _
      and not Journal.finish_turn called
      and identical(database.saved, database.state)
  }

  claim before Journal.finish_turn(_, _, record) {
    last Sessions.perform(_, _, database) returned _
      and if record is some(bytes) {
        engine.leads_to(database.saved, bytes, database.state)
      } else {
        identical(database.saved, database.state)
      }
  }

  turn = @log.start_turn(record => @database.load(record))
  reply = @vendors.perform(command, edit @database)
  @log.finish_turn(turn, @database.take_unsaved())
  reply
}

// Returns whether the reply was a good one.
fn Run.perform(edit self, command: Command) -> Bool {
  // Nothing is reported until it's in the journal.
  claim before io.write_stdout(_) { Journal.finish_turn returned _ }

  claim before io.write_stdout(printed) {
    last Sessions.perform returned reply and printed == "{reply.text}\n".bytes
  }

  reply = @take_turn(command) catch failure {
    fail match failure {
      journal.Unusable(reason) => unusable(reason)
      engine.BadRecord(_) => lost("the journal has a record that this version can't use")
      io.Error(e) => lost("{e}")
    }
  }

  io.write_stdout("{reply.text}\n") catch e { fail lost("the output is incomplete: {e}") }
  reply.is_ok
}

// The next line, and whether it had its newline, which `Reader.read_line` wouldn't tell. A CR is
// left in, since a script takes it for a space.
fn read_line(edit input: io.Reader) -> (List<u8>, Bool)? {
  start = input.position()
  bytes = try input.read_until('\n')
  has_newline = input.position() - start > bytes.size
  (bytes, has_newline)
}

// Returns whether every reply was a good one. A line that can't be read stops the script, since
// going on without it could commit part of a sale.
fn run_script(options: Options) -> Bool {
  var input = io.reader_or_stdin(options.script?.path()) catch e { fail bad_script("{e}") }
  log = journal.open(options.database.path()) catch failure {
    fail match failure {
      journal.Unusable(reason) => unusable(reason)
      io.Error(e) => lost("{e}")
    }
  }

  var run = Run { log, database: Engine.new(), vendors: Sessions.new() }, number = 0, is_ok = true
  while (read_line(edit input) catch e { fail bad_script("{e}") }) is some((raw, has_newline)) {
    number += 1
    bytes = if number == 1 and raw.strip_prefix(byte_order_mark) is some(rest) {
      rest
    } else {
      raw[..]
    }

    // Its writer may have died, and the start of a statement can do more than the whole.
    if not has_newline {
      if script.is_blank(bytes.utf8_lossy()) { break }
      fail bad_script("line {number}: it has no newline")
    }

    line = bytes.utf8() else fail bad_script("line {number}: it isn't UTF-8")
    parsed = script.parse(line) catch e { fail bad_script("line {number}: {e.message}") }
    if parsed is some(command) and not run.perform(command) { is_ok = false }
  }

  is_ok
}

fn main() -> u8 {
  options = cli.read<Options>("vend") catch e { return cli.report(e) }
  is_ok = run_script(options) catch stop {
    return io.report(stop.exit_code, "vend: {system.unquoted_line(stop.message)}")
  }

  if is_ok { 0 } else { 1 }
}
