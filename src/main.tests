// These tests run the real main on a simulated machine, and are about how it reads a script. Those
// on other subjects are in scenes/, and share the helpers here.
import server/scenarios {
  CommandResult, check_all_or_nothing, check_concurrent, read_file_bytes, run_command, wait,
  write_file,
}

// Ends the script's last line, and runs it.
pub fn vend(script: Str) -> CommandResult { run_command("db", input: "{script}\n") }

// A line that starts with `> ` is the script's, and the rest are what it should print.
pub fn expect_run(exit_code: u8, transcript: Str) {
  var script = "", stdout = ""
  for line in transcript.lines() {
    if line.strip_prefix("> ") is some(sent) {
      script.add("{sent}\n")
    } else {
      stdout.add("{line}\n")
    }
  }

  expect run_command("db", input: script) == CommandResult { exit_code, stdout }
}

// Sends an open run some lines, and returns its replies.
pub fn ask(run: scenarios.HostProcess, lines: Str) -> Text {
  start = run.stdout().size
  run.type_text("{lines}\n")
  wait(1s)
  "{run.stdout()[start..]}"
}

// Ends an open run's input, and returns its exit code.
pub fn finish(run: scenarios.HostProcess) -> Int? {
  run.close_input()
  run.wait_for_exit(1m)
}

// Runs the scene on a machine that has the program, and no database yet.
pub fn with_machine(scene: fn()) { scenarios.run(main, autostart: false, scene) }

// Runs the scene on a database with the tables of a shop. `db report` prints them both.
pub fn with_shop(is_stocked: Bool = true, is_marked: Bool = true, scene: fn()) {
  with_machine(() => {
    write_file("report", "select * from stock\nselect * from issued\n")
    expect_run(0, """
      > create table stock (serial int primary key, pin text not null, amount int)
      created stock
      > create table issued (sale text primary key, receipt int, pin text)
      created issued
      """)

    if is_stocked {
      expect vend("insert into stock values (1, '1111', 20), (2, '2222', 20), (3, '3333', 50)")
        == CommandResult { stdout: "3 rows\n" }
    }

    if is_marked {
      expect vend("vouchers stock") == CommandResult { stdout: "stock holds vouchers\n" }
    }

    scene()
  })
}

pub const take_pin = "delete from stock limit 1 returning pin"

// Where a sale's script stops.
pub type Stage = picked | commit_delayed | committed

// The script of a sale in that shop.
pub fn sale(name: Str, until: Stage = :committed, vendor: Str = "ann") -> Text {
  var requests: List<Text> = ["begin {name}", take_pin]
  if until is not :picked {
    requests.push("insert into issued values ('{name}', next(receipts), :pin)")
    requests.push(if until is :commit_delayed { "commit delayed" } else { "commit" })
  }

  requests.map(request => "{vendor}: {request}").join("\n")
}

pub fn journal_bytes() -> List<u8> { read_file_bytes("db/journal") else panic("it was set up") }

test "what one run saves, the next one sees" with scenarios {
  with_shop(is_marked: false, () => {
    expect vend("delete from stock where serial = 2").exit_code == 0
    stdout = "2 rows\n  serial=1 pin='1111' amount=20\n  serial=3 pin='3333' amount=50\n0 rows\n"
    expect run_command("db report") == CommandResult { stdout }
  })
}

test "a statement that fails changes nothing, and the script goes on" with scenarios {
  with_shop(is_marked: false, () => {
    expect vend("insert into stock values (4, 'a', 0), (1, 'b', 0)\nselect count(*) from stock")
      == CommandResult {
        exit_code: 1,
        stdout: "error: stock already has the key 1\n1 row\n  count=3\n",
      }

    expect vend("create table stock (k int primary key)")
      == CommandResult { exit_code: 1, stdout: "error: there is already a table stock\n" }
  })
}

test "a line that can't be read stops the script" with scenarios {
  with_shop(is_marked: false, () => {
    expect vend("\nselct 1\ndelete from stock")
      == CommandResult { exit_code: 2, stderr: "vend: line 2: expected a statement\n" }
    expect run_command("db", input: [0xff, '\n'])
      == CommandResult { exit_code: 2, stderr: "vend: line 1: it isn't UTF-8\n" }
    expect run_command("db x")
      == CommandResult { exit_code: 2, stderr: "vend: \"x\": no such file or folder\n" }
  })
}

test "whatever fails, a statement happens whole or not at all" with scenarios {
  with_shop(is_marked: false, () => {
    check_all_or_nothing("db", input: "delete from stock where serial < 3\n", reads: ["db report"])
  })
}

test "two runs that create a database at once take turns" with scenarios {
  with_machine(() => {
    write_file("create", "create table t (k int primary key)\n")
    check_concurrent("db create", "db create", reads: ["db create"])
  })
}

const example: [u8] = embed "../examples/interrupted.vend"
const example_output: [u8] = embed "../examples/interrupted.out"

test "the example prints what its .out file says" with scenarios {
  with_machine(() => {
    expect run_command("db", input: example)
      == CommandResult { exit_code: 1, stdout: example_output.utf8_lossy() }
  })
}

const readme: [u8] = embed "../README.md"

test "each run in README.md prints the block that follows it" with scenarios {
  paragraphs = readme.utf8_lossy().split_text("\n\n").map(paragraph => "\n{paragraph}\n")
  blocks = paragraphs
    .filter(paragraph => paragraph.starts_with("\n    "))
    .map(block => "{block.replace("\n    ", "\n")[1..]}")
  with_machine(() => {
    for run in 0..2 {
      typed = blocks[2 * run].strip_prefix("tmp/main tmp/shop <<'END'\n")?.strip_suffix("END\n")
      expect run_command("tmp/shop", input: typed else panic("it's a run"))
        == CommandResult { stdout: blocks[2 * run + 1] }
    }
  })
}

test "a delete that's cut off before its `where` doesn't empty the stock" with scenarios {
  with_shop(is_marked: false, () => {
    script = "select 1 as n\ninsert into stock values (4, '4444', 20)\ndelete from stock"
    expect run_command("db", input: script) == CommandResult {
      exit_code: 2,
      stdout: "1 row\n  n=1\n1 row\n",
      stderr: "vend: line 3: it has no newline\n",
    }

    expect vend("select count(*) from stock").stdout == "1 row\n  count=4\n"
  })
}

test "wherever a script is cut off, just its finished lines are carried out" with scenarios {
  set_time_limit(120s)
  lines: List<Text> = [
    "\u{feff}create table t (k text primary key)\n",
    "insert into t values ('é') -- é\r\n",
    " \t\r\n",
    "  -- é\n",
    "ann: begin s10\n",
    "ann: commit delayed\n",
    "vouchers t\n",
    "delete from t where k = ''\n",
  ]
  (done, is_file) = (each(0..lines.size), each(false, true))
  finished = lines[..done].join("")
  with_machine(() => {
    whole = run_command("whole", input: finished)
    expect whole.exit_code == 0 and whole.stdout.is_empty() == (done == 0)

    for size in 0..lines[done].size {
      rest = lines[done].bytes[..size]
      script = concat([finished.bytes, rest])
      write_file("script", script)
      cut = if is_file {
        run_command("db{size} script")
      } else {
        run_command("db{size}", input: script)
      }

      words = (rest.strip_prefix("\u{feff}") else rest).trim()
      if words.is_empty() or words.starts_with("--") {
        expect cut == whole
      } else {
        stderr = "vend: line {done + 1}: it has no newline\n"
        expect cut == CommandResult { exit_code: 2, stdout: whole.stdout, stderr }
      }

      expect read_file_bytes("db{size}/journal") == read_file_bytes("whole/journal")
    }
  })
}
