// A journal that is damaged, torn or replaced.
import server/scenarios { CommandResult, run_command, start_command, write_file }
import ../main { ask, finish, journal_bytes, sale, vend, with_machine, with_shop }

fn damage_report(offset: Int) -> CommandResult {
  CommandResult { exit_code: 3, stderr: "vend: the journal is damaged at byte {offset}\n" }
}

fn cut_warning(count: Int) -> Text { "vend: cut {count} bytes off the end of the journal\n" }

const foreign_file_report = CommandResult {
  exit_code: 3,
  stderr: "vend: the file named journal isn't one of this program's\n",
}

test "a damaged journal stops the script" with scenarios {
  with_shop(is_marked: false, () => {
    var bytes = journal_bytes()
    bytes[30] ^= 1
    write_file("db/journal", bytes)
    expect run_command("db report") == damage_report(15)
  })
}

test "a PIN that's made longer in the file doesn't erase the sale after it" with scenarios {
  with_shop(() => {
    start = journal_bytes().size
    expect vend("insert into stock values (4, '444', 20)\n{sale("s1")}").exit_code == 0
    edited = journal_bytes().replace("444", "4444")
    write_file("db/journal", edited)

    expect vend("sales") == damage_report(start)
    expect journal_bytes() == edited
  })
}

test "wherever a byte is added or lost before the last record, the journal is left as it is"
    with scenarios {
  set_time_limit(120s)
  with_shop(() => {
    _ = vend("insert into stock values (4, '4444', 20)\n{sale("s1")}\n{sale("s2")}")
    _ = vend(sale("s3", until: :commit_delayed))
    last_record = journal_bytes().size
    _ = vend("deliver s3 1")
    (whole, is_added) = (journal_bytes(), each(false, true))
    for at in "vend journal 1\n".size..last_record {
      var bytes = copy whole
      if is_added { bytes.insert(at + 1, '3') } else { _ = bytes.remove(at) }
      write_file("db/journal", bytes)
      refused = vend("sales")
      expect refused.exit_code == 3 and refused.stdout.is_empty() and journal_bytes() == bytes
      expect refused.stderr.starts_with("vend: the journal is damaged at byte ")
    }

    write_file("db/journal", whole)
    expect vend("select count(*) from issued") == CommandResult { stdout: "1 row\n  count=3\n" }
  })
}

test "a run stops if its journal is replaced, and another won't use a foreign file" with scenarios {
  with_shop(is_marked: false, () => {
    running = start_command("db")
    _ = ask(running, "ann: begin a")
    write_file("db/journal", "Dear diary")
    _ = ask(running, "ann: commit")
    expect running.wait_for_exit(1m) == 3
    expect running.stdout() == "ann: a attempt 1 began\n"
    expect run_command("db report") == foreign_file_report
  })
}

test "a foreign file that's longer than the signature isn't used either" with scenarios {
  with_machine(() => {
    write_file("db/journal", "Dear diary, today I sold a voucher.\n")
    expect vend("sales") == foreign_file_report
  })
}

test "a run that forgets a commit at the journal's end says what it cut off" with scenarios {
  with_shop(is_marked: false, () => {
    _ = vend(sale("a", until: :picked))
    _ = vend("ann: resume a\nann: commit delayed")
    before = journal_bytes()
    _ = vend("deliver a 2")
    var bytes = journal_bytes()
    for edit byte in bytes[bytes.size - 30..] { byte = 0 }
    write_file("db/journal", bytes)

    stdout = "1 row\n  count=3\n"
    stderr = cut_warning(bytes.size - before.size)
    expect vend("select count(*) from stock") == CommandResult { stdout, stderr }
    expect vend("select count(*) from stock") == CommandResult { stdout }
  })
}

test "a run goes on after it has cut the journal, and ignores an unfinished comment"
    with scenarios {
  with_machine(() => {
    write_file("db/journal", "vend journal 1\nxxxxxxxx")
    write_file("script", "select 1 as x\n-- the end")
    expect run_command("db script")
      == CommandResult { stdout: "1 row\n  x=1\n", stderr: cut_warning(8) }
  })
}

test "however much of the last record is lost, a run says just what it cut" with scenarios {
  set_time_limit(120s)
  with_shop(is_marked: false, () => {
    start = journal_bytes().size
    _ = vend("delete from stock where serial = 1")
    whole = journal_bytes()
    (frame_end, is_overwritten) = (whole.size - 16, each(false, true))
    for intact in start..=whole.size {
      var bytes = copy whole[..intact]
      if is_overwritten { bytes.grow_to(whole.size, '?') }
      write_file("db/journal", bytes)

      kept = if intact == whole.size {
        intact
      } else if intact >= frame_end {
        frame_end
      } else {
        start
      }

      expect vend("select count(*) from stock") == CommandResult {
        stdout: "1 row\n  count={if kept == start { 3 } else { 2 }}\n",
        stderr: if kept < bytes.size { cut_warning(bytes.size - kept) } else { "" },
      }
    }
  })
}

test "a torn write is still cut off if its numbers spell a seal's marker" with scenarios {
  with_shop(() => {
    start = journal_bytes().size
    numbers = "(-43798580201950209, 'sealed'), (28259013835977727, ''), (71886505834014067, '')"
    expect vend("insert into stock (serial, pin) values {numbers}").exit_code == 0
    torn = copy journal_bytes()[..journal_bytes().size - 17]
    write_file("db/journal", torn)
    expect vend("sales")
      == CommandResult { stdout: "0 rows\n", stderr: cut_warning(torn.size - start) }
  })
}

test "whatever fails, a torn end doesn't vanish in silence" with scenarios {
  set_time_limit(120s)
  with_shop(is_marked: false, () => {
    write_file("db/journal", concat([journal_bytes()[..], "torn"]))
    first = simulate(() => vend("delete from stock where serial = 1"))
    expect (first.stderr + vend("select 1 as x").stderr).contains(cut_warning(4))
  })
}

test "a run that's under way says when it cuts off another's torn write" with scenarios {
  with_shop(is_marked: false, () => {
    running = start_command("db")
    _ = ask(running, "ann: begin a")
    scenarios.main_host().edit_disk(disk => disk.files["db/journal"].extend("torn"))
    _ = ask(running, "ann: commit")
    expect finish(running) == 0
    expect running.stderr() == cut_warning(4)
  })
}
