// The numbers that sequences give, and their settings.
import server/scenarios { CommandResult, check_concurrent, power_loss, start_command, write_file }
import ../main { ask, expect_run, finish, journal_bytes, vend, with_machine, with_shop }

test "a sequence goes on from where it's set, in this run and the next" with scenarios {
  with_machine(() => {
    expect_run(0, """
      > sequence receipts 5001
      receipts goes on from 5001
      > select next(receipts) as n
      1 row
        n=5001
      > select next(receipts) as n
      1 row
        n=5002
      > select next(refunds) as n
      1 row
        n=1
      > sequence receipts 7001
      receipts goes on from 7001
      """)

    expect_run(0, """
      > select next(receipts) as n
      1 row
        n=7001
      > select next(refunds) as n
      1 row
        n=2
      > SEQUENCE Receipts 7002; -- the same book
      receipts goes on from 7002
      > select next(receipts) as n
      1 row
        n=7002
      """)
  })
}

test "of two settings, the later one stands" with scenarios {
  with_machine(() => {
    expect_run(0, """
      > select next(receipts) as n
      1 row
        n=1
      > sequence receipts 50001
      receipts goes on from 50001
      > sequence receipts 5001
      receipts goes on from 5001
      > sequence receipts 5001
      receipts goes on from 5001
      > select next(receipts) as n
      1 row
        n=5001
      """)
  })
}

test "a sale that's open when a sequence is set keeps its number" with scenarios {
  with_shop(() => {
    expect_run(0, """
      > ann: begin s1
      ann: s1 attempt 1 began
      > ann: delete from stock limit 1 returning pin
      ann: 1 row
        pin='1111'
      > ann: insert into issued values ('s1', next(receipts), :pin) returning receipt
      ann: 1 row
        receipt=1
      > ann: disconnect
      ann: disconnected
      > bob: begin s2
      bob: s2 attempt 1 began
      > bob: delete from stock limit 1 returning pin
      bob: 1 row
        pin='2222'
      > sequence receipts 301
      receipts goes on from 301
      > bob: insert into issued values ('s2', next(receipts), :pin) returning receipt
      bob: 1 row
        receipt=301
      > bob: commit
      bob: s2 attempt 1 committed
      > ann: resume s1
      ann: s1 attempt 1 is blocked; 2 answers matched, so attempt 2 goes on
        1. delete from stock limit 1 returning pin
           1 row
             pin='1111'
        2. insert into issued values ('s1', next(receipts), :pin) returning receipt
           1 row
             receipt=1
      > ann: commit
      ann: s1 attempt 2 committed
      > select * from issued
      2 rows
        sale='s1' receipt=1 pin='1111'
        sale='s2' receipt=301 pin='2222'
      > select next(receipts) as n
      1 row
        n=302
      """)
  })
}

test "a setting needs a number from 1 to a trillion, though a sequence counts on past that"
    with scenarios {
  with_machine(() => {
    expect_run(1, """
      > sequence receipts 1
      receipts goes on from 1
      > sequence receipts 0
      error: the number is out of range
      > sequence receipts -5
      error: the number is out of range
      > sequence receipts 1000000000001
      error: the number is out of range
      > select next(receipts) as n
      1 row
        n=1
      > sequence receipts 1000000000000
      receipts goes on from 1000000000000
      > select next(receipts) as n
      1 row
        n=1000000000000
      > select next(receipts) as n
      1 row
        n=1000000000001
      """)

    expect vend("select next(receipts) as n\nsequence receipts") == CommandResult {
      exit_code: 2,
      stdout: "1 row\n  n=1000000000002\n",
      stderr: "vend: line 2: expected a 64-bit integer\n",
    }

    for number in [Int.min_value(), Int.max_value()] {
      expect vend("sequence receipts {number}")
        == CommandResult { exit_code: 1, stdout: "error: the number is out of range\n" }
    }
  })
}

test "`sequence` is a good name, but no vendor can send that line" with scenarios {
  with_machine(() => {
    expect_run(0, """
      > create table sequence (sequence int primary key)
      created sequence
      > sequence sequence 40
      sequence goes on from 40
      > sequence: begin sequence
      sequence: sequence attempt 1 began
      > sequence: insert into sequence values (next(sequence)), (next(sequence)) returning sequence
      sequence: 2 rows
        sequence=40
        sequence=41
      > sequence: commit
      sequence: sequence attempt 1 committed
      """)

    expect vend("ann: sequence receipts 9") == CommandResult {
      exit_code: 2,
      stderr: "vend: line 1: a sequence is set outside any sale\n",
    }
  })
}

test "a number that has been given can't be set, whatever became of it" with scenarios {
  with_shop(is_marked: false, () => {
    draw = "select next(receipts) as n"
    _ = vend(
      each(
        "{draw}",
        "ann: begin a\nann: {draw}",
        "ann: begin a\nann: {draw}\nann: rollback",
        "insert into stock values (next(receipts), 'taken', 0)",
        "{draw}\nsequence receipts 900\nsequence receipts 2",
      )
    )

    before = journal_bytes()
    expect vend("sequence receipts 1")
      == CommandResult { exit_code: 1, stdout: "error: receipts has already given 1\n" }
    expect journal_bytes() == before
    expect vend(draw).stdout == "1 row\n  n=2\n"
  })
}

test "a sequence can be set below a number that it has given, and passes over it" with scenarios {
  with_machine(() => {
    expect_run(1, """
      > sequence receipts 53
      receipts goes on from 53
      > select next(receipts) as n
      1 row
        n=53
      > sequence receipts 53
      error: receipts has already given 53
      > sequence receipts 52
      receipts goes on from 52
      > select next(receipts) as n
      1 row
        n=52
      > select next(receipts) as n
      1 row
        n=54
      """)
  })
}

test "a mistyped setting can be mended after a sale has drawn from it" with scenarios {
  with_machine(() => {
    expect_run(0, """
      > sequence receipts 53
      receipts goes on from 53
      > ann: begin a
      ann: a attempt 1 began
      > ann: select next(receipts) as n
      ann: 1 row
        n=53
      > sequence receipts 51
      receipts goes on from 51
      """)

    expect_run(0, """
      > select next(receipts) as a, next(receipts) as b, next(receipts) as c
      1 row
        a=51 b=52 c=54
      > ann: resume a
      ann: a attempt 1 is blocked; 1 answer matched, so attempt 2 goes on
        1. select next(receipts) as n
           1 row
             n=53
      > ann: commit
      ann: a attempt 2 committed
      """)
  })
}

test "a setting binds a run that's in the middle of a sale" with scenarios {
  with_shop(is_marked: false, () => {
    till = start_command("db")
    _ = ask(till, "ann: begin a\nann: insert into issued values ('a', next(receipts), null)")
    expect vend("sequence receipts 5001").exit_code == 0

    _ = ask(till, "ann: insert into issued values ('b', next(receipts), null)\nann: commit delayed")
    expect finish(till) == 0
    expect vend("sequence receipts 301\ndeliver a 1").exit_code == 0
    expect vend("select receipt from issued").stdout == "2 rows\n  receipt=1\n  receipt=5001\n"
  })
}

test "a setting that races a draw of its number either comes first or is refused" with scenarios {
  set_time_limit(120s)
  with_shop(is_marked: false, () => {
    write_file("draw", "select next(receipts) as n\n")
    check_concurrent("db", "db draw", reads: ["db draw"], first_input: "sequence receipts 1\n")
  })
}

test "whatever fails, a number that was shown is never given again" with scenarios {
  set_time_limit(120s)
  with_shop(is_marked: false, () => {
    draw = "select next(receipts) as n"
    told = simulate(() => vend("{draw}\nann: begin a\nann: {draw}")).stdout
    power_loss()

    expect vend(draw).stdout.lines() is ["1 row", fresh] and not told.lines().has(fresh)
  })
}

test "whatever fails, a setting that was answered still stands after a power cut" with scenarios {
  set_time_limit(120s)
  with_shop(is_marked: false, () => {
    told = simulate(() => vend("sequence receipts 5001")).stdout
    power_loss()

    later = vend("select next(receipts) as n").stdout
    expect later == "1 row\n  n=5001\n" or (told.is_empty() and later == "1 row\n  n=1\n")
  })
}
