// Sales that are interrupted and resumed, and the attempts that this blocks.
import server/scenarios {
  check_all_or_nothing, check_concurrent, power_loss, run_command, start_command, wait,
}
import ../main { ask, expect_run, finish, sale, take_pin, vend, with_machine, with_shop }

test "a sale that's resumed later commits the time and the id that its client saw" with scenarios {
  with_shop(is_marked: false, () => {
    _ = vend("create table receipts (id text primary key, at int)")
    insert = "insert into receipts values (uuid(), now()) returning *"
    seen = vend("ann: begin a\nann: {insert}").stdout.lines()[2]
    wait(1h)
    expect vend("ann: resume a\nann: commit").exit_code == 0
    expect vend("select * from receipts").stdout == "1 row\n{seen}\n"
    expect vend("{insert}\nselect count(*) from receipts where at < now() - 3000000").stdout
      .ends_with("count=1\n")
    expect vend("select count(*) from receipts").stdout.ends_with("count=2\n")
  })
}

test "a lost reply is found, and just the latest attempt's delayed commit gets through"
    with scenarios {
  with_shop(() => {
    expect_run(1, """
      > ann: begin s1
      ann: s1 attempt 1 began
      > ann: delete from stock limit 1 returning pin
      ann: 1 row
        pin='1111'
      > ann: commit unanswered
      ann: s1 attempt 1 sent its commit and lost the connection
      > ann: resume s1
      ann: s1 attempt 1 had committed
        1. delete from stock limit 1 returning pin
           1 row
             pin='1111'
      > bob: resume s1
      bob: error: s1 is ann's sale
      > bob: begin s2
      bob: s2 attempt 1 began
      > bob: delete from stock limit 1 returning pin
      bob: 1 row
        pin='2222'
      > deliver s2 1
      error: s2 attempt 1 hasn't sent a commit
      > bob: commit delayed
      bob: s2 attempt 1 sent its commit and lost the connection
      > bob: resume s2
      bob: s2 attempt 1 is blocked; 1 answer matched, so attempt 2 goes on
        1. delete from stock limit 1 returning pin
           1 row
             pin='2222'
      """)

    expect_run(1, """
      > deliver s2 1
      error: s2 attempt 1 is blocked
      > select count(*) from stock
      1 row
        count=2
      > bob: resume s2
      bob: s2 attempt 2 is blocked; 1 answer matched, so attempt 3 goes on
        1. delete from stock limit 1 returning pin
           1 row
             pin='2222'
      > bob: commit delayed
      bob: s2 attempt 3 sent its commit and lost the connection
      > deliver s2 3
      s2 attempt 3 committed
      > deliver s2 3
      s2 attempt 3 committed
      > deliver s2 1
      error: s2 attempt 1 is blocked
      > select count(*) from stock
      1 row
        count=1
      """)
  })
}

test "rows in another order are a difference, which stands when they change back" with scenarios {
  with_machine(() => {
    expect_run(1, """
      > create table prices (amount int primary key, price int)
      created prices
      > insert into prices values (20, 21), (50, 52)
      2 rows
      > ann: begin s1
      ann: s1 attempt 1 began
      > ann: select amount from prices order by price
      ann: 2 rows
        amount=20
        amount=50
      > ann: disconnect
      ann: disconnected
      > update prices set price = 60 where amount = 20
      1 row
      > ann: resume s1
      ann: s1 attempt 1 did not commit: answer 1 differs
        statement: select amount from prices order by price
        saw: 2 rows
          amount=20
          amount=50
        now: 2 rows
          amount=50
          amount=20
      > update prices set price = 21 where amount = 20
      1 row
      > ann: resume s1
      ann: s1 attempt 1 did not commit: answer 1 differs
        statement: select amount from prices order by price
        saw: 2 rows
          amount=20
          amount=50
        now: 2 rows
          amount=50
          amount=20
      > ann: begin s1
      ann: s1 attempt 2 began
      """)
  })
}

const report_after_s1 = """
  2 rows
    serial=2 pin='2222' amount=20
    serial=3 pin='3333' amount=50
  1 row
    sale='s1' receipt=1 pin='1111'

  """

test "whatever fails, a sale happens whole or not at all, and a second run finishes it"
    with scenarios {
  set_time_limit(120s)
  with_shop(is_marked: false, () => check_all_or_nothing("db", input: "{sale("s1")}\n", reads: [
    "db report",
  ]))
}

test "whatever fails, what a client has been told stays true" with scenarios {
  set_time_limit(120s)
  with_shop(is_marked: false, () => {
    _ = vend(sale("s1", until: :commit_delayed))
    told = simulate(() => vend("ann: resume s1\nann: commit")).stdout
    power_loss()

    late = vend("deliver s1 1").stdout
    if told.contains("attempt 1 is blocked") { expect late == "error: s1 attempt 1 is blocked\n" }

    settled = vend("ann: resume s1\nann: commit")
    if told.contains("committed") { expect settled.stdout.contains("attempt 2 had committed") }
    expect settled.exit_code == 0
    expect run_command("db report").stdout == report_after_s1
  })
}

test "a delayed commit that races a resume is either found or blocked" with scenarios {
  set_time_limit(120s)
  with_shop(is_marked: false, () => {
    _ = vend(sale("s1", until: :commit_delayed))
    check_concurrent(
      "db",
      "db",
      reads: ["db report"],
      first_input: "ann: resume s1\n",
      second_input: "deliver s1 1\n",
    )
  })
}

test "a resumed sale can't take a second voucher by spelling its change another way"
    with scenarios {
  with_shop(is_marked: false, () => {
    _ = vend(sale("s1", until: :picked))
    for again in [
      "DELETE from stock limit 1 returning pin",
      "delete  from Stock limit 01 returning PIN;",
      "delete from stock limit 1 returning pin -- once more",
      "delete from stock limit 1 returning serial, now() as at",
      "delete from stock limit 1",
    ] {
      expect vend("ann: resume s1\nann: {again}\nann: commit").stdout.ends_with(
        "ann: error: that already ran as statement 1; run the sale from `begin`\n"
          + "ann: error: not in a sale\n"
      )
    }

    expect vend("ann: resume s1\nann: commit").exit_code == 0
    expect vend("select count(*) from stock").stdout == "1 row\n  count=2\n"
  })
}

test "a resumed script that's run again doesn't pick a second voucher" with scenarios {
  with_shop(is_marked: false, () => {
    pick = "ann: select * from stock limit 1\nann: delete from stock where serial = :serial"
    ending = "ann: insert into issued values ('s1', next(receipts), :pin)\nann: commit"
    _ = vend("ann: begin s1")
    _ = vend("ann: resume s1\n{pick}")
    again = vend("ann: resume s1\n{pick}\n{ending}")

    recovery = each("ann: resume s1\n{ending}", "ann: begin s1\n{pick}\n{ending}")
    expect vend(recovery).exit_code == 0
    expect run_command("db report").stdout == report_after_s1
    expect not again.stdout.contains("2222")
  })
}

test "a lost debit has to be sent again, and is then made once, on the latest credit"
    with scenarios {
  with_machine(() => {
    expect_run(1, """
      > create table accounts (id int primary key, credit int)
      created accounts
      > insert into accounts values (1, 100)
      1 row
      > ann: begin s1
      ann: s1 attempt 1 began
      > ann: disconnect
      ann: disconnected
      > ann: update accounts set credit = credit - 10 where id = 1
      ann: error: not in a sale
      > ann: resume s1
      ann: s1 attempt 1 is blocked; 0 answers matched, so attempt 2 goes on
      > ann: commit
      ann: error: this sale's statement 1 is: update accounts set credit = credit - 10 where id = 1
      > ann: resume s1
      ann: s1 attempt 2 is blocked; 0 answers matched, so attempt 3 goes on
      > ann: update accounts set credit = credit - 10 where id = 1
      ann: 1 row
      > update accounts set credit = credit + 5
      1 row
      > ann: commit
      ann: s1 attempt 3 committed
      > select * from accounts
      1 row
        id=1 credit=95
      """)
  })
}

test "a batch goes on in a new run, which can't repeat a line of it" with scenarios {
  with_shop(is_stocked: false, () => {
    expect_run(0, """
      > ann: begin b
      ann: b attempt 1 began
      > ann: insert into stock values (1, '1111', 20)
      ann: 1 row
      > ann: insert into stock values (2, '2222', 20)
      ann: 1 row
      """)

    expect_run(1, """
      > ann: resume b
      ann: b attempt 1 is blocked; 2 answers matched, so attempt 2 goes on
        1. insert into stock values (1, '1111', 20)
           1 row
        2. insert into stock values (2, '2222', 20)
           1 row
      > ann: insert into stock values (3, '3333', 20)
      ann: 1 row
      > ann: insert into stock values (2, '2222', 20) returning pin
      ann: error: that already ran as statement 2; run the sale from `begin`
      > ann: begin b
      ann: b attempt 2 is blocked; 3 answers matched, so attempt 3 goes on
        1. insert into stock values (1, '1111', 20)
           1 row
        2. insert into stock values (2, '2222', 20)
           1 row
        3. insert into stock values (3, '3333', 20)
           1 row
      > ann: insert into stock values (1, '1111', 20)
      ann: 1 row
      > ann: insert into stock values (2, '2222', 20)
      ann: 1 row
      > ann: insert into stock values (3, '3333', 20)
      ann: 1 row
      > ann: insert into stock values (4, '4444', 20)
      ann: 1 row
      > ann: commit
      ann: b attempt 3 committed
      > select count(*) from stock
      1 row
        count=4
      """)
  })
}

test "a run that was taken for dead can't commit after another has resumed its sale"
    with scenarios {
  with_shop(is_marked: false, () => {
    stalled = start_command("db")
    _ = ask(stalled, sale("a", until: :picked))
    expect vend("ann: resume a\nann: commit").exit_code == 0

    expect ask(stalled, "ann: commit\nselect count(*) from stock")
      == "ann: error: a attempt 1 is blocked\n1 row\n  count=2\n"
    expect finish(stalled) == 1
  })
}

// One run has picked a voucher and ended. The scene is given a second, which has sent `begin` too.
fn with_second_run(scene: fn(scenarios.HostProcess)) {
  with_shop(() => {
    _ = vend(sale("s1", until: :picked))
    second = start_command("db")
    expect ask(second, "ann: begin s1").contains("attempt 2 goes on")
    scene(second)
  })
}

test "a blocked attempt isn't shown the PIN that another vendor has sold" with scenarios {
  with_second_run(second => {
    ending = each("abandon s1 2", "ann: resume s1\nann: rollback")
    expect vend("{ending}\n{sale("s2", vendor: "bob")}\nann: begin s1").stdout
      .contains("bob: 1 row\n  pin='1111'\nbob: 1 row\nbob: s2 attempt 1 committed\n")
    expect ask(second, "ann: {take_pin}") == "ann: error: s1 attempt 2 is blocked\n"
  })
}

test "whatever blocked an attempt, its statement is refused, whether it's recorded or new"
    with scenarios {
  with_second_run(second => {
    _ = vend(
      each(
        "ann: resume s1",
        "ann: resume s1\nann: commit",
        "ann: resume s1\nann: rollback",
        "ann: resume s1\nann: select nope from stock",
        "ann: resume s1\nabandon s1 3",
        "abandon s1 2\nann: begin s1",
      )
    )

    expect ask(second, "ann: {each(take_pin, "select 1 as n")}")
      == "ann: error: s1 attempt 2 is blocked\n"
  })
}

test "a blocked run that begins again is answered from the record of the commit" with scenarios {
  with_second_run(second => {
    expect vend("ann: resume s1\nann: commit").exit_code == 0
    expect ask(second, "ann: {take_pin}") == "ann: error: s1 attempt 2 is blocked\n"
    expect ask(second, "ann: begin s1").starts_with("ann: s1 attempt 3 had committed\n")
    expect ask(second, "ann: {take_pin}") == "ann: 1 row\n  pin='1111'\n"
  })
}
