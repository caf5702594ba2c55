// The voucher that an open sale holds, and how the owner lists and abandons such sales.
import server/scenarios { CommandResult, check_concurrent, power_loss, start_command, wait }
import ../main { expect_run, finish, sale, vend, with_machine, with_shop }

test "other sales pass over a held voucher, in this run and the next" with scenarios {
  with_shop(() => {
    expect_run(0, """
      > ann: begin s1
      ann: s1 attempt 1 began
      > ann: delete from stock limit 1 returning pin
      ann: 1 row
        pin='1111'
      > ann: disconnect
      ann: disconnected
      > bob: begin s2
      bob: s2 attempt 1 began
      > bob: delete from stock limit 1 returning pin
      bob: 1 row
        pin='2222'
      > sales
      2 rows
        sale='s1' vendor='ann' attempt=1 table='stock' key=1
        sale='s2' vendor='bob' attempt=1 table='stock' key=2
      > bob: commit
      bob: s2 attempt 1 committed
      > ann: resume s1
      ann: s1 attempt 1 is blocked; 1 answer matched, so attempt 2 goes on
        1. delete from stock limit 1 returning pin
           1 row
             pin='1111'
      > sales
      1 row
        sale='s1' vendor='ann' attempt=2 table='stock' key=1
      """)

    expect_run(1, """
      > cat: begin s3
      cat: s3 attempt 1 began
      > cat: delete from stock limit 1 returning pin
      cat: 1 row
        pin='3333'
      > dan: begin s4
      dan: s4 attempt 1 began
      > dan: delete from stock limit 1 returning pin
      dan: 0 rows
      > dan: select pin from stock where serial = 1
      dan: 0 rows
      > dan: select count(*) from stock
      dan: 1 row
        count=2
      > dan: insert into stock values (1, '9999', 20)
      dan: s4 attempt 1 did not commit: stock already has the key 1
      > cat: commit
      cat: s3 attempt 1 committed
      > ann: resume s1
      ann: s1 attempt 2 is blocked; 1 answer matched, so attempt 3 goes on
        1. delete from stock limit 1 returning pin
           1 row
             pin='1111'
      > ann: commit
      ann: s1 attempt 3 committed
      > sales
      0 rows
      > select count(*) from stock
      1 row
        count=0
      """)
  })
}

test "a sale that picked before the mark holds nothing until it's resumed" with scenarios {
  with_shop(is_marked: false, () => {
    expect_run(1, """
      > ann: begin s1
      ann: s1 attempt 1 began
      > ann: delete from stock limit 1 returning pin
      ann: 1 row
        pin='1111'
      > bob: begin s2
      bob: s2 attempt 1 began
      > bob: delete from stock limit 1 returning pin
      bob: 1 row
        pin='1111'
      > vouchers stock
      stock holds vouchers
      > sales
      2 rows
        sale='s1' vendor='ann' attempt=1 table=null key=null
        sale='s2' vendor='bob' attempt=1 table=null key=null
      > bob: resume s2
      bob: s2 attempt 1 is blocked; 1 answer matched, so attempt 2 goes on
        1. delete from stock limit 1 returning pin
           1 row
             pin='1111'
      > sales
      2 rows
        sale='s1' vendor='ann' attempt=1 table=null key=null
        sale='s2' vendor='bob' attempt=2 table='stock' key=1
      > ann: commit
      ann: s1 attempt 1 did not commit: answer 1 differs
        statement: delete from stock limit 1 returning pin
        saw: 1 row
          pin='1111'
        now: 1 row
          pin='2222'
      > bob: commit
      bob: s2 attempt 2 committed
      """)
  })
}

test "a holder's replay sees its own voucher, though a lower one has come in" with scenarios {
  with_shop(() => {
    expect_run(0, """
      > ann: begin s1
      ann: s1 attempt 1 began
      > ann: select amount from stock limit 1
      ann: 1 row
        amount=20
      > ann: delete from stock where serial = 1 returning pin
      ann: 1 row
        pin='1111'
      > insert into stock values (0, '0000', 20)
      1 row
      > ann: commit
      ann: s1 attempt 1 committed
      > select count(*) from stock
      1 row
        count=3
      """)
  })
}

test "a holder sees just its voucher where that fits, and can take no other" with scenarios {
  with_shop(() => {
    expect_run(1, """
      > ann: begin s1
      ann: s1 attempt 1 began
      > ann: delete from stock limit 1 returning pin
      ann: 1 row
        pin='1111'
      > bob: begin s2
      bob: s2 attempt 1 began
      > bob: select pin from stock limit 1
      bob: 1 row
        pin='2222'
      > ann: rollback
      ann: s1 attempt 1 rolled back
      > insert into stock values (0, '0000', 20)
      1 row
      > bob: delete from stock where amount = 20 returning pin
      bob: 1 row
        pin='2222'
      > bob: commit delayed
      bob: s2 attempt 1 sent its commit and lost the connection
      > sales
      1 row
        sale='s2' vendor='bob' attempt=1 table='stock' key=2
      > deliver s2 1
      s2 attempt 1 committed
      > cat: begin s3
      cat: s3 attempt 1 began
      > cat: select pin from stock limit 1
      cat: 1 row
        pin='0000'
      > cat: select pin from stock where amount = 50
      cat: s3 attempt 1 did not commit: a sale can take only one voucher
      > sales
      0 rows
      > select serial from stock
      3 rows
        serial=0
        serial=1
        serial=3
      """)
  })
}

test "a replay that differs frees the voucher, and a hold binds from the first statement"
    with scenarios {
  with_shop(() => {
    expect_run(1, """
      > create table prices (amount int primary key, price int)
      created prices
      > insert into prices values (20, 21)
      1 row
      > ann: begin s1
      ann: s1 attempt 1 began
      > ann: delete from stock limit 1 returning pin
      ann: 1 row
        pin='1111'
      > ann: select price from prices
      ann: 1 row
        price=21
      > ann: disconnect
      ann: disconnected
      > update prices set price = 22
      1 row
      > ann: resume s1
      ann: s1 attempt 1 did not commit: answer 2 differs
        statement: select price from prices
        saw: 1 row
          price=21
        now: 1 row
          price=22
      > bob: begin s2
      bob: s2 attempt 1 began
      > bob: select pin from stock where amount = 100
      bob: 0 rows
      > bob: delete from stock limit 1 returning pin
      bob: 1 row
        pin='1111'
      > insert into stock values (4, '4444', 100)
      1 row
      > bob: commit
      bob: s2 attempt 1 did not commit: answer 1 differs
        statement: select pin from stock where amount = 100
        saw: 0 rows
        now: error: a sale can take only one voucher
      > sales
      0 rows
      """)
  })
}

test "outside a sale, a held voucher can be seen, but not changed or removed" with scenarios {
  with_machine(() => {
    expect_run(1, """
      > create table cards (code text primary key, pin text, sold text)
      created cards
      > insert into cards values ('A1', '1111', null), ('A2', '2222', null), ('A3', '3333', null)
      3 rows
      > vouchers cards
      cards holds vouchers
      > ann: begin s1
      ann: s1 attempt 1 began
      > ann: update cards set sold = 'yes' where sold is null order by code desc limit 1 returning pin
      ann: 1 row
        pin='3333'
      > bob: begin s2
      bob: s2 attempt 1 began
      > bob: update cards set sold = 'yes' where sold is null order by code desc limit 1 returning pin
      bob: 1 row
        pin='2222'
      > select code from cards where sold is null
      3 rows
        code='A1'
        code='A2'
        code='A3'
      > delete from cards
      error: s2 holds cards 'A2'
      > update cards set pin = 'x' order by code desc
      error: s1 holds cards 'A3'
      > update cards set pin = '1212' limit 1
      1 row
      > abandon s2 1
      s2 attempt 1 abandoned
      > delete from cards where code = 'A2'
      1 row
      > sales
      1 row
        sale='s1' vendor='ann' attempt=1 table='cards' key='A3'
      > ann: commit
      ann: s1 attempt 1 committed
      > select * from cards
      2 rows
        code='A1' pin='1212' sold=null
        code='A3' pin='3333' sold='yes'
      """)
  })
}

test "whatever fails, a voucher that was shown is still held after a power cut" with scenarios {
  set_time_limit(120s)
  with_shop(() => {
    told = simulate(() => vend(sale("a", until: :picked))).stdout
    power_loss()

    is_held = vend("sales").stdout.contains("table='stock' key=1")
    if told.contains("1111") { expect is_held }
    expect vend(sale("b", vendor: "bob")).stdout.contains(if is_held { "2222" } else { "1111" })

    // The hold and the answer are kept or lost together.
    again = vend(sale("a"))
    expect again.exit_code == 0 and again.stdout.contains("1 answer matched") == is_held
  })
}

test "tills that pick at the same time are each given a voucher of their own" with scenarios {
  with_shop(() => {
    vendors: List<Text> = ["ann", "bob", "cy"]
    tills = vendors.map(_ => start_command("db"))
    for line in 0..4 {
      for at, vendor in vendors {
        tills[at].type_text("{sale("{vendor}-1", vendor: vendor).lines()[line]}\n")
      }

      wait(1s)
    }

    for till in tills { expect finish(till) == 0 }
    expect vend("select count(*) from stock\nselect pin from issued order by pin").stdout
      == "1 row\n  count=0\n3 rows\n  pin='1111'\n  pin='2222'\n  pin='3333'\n"
  })
}

test "`sales` and `abandon` are good names, but no vendor can send them" with scenarios {
  with_shop(() => {
    expect_run(0, """
      > create table sales (k int primary key)
      created sales
      > ann: begin b
      ann: b attempt 1 began
      > sales: begin abandon
      sales: abandon attempt 1 began
      > ann: begin c
      ann: c attempt 1 began
      > ann: delete from stock limit 1 returning pin
      ann: 1 row
        pin='1111'
      > bob: begin a
      bob: a attempt 1 began
      > ann: resume b
      ann: b attempt 1 is blocked; 0 answers matched, so attempt 2 goes on
      > abandon abandon 1
      abandon attempt 1 abandoned
      > sales: begin abandon
      sales: abandon attempt 2 began
      > sales
      4 rows
        sale='b' vendor='ann' attempt=2 table=null key=null
        sale='c' vendor='ann' attempt=1 table='stock' key=1
        sale='a' vendor='bob' attempt=1 table=null key=null
        sale='abandon' vendor='sales' attempt=2 table=null key=null
      > sales ann
      2 rows
        sale='b' vendor='ann' attempt=2 table=null key=null
        sale='c' vendor='ann' attempt=1 table='stock' key=1
      > sales Ann
      0 rows
      """)

    expect vend("ann: {each("sales", "abandon b 2")}")
      == CommandResult { exit_code: 2, stderr: "vend: line 1: expected a statement\n" }
  })
}

test "just an open attempt can be abandoned, and its sale may be begun again" with scenarios {
  with_shop(() => {
    expect_run(1, """
      > ann: begin s1
      ann: s1 attempt 1 began
      > ann: delete from stock limit 1 returning pin
      ann: 1 row
        pin='1111'
      > ann: resume s1
      ann: s1 attempt 1 is blocked; 1 answer matched, so attempt 2 goes on
        1. delete from stock limit 1 returning pin
           1 row
             pin='1111'
      > ann: commit delayed
      ann: s1 attempt 2 sent its commit and lost the connection
      > abandon s1 1
      error: s1 attempt 1 is blocked
      > abandon s1 3
      error: s1 attempt 3 hasn't begun
      > abandon s9 1
      error: s9 attempt 1 hasn't begun
      > abandon s1 2
      s1 attempt 2 abandoned
      > abandon s1 2
      error: s1 attempt 2 is blocked
      > deliver s1 2
      error: s1 attempt 2 is blocked
      > ann: resume s1
      ann: s1 attempt 2 did not commit: it was abandoned
      > bob: begin s2
      bob: s2 attempt 1 began
      > bob: delete from stock limit 1 returning pin
      bob: 1 row
        pin='1111'
      > abandon s2 1
      s2 attempt 1 abandoned
      > bob: commit
      bob: error: s2 attempt 1 is blocked
      > ann: begin s1
      ann: s1 attempt 3 began
      > ann: delete from stock limit 1 returning pin
      ann: 1 row
        pin='1111'
      > ann: commit
      ann: s1 attempt 3 committed
      > abandon s1 3
      error: s1 attempt 3 has already committed
      > select count(*) from stock
      1 row
        count=2
      """)
  })
}

test "an abandonment that races a delayed commit either blocks it or is refused" with scenarios {
  set_time_limit(120s)
  with_shop(() => {
    _ = vend(sale("s1", until: :commit_delayed))
    check_concurrent(
      "db",
      "db",
      reads: ["db report"],
      first_input: "abandon s1 1\n",
      second_input: "deliver s1 1\n",
    )
  })
}

test "whatever fails, an attempt that was abandoned stays so, and holds nothing" with scenarios {
  set_time_limit(120s)
  with_shop(() => {
    _ = vend(sale("a", until: :commit_delayed))
    told = simulate(() => vend("abandon a 1")).stdout
    power_loss()

    is_free = vend("update stock set amount = 0").exit_code == 0
    if told.contains("abandoned") { expect is_free }
    expect (vend("sales").stdout == "0 rows\n") == is_free
    expect vend("deliver a 1").stdout
      == if is_free { "error: a attempt 1 is blocked\n" } else { "a attempt 1 committed\n" }
  })
}
