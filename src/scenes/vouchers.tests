// Marked tables, and the rule that a sale picks one voucher at most.
import server/scenarios { power_loss, start_command }
import ../main { ask, expect_run, finish, sale, take_pin, vend, with_shop }

test "an interrupted sale can't take a second voucher, in the same run or a new one"
    with scenarios {
  with_shop(() => {
    expect_run(1, """
      > ann: begin s1
      ann: s1 attempt 1 began
      > ann: delete from stock limit 1 returning pin
      ann: 1 row
        pin='1111'
      > ann: disconnect
      ann: disconnected
      > ann: resume s1
      ann: s1 attempt 1 is blocked; 1 answer matched, so attempt 2 goes on
        1. delete from stock limit 1 returning pin
           1 row
             pin='1111'
      > ann: delete from stock limit 1 returning pin
      ann: s1 attempt 2 did not commit: a sale can take only one voucher
      > ann: commit
      ann: error: not in a sale
      > select count(*) from stock
      1 row
        count=3
      > ann: begin s1
      ann: s1 attempt 3 began
      > ann: delete from stock limit 1 returning pin
      ann: 1 row
        pin='1111'
      > ann: commit
      ann: s1 attempt 3 committed
      > ann: begin s2
      ann: s2 attempt 1 began
      > ann: delete from stock limit 1 returning pin
      ann: 1 row
        pin='2222'
      """)

    expect_run(1, """
      > ann: resume s2
      ann: s2 attempt 1 is blocked; 1 answer matched, so attempt 2 goes on
        1. delete from stock limit 1 returning pin
           1 row
             pin='2222'
      > ann: delete from stock order by serial limit 1 returning pin
      ann: s2 attempt 2 did not commit: a sale can take only one voucher
      > ann: commit
      ann: error: not in a sale
      > select serial from stock
      2 rows
        serial=2
        serial=3
      """)
  })
}

test "a sale may pick its voucher again, and counts and inserts pick nothing" with scenarios {
  with_shop(is_marked: false, () => {
    expect_run(0, """
      > VOUCHERS Stock
      stock holds vouchers
      > vouchers stock
      stock holds vouchers
      > ann: begin s1
      ann: s1 attempt 1 began
      > ann: select count(*) from stock
      ann: 1 row
        count=3
      > ann: select pin from stock where amount = 100
      ann: 0 rows
      > ann: select serial, pin from stock where amount = 20 limit 1
      ann: 1 row
        serial=1 pin='1111'
      > ann: update stock set amount = 0 where serial = :serial
      ann: 1 row
      > ann: delete from stock where serial = :serial
      ann: 1 row
      > ann: insert into stock values (4, '4444', 20), (5, '5555', 20)
      ann: 2 rows
      > ann: commit
      ann: s1 attempt 1 committed
      > delete from stock where amount = 20 returning serial
      3 rows
        serial=2
        serial=4
        serial=5
      """)
  })
}

test "a sale can't pick two vouchers at once, or one from each of two tables" with scenarios {
  with_shop(is_marked: false, () => {
    expect_run(1, """
      > create table promo (serial int primary key, pin text)
      created promo
      > insert into promo values (1, '9999')
      1 row
      > vouchers stock
      stock holds vouchers
      > vouchers promo
      promo holds vouchers
      > vouchers nope
      error: there is no table nope
      > ann: begin s1
      ann: s1 attempt 1 began
      > ann: select pin from stock where amount = 20
      ann: s1 attempt 1 did not commit: a sale can take only one voucher
      > ann: begin s1
      ann: s1 attempt 2 began
      > ann: select pin from stock limit 1
      ann: 1 row
        pin='1111'
      > ann: delete from promo limit 1
      ann: s1 attempt 2 did not commit: a sale can take only one voucher
      > select count(*) from promo
      1 row
        count=1
      """)
  })
}

test "a sale that took two before the mark can't commit" with scenarios {
  with_shop(is_marked: false, () => {
    expect_run(1, """
      > ann: begin s1
      ann: s1 attempt 1 began
      > ann: delete from stock limit 2
      ann: 2 rows
      > ann: commit delayed
      ann: s1 attempt 1 sent its commit and lost the connection
      > vouchers stock
      stock holds vouchers
      > deliver s1 1
      s1 attempt 1 did not commit: answer 1 differs
        statement: delete from stock limit 2
        saw: 2 rows
        now: error: a sale can take only one voucher
      > select count(*) from stock
      1 row
        count=3
      """)
  })
}

test "a replay that picks a second voucher differs, though the sale had picked one" with scenarios {
  with_shop(is_marked: false, () => {
    expect_run(1, """
      > ann: begin s1
      ann: s1 attempt 1 began
      > ann: select amount from stock limit 1
      ann: 1 row
        amount=20
      > ann: delete from stock where serial = 1 returning pin
      ann: 1 row
        pin='1111'
      > vouchers stock
      stock holds vouchers
      > insert into stock values (0, '0000', 20)
      1 row
      > ann: commit
      ann: s1 attempt 1 did not commit: answer 2 differs
        statement: delete from stock where serial = 1 returning pin
        saw: 1 row
          pin='1111'
        now: error: a sale can take only one voucher
      > select count(*) from stock
      1 row
        count=4
      """)
  })
}

test "the refusal of a repeat comes before that of a second voucher" with scenarios {
  with_shop(() => {
    _ = vend(sale("a", until: :picked))
    expect vend("ann: resume a\nann: {take_pin}").stdout
      .ends_with("ann: error: that already ran as statement 1; run the sale from `begin`\n")
    expect vend(sale("a")).exit_code == 0
  })
}

test "a mark binds a run that's in the middle of a sale" with scenarios {
  with_shop(is_marked: false, () => {
    till = start_command("db")
    expect ask(till, "ann: begin a\nann: select pin from stock limit 1").ends_with("pin='1111'\n")
    expect vend("vouchers stock").exit_code == 0

    expect ask(till, "ann: delete from stock where serial = 2 returning pin")
      == "ann: a attempt 1 did not commit: a sale can take only one voucher\n"
    expect finish(till) == 1
  })
}

test "whatever fails, a mark that was answered still binds after a power cut" with scenarios {
  set_time_limit(120s)
  with_shop(is_marked: false, () => {
    told = simulate(() => vend("vouchers stock").stdout + vend("vouchers stock").stdout)
    power_loss()

    later = vend("ann: begin a\nann: delete from stock").stdout
    if told.contains("stock holds vouchers") { expect later.ends_with("only one voucher\n") }
  })
}
