// A key that a sale has sold, which can't be inserted again.
import server/scenarios { check_concurrent, power_loss }
import ../main { expect_run, sale, vend, with_machine, with_shop }

test "a load that's run again doesn't put a sold voucher back" with scenarios {
  with_shop(is_stocked: false, () => {
    expect_run(0, """
      > insert into stock values (1, '1111', 20)
      1 row
      > insert into stock values (2, '2222', 20)
      1 row
      > ann: begin s1
      ann: s1 attempt 1 began
      > ann: delete from stock limit 1 returning pin
      ann: 1 row
        pin='1111'
      > ann: commit
      ann: s1 attempt 1 committed
      """)

    expect_run(1, """
      > insert into stock values (1, '1111', 20)
      error: stock has already sold the key 1
      > insert into stock values (2, '2222', 20)
      error: stock already has the key 2
      > insert into stock values (3, '3333', 20)
      1 row
      > ann: begin s1
      ann: s1 attempt 1 had committed
        1. delete from stock limit 1 returning pin
           1 row
             pin='1111'
      > ann: delete from stock limit 1 returning pin
      ann: 1 row
        pin='1111'
      > ann: commit
      ann: s1 attempt 1 committed
      > bob: begin s2
      bob: s2 attempt 1 began
      > bob: delete from stock limit 1 returning pin
      bob: 1 row
        pin='2222'
      > bob: commit
      bob: s2 attempt 1 committed
      > insert into stock values (4, '4444', 20), (2, '9999', 20)
      error: stock has already sold the key 2
      > select * from stock
      1 row
        serial=3 pin='3333' amount=20
      """)
  })
}

test "a key is sold from its own table, even if its sale had inserted it" with scenarios {
  with_machine(() => {
    expect_run(1, """
      > create table cards (code text primary key, pin text)
      created cards
      > create table promo (code text primary key, pin text)
      created promo
      > vouchers cards
      cards holds vouchers
      > vouchers promo
      promo holds vouchers
      > insert into cards values ('A1', '1111')
      1 row
      > ann: begin s1
      ann: s1 attempt 1 began
      > ann: delete from cards limit 1
      ann: 1 row
      > ann: commit
      ann: s1 attempt 1 committed
      > bob: begin load
      bob: load attempt 1 began
      > bob: insert into cards values ('A2', '2222')
      bob: 1 row
      > bob: insert into cards values ('A1', '1111')
      bob: load attempt 1 did not commit: cards has already sold the key 'A1'
      > insert into promo values ('A1', '7777')
      1 row
      > cat: begin s2
      cat: s2 attempt 1 began
      > cat: insert into cards values ('A3', '3333')
      cat: 1 row
      > cat: delete from cards where code = 'A3' returning pin
      cat: 1 row
        pin='3333'
      > cat: commit
      cat: s2 attempt 1 committed
      > insert into cards values ('A3', '3333')
      error: cards has already sold the key 'A3'
      > select count(*) from cards
      1 row
        count=0
      """)
  })
}

test "a null is refused before a hold is, but after a sold key" with scenarios {
  with_shop(is_stocked: false, () => {
    expect_run(1, """
      > insert into stock values (1, '1111', 20)
      1 row
      > ann: begin s1
      ann: s1 attempt 1 began
      > ann: delete from stock limit 1 returning pin
      ann: 1 row
        pin='1111'
      > bob: begin s2
      bob: s2 attempt 1 began
      > bob: delete from stock limit 1 returning pin
      bob: 0 rows
      > bob: insert into issued values ('s2', null, :pin)
      bob: s2 attempt 1 did not commit: :pin needs an earlier answer with exactly one row
      > update stock set pin = null
      error: pin can't be null
      > update stock set pin = '1212'
      error: s1 holds stock 1
      > ann: commit
      ann: s1 attempt 1 committed
      > insert into stock values (1, null, 20)
      error: stock has already sold the key 1
      > insert into stock values (2, null, 20)
      error: pin can't be null
      """)
  })
}

test "only a commit that leaves a marked table without the row sells its key" with scenarios {
  with_shop(is_stocked: false, is_marked: false, () => {
    expect_run(0, """
      > insert into stock values (1, '1111', 20), (2, '2222', 20)
      2 rows
      > ann: begin s1
      ann: s1 attempt 1 began
      > ann: delete from stock limit 1 returning pin
      ann: 1 row
        pin='1111'
      > ann: commit
      ann: s1 attempt 1 committed
      > vouchers stock
      stock holds vouchers
      > insert into stock values (1, '1111', 20)
      1 row
      > ann: begin s2
      ann: s2 attempt 1 began
      > ann: delete from stock limit 1 returning pin
      ann: 1 row
        pin='1111'
      > ann: rollback
      ann: s2 attempt 1 rolled back
      > ann: begin s3
      ann: s3 attempt 1 began
      > ann: delete from stock limit 1 returning pin
      ann: 1 row
        pin='1111'
      > abandon s3 1
      s3 attempt 1 abandoned
      > ann: begin s4
      ann: s4 attempt 1 began
      > ann: delete from stock limit 1 returning pin
      ann: 1 row
        pin='1111'
      > ann: insert into stock values (1, '1212', 20)
      ann: 1 row
      > ann: commit
      ann: s4 attempt 1 committed
      > delete from stock
      2 rows
      > insert into stock values (1, '1111', 20), (2, '2222', 20)
      2 rows
      > select * from stock
      2 rows
        serial=1 pin='1111' amount=20
        serial=2 pin='2222' amount=20
      """)
  })
}

test "a replay can't insert a key that was sold meanwhile" with scenarios {
  with_shop(is_stocked: false, is_marked: false, () => {
    expect_run(1, """
      > ann: begin load
      ann: load attempt 1 began
      > ann: insert into stock values (1, '1111', 20)
      ann: 1 row
      > ann: disconnect
      ann: disconnected
      > insert into stock values (1, '1111', 20)
      1 row
      > bob: begin s1
      bob: s1 attempt 1 began
      > bob: delete from stock limit 1 returning pin
      bob: 1 row
        pin='1111'
      > bob: commit delayed
      bob: s1 attempt 1 sent its commit and lost the connection
      > vouchers stock
      stock holds vouchers
      > insert into stock values (1, '1111', 20)
      error: stock already has the key 1
      > deliver s1 1
      s1 attempt 1 committed
      > ann: resume load
      ann: load attempt 1 did not commit: answer 1 differs
        statement: insert into stock values (1, '1111', 20)
        saw: 1 row
        now: error: stock has already sold the key 1
      > select count(*) from stock
      1 row
        count=0
      """)
  })
}

test "whatever fails, a voucher is either still in stock or can't be put back" with scenarios {
  set_time_limit(120s)
  with_shop(() => {
    _ = vend(sale("s1", until: :commit_delayed))
    load = "insert into stock values (1, '1111', 20)"
    told = simulate(() => vend("deliver s1 1\n{load}")).stdout
    power_loss()

    is_sold = vend("select count(*) from issued").stdout == "1 row\n  count=1\n"
    if told.contains("committed") { expect is_sold }
    expect vend(load).stdout
      == "error: stock {if is_sold { "has already sold" } else { "already has" }} the key 1\n"
  })
}

test "a load that races a sale's commit doesn't put its voucher back" with scenarios {
  set_time_limit(120s)
  with_shop(() => {
    _ = vend(sale("s1", until: :commit_delayed))
    load = "insert into stock values (1, '1111', 20)\n"
    check_concurrent(
      "db",
      "db",
      reads: ["db report"],
      first_input: "deliver s1 1\n",
      second_input: load,
    )
  })
}
