// Databases that older versions wrote. Their bytes must stay as they are.
import codec
import server/scenarios { CommandResult, write_file }
import ../main { expect_run, vend, with_machine }

// Runs the scene on a database that an older version wrote.
fn with_old_journal(hex: Str, scene: fn()) {
  with_machine(() => {
    write_file("db/journal", codec.from_hex(hex.replace("\n", "")) else panic("it's hex"))
    scene()
  })
}

// Written before tables could be marked. The stock had four vouchers. Sale a took two and
// committed, and sale b is open with the other two.
const journal_without_marks = """
  76656e64206a6f75726e616c20310a28000000000000006198cf4c815cf161c1564583df308f9079a04573746f636ba1
  03df30503b2a3f4673657269616cc0b7eb0100ff7365616c6564ff43000000000000004b000000000000006c3c949981
  5cf161c1ff09a403755979a043d161c1b7eb01c1b7eb014573746f636b61c1b7eb02c1b7eb024573746f636b61c1b7eb
  03c1b7eb034573746f636b61c1b7eb04c1b7eb044573746f636bff7365616c6564ffaa000000000000000d0000000000
  0000dd8758fa815cf161c210a1416143616e6eff7365616c6564ffd3000000000000003f000000000000007166e3a181
  5cf161c2b2ae828d64b0ed014161c1fc01835f9d2e9ed8f3838f90af9945e460600260581964656c6574652066726f6d
  2073746f636b206c696d69742032ff7365616c6564ff2e010000000000003000000000000000c735208e815cf161c2b2
  ae828d64b0ed014161c1b7e3a203755979a043d1e0c1b7eb014573746f636be0c1b7eb024573746f636bff7365616c65
  64ff7a010000000000000d0000000000000015d52cf1815cf161c210a1416243616e6eff7365616c6564ffa301000000
  0000003f00000000000000fb18ecc1815cf161c2b2ae828d64b0ed014162c1fc01835f9d2e9ed8f3838f90af9945e460
  600260581964656c6574652066726f6d2073746f636b206c696d69742032ff7365616c6564fffe01000000000000
  """

test "a database from before there were marks still opens, and can be marked" with scenarios {
  with_old_journal(journal_without_marks, () => {
    expect vend("vouchers stock\nselect * from stock")
      == CommandResult { stdout: "stock holds vouchers\n2 rows\n  serial=3\n  serial=4\n" }

    expect_run(1, """
      > ann: begin a
      ann: a attempt 1 had committed
        1. delete from stock limit 2
           2 rows
      > ann: delete from stock limit 2
      ann: 2 rows
      > ann: commit
      ann: a attempt 1 committed
      > ann: resume b
      ann: b attempt 1 did not commit: answer 1 differs
        statement: delete from stock limit 2
        saw: 2 rows
        now: error: a sale can take only one voucher
      """)
  })
}

// Written before there were holds. The marked stock has two vouchers, and sales a and b were both
// shown the first.
const journal_without_holds = """
  76656e64206a6f75726e616c20310a28000000000000006198cf4c815cf161c1564583df308f9079a04573746f636ba1
  03df30503b2a3f4673657269616cc0b7eb0100ff7365616c6564ff43000000000000002d0000000000000037aa0efd81
  5cf161c1ff09a203755979a043d161c1b7eb01c1b7eb014573746f636b61c1b7eb02c1b7eb024573746f636bff736561
  6c6564ff8c000000000000000d00000000000000bc7aa98b815cf161c159824573746f636bff7365616c6564ffb50000
  00000000000d00000000000000e4ec9389815cf161c210a1416143616e6eff7365616c6564ffde000000000000004d00
  000000000000aa67482f815cf161c2b2ae828d64b0ed014161c1fc01835f9d2e9ed8f3838f90af9945e4614673657269
  616c6161c1b7eb010160581b73656c656374202a2066726f6d2073746f636b206c696d69742031ff7365616c6564ff47
  010000000000000d00000000000000d5d9c811815cf161c210a1416243626f62ff7365616c6564ff7001000000000000
  4d000000000000004661266e815cf161c2b2ae828d64b0ed014162c1fc01835f9d2e9ed8f3838f90af9945e461467365
  7269616c6161c1b7eb010160581b73656c656374202a2066726f6d2073746f636b206c696d69742031ff7365616c6564
  ffd901000000000000
  """

test "a sale from before there were holds has none until it's resumed" with scenarios {
  with_old_journal(journal_without_holds, () => {
    expect_run(1, """
      > sales
      2 rows
        sale='a' vendor='ann' attempt=1 table=null key=null
        sale='b' vendor='bob' attempt=1 table=null key=null
      > bob: resume b
      bob: b attempt 1 is blocked; 1 answer matched, so attempt 2 goes on
        1. select * from stock limit 1
           1 row
             serial=1
      > ann: resume a
      ann: a attempt 1 did not commit: answer 1 differs
        statement: select * from stock limit 1
        saw: 1 row
          serial=1
        now: 1 row
          serial=2
      > sales
      1 row
        sale='b' vendor='bob' attempt=2 table='stock' key=1
      """)
  })
}

// Written before sequences could be set. `receipts` has given 1, and then 2 to the open sale a.
const journal_without_settings = """
  76656e64206a6f75726e616c20310a100000000000000088a40046815cf161c1f929487265636569707473ff7365616c
  6564ff2b000000000000000d00000000000000963a056e815cf161c210a1416143616e6eff7365616c6564ff54000000
  0000000057000000000000002b994b4e815cf162c1f929487265636569707473c2b2ae828d64b0ed014161c1fc01835f
  9d2e9ed8f3838f90af9945e461416e6161c1b7eb020161c1b7eb02581a73656c656374206e6578742872656365697074
  7329206173206eff7365616c6564ffc700000000000000
  """

test "a database from before there were settings knows which numbers it has given" with scenarios {
  with_old_journal(journal_without_settings, () => {
    expect_run(1, """
      > sequence receipts 2
      error: receipts has already given 2
      > select next(receipts) as n
      1 row
        n=3
      > sequence receipts 5001
      receipts goes on from 5001
      > ann: resume a
      ann: a attempt 1 is blocked; 1 answer matched, so attempt 2 goes on
        1. select next(receipts) as n
           1 row
             n=2
      """)
  })
}

// Written before sold keys were refused. Keys 1 and 2 were sold, and 2 was inserted again.
const journal_with_restock = """
  76656e64206a6f75726e616c20310a28000000000000006198cf4c815cf161c1564583df308f9079a04573746f636ba1
  03df30503b2a3f4673657269616cc0b7eb0100ff7365616c6564ff43000000000000000d00000000000000a2c4311581
  5cf161c159824573746f636bff7365616c6564ff6c000000000000002d000000000000009cf10788815cf161c1ff09a2
  03755979a043d161c1b7eb01c1b7eb014573746f636b61c1b7eb02c1b7eb024573746f636bff7365616c6564ffb50000
  00000000000d00000000000000e4ec9389815cf161c210a1416143616e6eff7365616c6564ffde000000000000005c00
  000000000000c84ba339815cf162c2b2ae828d64b0ed014161c1fc01835f9d2e9ed8f3838f90af9945e4606001605819
  64656c6574652066726f6d2073746f636b206c696d69742031c2b2ae828d64b0ed014161c17ee48279a043d1c1b7eb01
  4573746f636bff7365616c6564ff5601000000000000250000000000000003bff53c815cf161c2b2ae828d64b0ed0141
  61c1b7e3a103755979a043d1e0c1b7eb014573746f636bff7365616c6564ff97010000000000000d0000000000000075
  7bff04815cf161c210a1416243616e6eff7365616c6564ffc0010000000000005c000000000000005a79fc18815cf162
  c2b2ae828d64b0ed014162c1fc01835f9d2e9ed8f3838f90af9945e460600160581964656c6574652066726f6d207374
  6f636b206c696d69742031c2b2ae828d64b0ed014162c17ee48279a043d1c1b7eb024573746f636bff7365616c6564ff
  380200000000000025000000000000000329744d815cf161c2b2ae828d64b0ed014162c1b7e3a103755979a043d1e0c1
  b7eb024573746f636bff7365616c6564ff79020000000000001e00000000000000af9366a7815cf161c1ff09a1037559
  79a043d161c1b7eb02c1b7eb024573746f636bff7365616c6564ffb302000000000000
  """

test "an older database's sales count, and a row that's already back stays until it's removed"
    with scenarios {
  with_old_journal(journal_with_restock, () => {
    expect_run(1, """
      > select * from stock
      1 row
        serial=2
      > insert into stock values (1)
      error: stock has already sold the key 1
      > insert into stock values (2)
      error: stock already has the key 2
      > ann: begin c
      ann: c attempt 1 began
      > ann: delete from stock
      ann: 1 row
      > ann: insert into stock values (2)
      ann: c attempt 1 did not commit: stock has already sold the key 2
      > delete from stock
      1 row
      > insert into stock values (2)
      error: stock has already sold the key 2
      """)
  })
}
