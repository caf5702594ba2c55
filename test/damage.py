#!/usr/bin/env python3
"""Takes a block, and then one line's record, out of the middle of a journal of 1,000 sales."""
from pathlib import Path

from program import vend

JOURNAL = Path("db/journal")
SALES = 1000


def sell(numbers):
    sale = "ann: begin s{}\nann: delete from stock limit 1 returning pin\nann: commit\n"
    vend("".join(sale.format(n) for n in numbers))


vend(
    "create table stock (serial int primary key, pin text not null)\nvouchers stock\n"
    "insert into stock values " + ", ".join(f"({n}, '{n:04}')" for n in range(SALES + 1)) + "\n"
)
sell(range(SALES // 2))
start = JOURNAL.stat().st_size
vend("update stock set pin = 'new' limit 1\n")
end = JOURNAL.stat().st_size
sell(range(SALES // 2, SALES))

whole = JOURNAL.read_bytes()
for damaged in (whole[: start + 5] + whole[start + 5 + 4096 :], whole[:start] + whole[end:]):
    JOURNAL.write_bytes(damaged)
    refused = vend("sales\n", exit_code=3)
    assert (refused.stdout, refused.stderr) == ("", f"vend: the journal is damaged at byte {start}\n")
    assert JOURNAL.read_bytes() == damaged

JOURNAL.write_bytes(whole)
counted = vend("select count(*) from stock\n")
assert (counted.stdout, counted.stderr) == ("1 row\n  count=1\n", "")
