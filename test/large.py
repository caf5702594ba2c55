#!/usr/bin/env python3
"""Loads a large batch, sells from it, and resumes a long sale in a new process.

Then it marks the batch, and sells from it again, with and without many sales left open. Last, it
sets a sequence to many books of receipts, from the highest number down.
"""
import sys
import time

from program import vend

SCALE = int(sys.argv[1]) if len(sys.argv) > 1 else 1
STOCK, SALES, STATEMENTS = 200_000 * SCALE, 500 * SCALE, 1000 * SCALE
OPEN = 1000
TAKE = "ann: delete from stock limit 1 returning serial, pin\n"


def timed(title, script, exit_code=0):
    start = time.monotonic()
    stdout = vend(script, exit_code=exit_code).stdout
    print(f"{title}: {time.monotonic() - start:.2f} s")
    return stdout


def sales(prefix):
    return "".join(
        f"ann: begin {name}\n{TAKE}ann: insert into issued values ('{name}', :serial, :pin)\nann: commit\n"
        for name in (f"{prefix}{n}" for n in range(SALES))
    )


timed(
    "load",
    "create table stock (serial int primary key, pin text not null)\n"
    "create table issued (sale text primary key, serial int, pin text)\n"
    "insert into stock values " + ", ".join(f"({n}, '{n:020}')" for n in range(STOCK)) + "\n",
)
timed("sales", sales("s"))
timed("long sale", "ann: begin long\n" + TAKE * STATEMENTS)
resumed = timed("resume", "ann: resume long\nann: commit\n")
assert f"{STATEMENTS} answers matched" in resumed and resumed.endswith("attempt 2 committed\n")

left = STOCK - SALES - STATEMENTS
assert timed("count", "select count(*) from stock\n") == f"1 row\n  count={left}\n"
assert timed("sort", "select * from stock order by pin desc\n").count("\n") == left + 1

timed("marked sales", "vouchers stock\n" + sales("m"))
timed("holds", "".join(f"ann: begin open{n}\n{TAKE}" for n in range(OPEN)))
timed("sales past the holds", sales("h"))
listed = timed("list", "sales\n").splitlines()
assert listed[0] == f"{OPEN} rows" and len({row.split("key=")[1] for row in listed[1:]}) == OPEN
first = SALES + STATEMENTS + SALES
assert timed("held", "delete from stock\n", exit_code=1) == f"error: open0 holds stock {first}\n"
refused = timed("whole batch", "ann: begin all\nann: delete from stock returning pin\n", exit_code=1)
assert refused.endswith("began\nann: all attempt 1 did not commit: a sale can take only one voucher\n")
timed("abandon", "".join(f"abandon open{n} 1\n" for n in range(OPEN)))
assert timed("empty", "delete from stock\n") == f"{left - 2 * SALES} rows\n"

DRAW = "select next(receipts) as n\n"
TOP = 10**12
books = range(TOP, TOP - SALES, -1)
drawn = timed("books", "".join(f"sequence receipts {n}\n{DRAW}" for n in books))
assert drawn == "".join(f"receipts goes on from {n}\n1 row\n  n={n}\n" for n in books)
assert timed("past the books", DRAW) == f"1 row\n  n={TOP + 1}\n"
