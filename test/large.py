#!/usr/bin/env python3
"""Loads a large batch, sells from it, and resumes a long sale in a new process, and marks the batch."""
import os
import subprocess
import sys
import time

PROGRAM = os.environ["PROGRAM"]
SCALE = int(sys.argv[1]) if len(sys.argv) > 1 else 1
STOCK, SALES, STATEMENTS = 200_000 * SCALE, 500 * SCALE, 1000 * SCALE
TAKE = "ann: delete from stock limit 1 returning serial, pin\n"


def vend(title, script, exit_code=0):
    start = time.monotonic()
    done = subprocess.run([PROGRAM, "db"], input=script, capture_output=True, text=True)
    assert done.returncode == exit_code, done.stderr
    print(f"{title}: {time.monotonic() - start:.2f} s")
    return done.stdout


def sales(prefix):
    return "".join(
        f"ann: begin {name}\n{TAKE}ann: insert into issued values ('{name}', :serial, :pin)\nann: commit\n"
        for name in (f"{prefix}{n}" for n in range(SALES))
    )


vend(
    "load",
    "create table stock (serial int primary key, pin text not null)\n"
    "create table issued (sale text primary key, serial int, pin text)\n"
    "insert into stock values " + ", ".join(f"({n}, '{n:020}')" for n in range(STOCK)) + "\n",
)
vend("sales", sales("s"))
vend("long sale", "ann: begin long\n" + TAKE * STATEMENTS)
resumed = vend("resume", "ann: resume long\nann: commit\n")
assert f"{STATEMENTS} answers matched" in resumed and resumed.endswith("attempt 2 committed\n")

left = STOCK - SALES - STATEMENTS
assert vend("count", "select count(*) from stock\n") == f"1 row\n  count={left}\n"
assert vend("sort", "select * from stock order by pin desc\n").count("\n") == left + 1

vend("marked sales", "vouchers stock\n" + sales("m"))
refused = vend("whole batch", "ann: begin all\nann: delete from stock returning pin\n", exit_code=1)
assert refused.endswith("began\nann: all attempt 1 did not commit: a sale can take only one voucher\n")
assert vend("empty", "delete from stock\n") == f"{left - SALES} rows\n"
