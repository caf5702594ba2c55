#!/usr/bin/env python3
"""Four vendors sell from one batch at once, in real processes that are killed at random moments.

Each runs its script again until it gets through. Every sale must then have exactly one voucher,
and it must be the one that the vendor was shown whenever it was told that the sale had committed.
That's done with an unmarked batch, and then with a marked one. There no sale may ever fail, or be
shown any voucher but the one that it ends up with.
"""
import random
import re
import shutil
import subprocess
import time
from concurrent.futures import ThreadPoolExecutor

from program import PROGRAM, vend

VENDORS = ["ann", "bob", "cy", "di"]
SALES = 40
KILLS = 30
STOCK = 500


def sale(vendor, number):
    name = f"{vendor}-{number}"
    take = "delete from stock limit 1 returning serial"
    issue = f"insert into issued values (next(receipts), '{name}', :serial)"
    requests = [
        [take, issue, "commit"],
        [take, "disconnect", f"resume {name}", issue, "commit"],
        [take, issue, "commit unanswered", f"resume {name}", "commit"],
        [take, issue, "commit delayed", f"resume {name}", "commit"],
    ][number % 4]
    return "".join(f"{vendor}: {request}\n" for request in [f"begin {name}", *requests])


def sell(vendor, is_marked):
    with open(vendor, "w") as file:
        file.write("".join(sale(vendor, number) for number in range(SALES)))
    told = set()
    for run in range(KILLS + len(VENDORS) * SALES):
        process = subprocess.Popen([PROGRAM, "db", vendor], stdout=subprocess.PIPE, text=True)
        output = ""
        if run < KILLS:
            output = "".join(process.stdout.readline() for _ in range(random.randrange(1 + run * 20)))
            time.sleep(random.random() / 1000)
            process.kill()
        output += process.stdout.read()
        assert process.wait() in ((0, 1, -9) if run < KILLS else (0, 1)), output
        assert not is_marked or (process.returncode != 1 and "did not commit" not in output), output
        name = shown = None
        for line in output.splitlines():
            if found := re.match(r"\w+: (\S+) attempt ", line):
                name = found[1]
            if found := re.fullmatch(r" +serial=(\d+)", line):
                shown = found[1]
                if is_marked:
                    told.add((name, shown))
            if found := re.fullmatch(r"\w+: (\S+) attempt \d+ committed", line):
                told.add((found[1], shown))
        if process.returncode == 0:
            return told
    raise AssertionError(f"{vendor} never got through")


for is_marked in (False, True):
    vend(
        "create table stock (serial int primary key)\n"
        "create table issued (receipt int primary key, sale text, serial int)\n"
        "insert into stock values " + ", ".join(f"({serial})" for serial in range(STOCK)) + "\n"
        + ("vouchers stock\n" if is_marked else "")
    )
    with ThreadPoolExecutor(len(VENDORS)) as pool:
        told = set().union(*pool.map(lambda vendor: sell(vendor, is_marked), VENDORS))

    issued = re.findall(r"sale='(.*)' serial=(\d+)", vend("select * from issued\n").stdout)
    left = re.findall(r"serial=(\d+)", vend("select * from stock\n").stdout)
    assert sorted(name for name, _ in issued) == sorted(f"{v}-{n}" for v in VENDORS for n in range(SALES))
    assert sorted(map(int, left + [serial for _, serial in issued])) == list(range(STOCK))
    assert told == set(issued)
    assert vend("sales\n").stdout == "0 rows\n"
    shutil.rmtree("db")
