#!/usr/bin/env python3
"""A batch's lines mustn't get slower as it grows.

It compares the time that runs spend computing, which depends little on the disk or on other load.
"""
import sys
from concurrent.futures import ThreadPoolExecutor

from program import vend

SIZE = int(sys.argv[1]) if len(sys.argv) > 1 else 40_000
CREATE = "create table stock (serial int primary key, pin text not null, batch int)\nvouchers stock\n"


def rows(start, count, values="'{0:020}', 7)"):
    line = "ann: insert into stock values ({0}, " + values + "\n"
    return "".join(line.format(n) for n in range(start, start + count))


# Each kind of batch is a list of runs. A run has a script, how its output ends, and any exit code.
def resumed(size):
    return [
        (f"ann: begin b\n{rows(0, size)}", "ann: 1 row\n"),
        (f"ann: resume b\n{rows(size, size)}ann: commit\n", "attempt 2 committed\n"),
    ]


def run_again(size):
    script = f"ann: begin b\n{rows(0, size)}ann: commit\n"
    return [(script, "attempt 1 committed\n")] * 2


def from_first_answer(size):
    lines = rows(0, size, ":pin, :batch) returning serial")
    return [(f"ann: begin b\nann: select '' as pin, 7 as batch\n{lines}ann: commit\n", "committed\n")]


def failed(size):
    return [(f"ann: begin b\nann: select nope as n\n{rows(0, 2 * size)}", "not in a sale\n", 1)]


def lost_and_sent_again(size):
    lines = rows(0, size)
    return [(f"ann: begin b\nann: disconnect\n{lines}ann: resume b\n{lines}ann: commit\n", "committed\n", 1)]


def times(kind, size):
    database = f"{kind.__name__}-{size}"
    seconds = []
    for script, ending, *exit_code in [(CREATE, "stock holds vouchers\n"), *kind(size)]:
        run = vend(script, database, *exit_code)
        assert run.stdout.endswith(ending), run.stdout[-300:]
        seconds.append(run.cpu_seconds)
    return seconds[1:]


# If each line's cost grew with the batch, ten times the lines would take a hundred times as long.
def check(kind):
    small, large = times(kind, SIZE // 10), times(kind, SIZE)
    print(f"{kind.__name__}: {sum(small):.1f} s, and {sum(large):.1f} s for ten times the lines")
    assert sum(large) <= 20 * sum(small) + 1, f"{kind.__name__} gets slower as it grows"
    assert large[-1] <= 4 * large[0], f"{kind.__name__} took {large[0]:.1f} s, and then {large[-1]:.1f} s"


KINDS = [resumed, run_again, from_first_answer, failed, lost_and_sent_again]
with ThreadPoolExecutor(len(KINDS)) as pool:
    list(pool.map(check, KINDS))
