#!/usr/bin/env python3
"""A batch's lines mustn't get slower as it grows.

It compares the time that runs spend computing, which depends little on the disk or on other load.
"""
import os
import subprocess
import sys

PROGRAM = os.environ["PROGRAM"]
SIZE = int(sys.argv[1]) if len(sys.argv) > 1 else 40_000
CREATE = "create table stock (serial int primary key, pin text not null, batch int)\n"


def vend(database, script, ending, exit_code=0):
    """Returns the run's time on the processor, outside the kernel."""
    with open(f"{database}.vend", "w") as file:
        file.write(script)
    with subprocess.Popen([PROGRAM, database, file.name], stdout=subprocess.PIPE, text=True) as run:
        output = run.stdout.read()
        _, status, usage = os.wait4(run.pid, 0)
    assert os.waitstatus_to_exitcode(status) == exit_code and output.endswith(ending), output[-300:]
    return usage.ru_utime


def rows(start=0):
    line = "ann: insert into stock values ({0}, '{0:020}', 7)\n"
    return "".join(line.format(n) for n in range(start, start + SIZE))


first = vend("db", f"{CREATE}ann: begin b\n{rows()}", "ann: 1 row\n")
second = vend("db", f"ann: resume b\n{rows(SIZE)}ann: commit\n", "attempt 2 committed\n")
assert second <= 4 * first, f"the halves took {first:.1f} s and {second:.1f} s"
