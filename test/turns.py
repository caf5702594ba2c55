#!/usr/bin/env python3
"""Real processes wait for their turns behind slow scripts, and behind runs that are killed or stopped."""
import select
import signal
import subprocess
import time

from program import PROGRAM, vend

STOCK = 200_000
COUNT = "select count(*) from stock"
runs = []


def start(*arguments, stdout=subprocess.PIPE):
    command = [PROGRAM, "db", *arguments]
    runs.append(subprocess.Popen(command, stdin=subprocess.PIPE, stdout=stdout, bufsize=0))
    return runs[-1]


def send(run, line):
    run.stdin.write(f"{line}\n".encode())


def count_from(run):
    assert select.select([run.stdout], [], [], 30)[0], "it's still waiting"
    assert run.stdout.readline() == b"1 row\n"
    return int(run.stdout.readline().split(b"=")[1])


def count(run):
    send(run, COUNT)
    return count_from(run)


load = "create table stock (serial int primary key, pin text not null)\ninsert into stock values "
load += ", ".join(f"({n}, '{n:020}')" for n in range(STOCK)) + "\n"
vend(load)
with open("recall", "w") as file:
    file.write("delete from stock order by pin desc limit 1\n" * 5000)

try:
    till, killed, stopped = start(), start(), start()
    assert count(till) == count(killed) == count(stopped) == STOCK

    # Each line of a script removes a voucher, so the count shows how many turns the scripts had.
    scripts = [start("recall", stdout=subprocess.DEVNULL) for _ in range(2)]
    left = STOCK
    while left > STOCK - 60:
        time.sleep(0.01)
        before, left = left, count(till)
        assert before - left <= 5 * len(scripts), f"a line waited for {before - left} others"

    # One script is now in its turn, and the other is waiting. The till is last in the queue.
    for script in scripts:
        script.send_signal(signal.SIGSTOP)
    for run in (killed, stopped, till):
        send(run, COUNT)
        time.sleep(0.1)
    stopped.send_signal(signal.SIGSTOP)
    for run in (killed, *scripts):
        run.kill()
    left = count_from(till)
    assert all(count(till) == left for _ in range(20))

    stopped.send_signal(signal.SIGCONT)
    assert count_from(stopped) >= left
finally:
    for run in runs:
        run.kill()
        run.wait()
