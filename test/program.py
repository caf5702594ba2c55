"""How the scripts in this folder run the built program."""
import os
import subprocess
from collections import namedtuple
from concurrent.futures import ThreadPoolExecutor
from contextlib import suppress

PROGRAM = os.environ["PROGRAM"]

# `cpu_seconds` is the run's time on the processor, outside the kernel.
Run = namedtuple("Run", "stdout stderr cpu_seconds")


def vend(script, database="db", exit_code=0):
    """Runs the script to its end, and checks the exit code."""
    pipes = dict.fromkeys(("stdin", "stdout", "stderr"), subprocess.PIPE)
    with subprocess.Popen([PROGRAM, database], text=True, **pipes) as process, ThreadPoolExecutor() as pool:
        stdout, stderr = pool.submit(process.stdout.read), pool.submit(process.stderr.read)
        with suppress(BrokenPipeError), process.stdin:
            process.stdin.write(script)
        _, status, usage = os.wait4(process.pid, 0)
    run = Run(stdout.result(), stderr.result(), usage.ru_utime)
    assert os.waitstatus_to_exitcode(status) == exit_code, run.stdout[-300:] + run.stderr
    return run
