#!/usr/bin/env python3
"""Fails over again and again on a real disk, and sends SIGKILL to each command at a random time."""
import os
import random
import subprocess
import time

PROGRAM = os.environ["PROGRAM"]
ROUNDS = 100


def run(*arguments):
    return subprocess.run([PROGRAM, *arguments], check=True, stdout=subprocess.PIPE, text=True).stdout


def kill_and_repeat(folder, *arguments):
    """The killed command has to leave the folder as it was, or as a finished command leaves it."""
    before = run("menu", folder)
    process = subprocess.Popen([PROGRAM, *arguments], stdout=subprocess.DEVNULL)
    time.sleep(random.uniform(0, command_time))
    process.kill()
    process.wait()

    run("check", folder)
    interrupted = run("menu", folder)
    run(*arguments)
    assert interrupted in (before, run("menu", folder)), (arguments, interrupted)


primary, standby = "a", "b"
run("init", primary)
start = time.monotonic()
run("add", primary, "Satay", "8.50")
command_time = time.monotonic() - start
run("ship", primary, standby)

for turn in range(ROUNDS):
    kill_and_repeat(primary, "price", primary, "Satay", str(turn))
    kill_and_repeat(standby, "ship", primary, standby)
    kill_and_repeat(primary, "warn", primary, "Satay", f"nut-{turn}")
    kill_and_repeat(primary, "warn", primary, "Satay", f"seed-{turn}")
    kill_and_repeat(standby, "promote", standby)
    kill_and_repeat(primary, "ship", standby, primary)
    primary, standby = standby, primary

assert run("log", "a") == run("log", "b")
assert len(run("log", "a").splitlines()) == 2 + 2 * ROUNDS
stranded = [line.split()[-1] for line in (run("stranded", "a") + run("stranded", "b")).splitlines()]
turns = [*range(0, ROUNDS, 2), *range(1, ROUNDS, 2)]  # a was the primary in the even ones.
assert stranded == [f"{kind}-{turn}" for turn in turns for kind in ("nut", "seed")], stranded

# Every failover now undoes two warnings again, and all that's stranded is recovered.
for turn in range(ROUNDS, 2 * ROUNDS):
    run("warn", primary, "Satay", f"nut-{turn}")
    run("warn", primary, "Satay", f"seed-{turn}")
    run("promote", standby)
    run("ship", standby, primary)
    primary, standby = standby, primary
    kill_and_repeat(primary, "recover", standby, primary)
    kill_and_repeat(standby, "ship", primary, standby)

assert run("stranded", "a") == run("stranded", "b") == "no stranded changes\n"
recoveries = [line for line in run("log", "a").splitlines() if line.endswith("(recovered)")]
expected = [f"{kind}-{turn}" for turn in range(2 * ROUNDS) for kind in ("nut", "seed")]
assert sorted(line.split()[-2] for line in recoveries) == sorted(expected), recoveries
