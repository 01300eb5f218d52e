#!/usr/bin/env python3
"""Changes the die table's file during a batch, around crashes of the library. The rows, the reports
and the exit code have to be those of a batch whose table was left alone.
"""
import fcntl
import os
import shutil
import signal
import subprocess
from pathlib import Path

TABLE = "A5 1 5\nA10 1 10\nA20 1 20\nBAD 1\n"
FILE = Path("shared/v1/dies.txt")
LINK = Path("shared/table")
held = []


def write_run(name, serial, pressure):
    header = f"melt: PP\nserial: {serial}\nbore_mm: 1\nbarrel_mm: 15\n"
    Path(f"runs/{name}.run").write_text(f"{header}1 {pressure}\n4 {2 * pressure}\n")


def write_stall(name):
    """The reports on these empty runs are more than a pipe holds, so the batch waits among them."""
    for i in range(1000):
        Path(f"runs/{name}-stall-{i:0200}.run").touch()


def restore():
    while held:
        held.pop().close()
    shutil.rmtree("shared", ignore_errors=True)
    FILE.parent.mkdir(parents=True)
    FILE.write_text(TABLE)
    LINK.symlink_to("v1/dies.txt")


def leave_alone():
    pass


def rename_over():
    Path("new").write_text(TABLE)
    Path("new").replace(FILE)


def repoint_link():
    Path("shared/other.txt").write_text(TABLE)
    Path("new").symlink_to("other.txt")
    Path("new").replace(LINK)


def remove():
    FILE.unlink()


def empty():
    FILE.write_text("")


def hold_lease():
    """Whoever opens the file then has to wait, as on a file server."""
    held.append(FILE.open())
    fcntl.fcntl(held[-1], fcntl.F_SETLEASE, fcntl.F_WRLCK)


def run_batch(table, changes):
    """Makes one of the changes at each stall, and returns all that the batch tells its user."""
    restore()
    command = [os.environ["PROGRAM"], "--dies", table, "runs"]
    batch = subprocess.Popen(command, stdout=subprocess.PIPE, stderr=subprocess.PIPE, text=True)
    pending, reports = list(changes), []
    for line in batch.stderr:
        if f"-stall-{0:0200}.run" in line:
            pending.pop(0)()
        elif line.startswith("capillary:") and "-stall-" not in line:
            reports.append(line.strip())
    assert not pending, reports
    return batch.stdout.read().splitlines()[1:], reports, batch.wait()


def expect_no_effect(table, changes):
    outcome = run_batch(table, changes)
    assert outcome == EXPECTED, (table, [change.__name__ for change in changes], outcome)


signal.signal(signal.SIGIO, signal.SIG_IGN)  # It asks for a lease to be given up.
os.mkdir("runs")
write_run("a", "A5", 3)
write_stall("b")
write_run("c", "BAD", 50)
write_run("d", "A10", 5)
write_stall("e")
write_run("f", "A20", 9)

CRASH = "run left out: the die-table library crashed on die BAD, or couldn't reload after a crash"
EXPECTED = (
    ["PP,1,30,37.5,100,2666.67,1,0.5,A5 A10 A20", "PP,1,120,150,200,1333.33,2,0.5,A5 A10 A20"],
    [f"capillary: c.run: {CRASH}"],
    1,
)

expect_no_effect(LINK, [leave_alone, leave_alone])
for change in [repoint_link, remove, empty, hold_lease]:
    expect_no_effect(LINK, [change, restore])
