#!/usr/bin/env python3
"""Changes the die table's file during a batch, around crashes of the library. The rows, the reports
and the exit code have to be those of a batch whose table was left alone.
"""
import fcntl
import os
import random
import shutil
import signal
import subprocess
import threading
from pathlib import Path

TABLE = "A5 1 5\nA10 1 10\nA20 1 20\nBAD 1\n"
FILE = Path("shared/v1/dies.txt")
LINK = Path("shared/table")
held = []


def write_run(name, serial, pressure):
    header = f"melt: PP\nserial: {serial}\nbore_mm: 1\nbarrel_mm: 15\n"
    Path(f"runs/{name}.run").write_text(f"{header}1 {pressure}\n4 {2 * pressure}\n")


def write_stall(name):
    """The reports on these empty runs are more than a pipe holds, so the batch waits among them."""
    for i in range(1000):
        Path(f"runs/{name}-stall-{i:0200}.run").touch()


def restore():
    while held:
        held.pop().close()
    shutil.rmtree("shared", ignore_errors=True)
    FILE.parent.mkdir(parents=True)
    FILE.write_text(TABLE)
    LINK.symlink_to("v1/dies.txt")


def leave_alone():
    pass


def rename_over():
    Path("new").write_text(TABLE)
    Path("new").replace(FILE)


def repoint_link():
    Path("shared/other.txt").write_text(TABLE)
    Path("new").symlink_to("other.txt")
    Path("new").replace(LINK)


def remove():
    FILE.unlink()


def empty():
    FILE.write_text("")


def edit():
    """Changes a length, drops a die, mends the damaged entry and adds a die that was missing."""
    FILE.write_text("A5 1 7\nA20 1 25\nBAD 1 10\nNEW 1 30\n")


def append():
    with FILE.open("a") as file:
        file.write("A10 1 10\nA20 1 20\n")


def forbid():
    FILE.chmod(0)


def replace_by_link():
    repoint_link()
    Path("new").symlink_to("../other.txt")
    Path("new").replace(FILE)


def replace_by_pipe():
    FILE.unlink()
    os.mkfifo(FILE)


def move_folder():
    FILE.parent.rename("shared/v2")


def hold_lease():
    """Whoever opens the file then has to wait, as on a file server."""
    held.append(FILE.open())
    fcntl.fcntl(held[-1], fcntl.F_SETLEASE, fcntl.F_WRLCK)


CHANGES = [rename_over, repoint_link, remove, empty, edit, append, forbid, replace_by_link,
           replace_by_pipe, move_folder, hold_lease]


def keep_changing(until):
    while not until.wait(0.001):
        random.choice(CHANGES)()
        restore()


def run_batch(table, changes):
    """Makes one of the changes at each stall, and returns all that the batch tells its user."""
    restore()
    command = [os.environ["PROGRAM"], "--dies", table, "runs"]
    batch = subprocess.Popen(command, stdout=subprocess.PIPE, stderr=subprocess.PIPE, text=True)
    pending, reports = list(changes), []
    for line in batch.stderr:
        if f"-stall-{0:0200}.run" in line:
            pending.pop(0)()
        elif line.startswith("capillary:") and "-stall-" not in line:
            reports.append(line.strip())
    assert not pending, reports
    return batch.stdout.read().splitlines()[1:], reports, batch.wait()


def expect_outcome(table, changes, reports):
    outcome = run_batch(table, changes)
    assert outcome == (ROWS, reports, 1), (table, [change.__name__ for change in changes], outcome)


signal.signal(signal.SIGIO, signal.SIG_IGN)  # It asks for a lease to be given up.
os.mkdir("runs")
write_run("a", "A5", 3)
write_stall("b")
write_run("c", "BAD", 50)
write_run("d", "A10", 5)
write_stall("e")
write_run("f", "BAD", 50)
write_run("g", "A20", 9)
write_run("h", "NEW", 13)

CRASH = "run left out: the die-table library crashed on die BAD, or couldn't reload after a crash"
ROWS = ["PP,1,30,37.5,100,2666.67,1,0.5,A5 A10 A20", "PP,1,120,150,200,1333.33,2,0.5,A5 A10 A20"]
reports = [
    f"capillary: c.run: {CRASH}",
    f"capillary: f.run: {CRASH}",
    "capillary: h.run: run left out: die NEW isn't in the die table",
]

# Each change is made before the first crash or the second, and lasts or is undone.
for table in [FILE, LINK]:
    expect_outcome(table, [leave_alone, leave_alone], reports)
    for change in CHANGES:
        for changes in [[change, leave_alone], [change, restore], [leave_alone, change]]:
            expect_outcome(table, changes, reports)

# With 200 more crashes, changes also land while the library is restarting.
for i in range(200):
    write_run(f"c{i:03}", "BAD", 50)
    reports.insert(1 + i, f"capillary: c{i:03}.run: {CRASH}")

ended = threading.Event()
changer = threading.Thread(target=keep_changing, args=[ended], daemon=True)
expect_outcome(LINK, [changer.start, leave_alone], reports)
assert changer.is_alive()
ended.set()
changer.join()
