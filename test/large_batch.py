#!/usr/bin/env python3
"""Corrects a large batch of simulated power-law melts, in three trials:

1. The rows have to match the melts' true flow.
2. With a third of the table's lengths wrong, giving the true ones has to change nothing.
3. With copies of a third of the runs as well, each has to be reported, and no row may change.

The pressures come from the exact flow of such a melt through a tube, and each point has readings
from three barrels. The library crashes about once every 50 melts. To try another size, pass the
number of melts.
"""
import csv
import math
import os
import shutil
import subprocess
import sys

MELTS = int(sys.argv[1]) if len(sys.argv) > 1 else 1000
DAMAGED = range(0, MELTS, 50)  # These melts also have a run on a damaged entry.
BORES = [1, 2]
RATIOS = [5, 10, 30]
BARRELS = {5: 15, 10: 9.55, 30: 20}  # Each ratio is run on a different rheometer.
FLOWS = [1.5 * 1.4**i for i in range(20)]  # In cubic mm a second.


def power_law(melt):
    """Returns the consistency in Pa s^n, and the index n."""
    return 2000 + melt % 9000, 0.2 + melt % 10 / 10


def write_run(melt, serial, bore, ratio):
    consistency, n = power_law(melt)
    barrel = BARRELS[ratio]
    with open(f"runs/{melt}-{serial}.run", "w") as run:
        run.write(f"melt: {melt}\nserial: {serial}\nbore_mm: {bore}\nbarrel_mm: {barrel}\n")
        for flow in FLOWS:
            speed = 60 * flow / (math.pi * (barrel / 2) ** 2)
            rate = (3 + 1 / n) * flow / (math.pi * (bore / 2) ** 3)
            stress = consistency * rate**n
            run.write(f"{speed} {stress * (4 * ratio + 7) / 1e6}\n")


def write_batch():
    os.mkdir("runs")
    with open("dies.txt", "w") as table:
        for melt in range(MELTS):
            for bore in BORES:
                for ratio in RATIOS:
                    table.write(f"D{melt}-{bore}-{ratio} {bore} {bore * ratio}\n")
                    write_run(melt, f"D{melt}-{bore}-{ratio}", bore, ratio)
        for melt in DAMAGED:
            table.write(f"BAD{melt} 1 ??\n")
            write_run(melt, f"BAD{melt}", 1, 5)


def correct(options):
    """Returns the CSV and the reports. The damaged entries always make the exit code 1."""
    command = [os.environ["PROGRAM"], "--dies", "dies.txt", "runs", *options]
    result = subprocess.run(command, capture_output=True, text=True)
    assert result.returncode == 1, result.returncode
    reports = [line for line in result.stderr.splitlines() if line.startswith("capillary:")]
    return result.stdout, reports


def expect_true_flow(sheet):
    rows = list(csv.DictReader(sheet.splitlines()))
    assert len(rows) == MELTS * len(BORES) * len(FLOWS), len(rows)
    for row in rows:
        consistency, n = power_law(int(row["melt"]))
        rate = float(row["true_rate_per_s"])
        expected = {
            "power_law_slope": n,
            "viscosity_pa_s": consistency * rate ** (n - 1),
            "wall_stress_kpa": consistency * rate**n / 1e3,
            "entrance_pressure_mpa": 7 * consistency * rate**n / 1e6,
        }
        for column, value in expected.items():
            assert math.isclose(float(row[column]), value, rel_tol=1e-4), (column, value, row)
        dies = [f"D{row['melt']}-{row['bore_mm']}-{ratio}" for ratio in RATIOS]
        assert row["dies"].split() == dies


def spoil_lengths():
    """Makes a third of the table's lengths wrong, and returns options that give the true ones."""
    options = []
    with open("dies.txt") as table:
        entries = [line.split() for line in table]
    with open("dies.txt", "w") as table:
        for serial, bore, length in entries:
            if serial.endswith("-10"):
                options.append(f"--length={serial}={length}")
                length = 77
            table.write(f"{serial} {bore} {length}\n")
    return options


def copy_runs():
    """Copies a third of the runs, and returns the reports that are due. The copies' names sort
    first, so it's the originals that are left out.
    """
    reports = []
    for name in sorted(os.listdir("runs")):
        if name.endswith("-30.run"):
            shutil.copy(f"runs/{name}", f"runs/+{name}")
            reason = f"it has the same header and readings as +{name}"
            reports.append(f"capillary: {name}: run left out: {reason}")
    return reports


# 1. The true flow.
write_batch()
sheet, crashes = correct([])
expect_true_flow(sheet)
assert len(crashes) == len(DAMAGED) and all("crashed on die BAD" in line for line in crashes)

# 2. Given lengths.
true_lengths = spoil_lengths()
assert correct(true_lengths) == (sheet, crashes)

# 3. Copies.
copies = copy_runs()
assert correct(true_lengths) == (sheet, sorted(crashes + copies))
