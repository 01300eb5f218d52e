#!/usr/bin/env python3
"""Checks steps that have very many readings, where trying each one against all the others would
take hours. To try another size, pass the number of readings at a step.
"""
import os
import subprocess
import sys

READINGS = int(sys.argv[1]) if len(sys.argv) > 1 else 100_000
LENGTHS = [5, 10, 20, 30]

# The bad readings come last, so a search from the start finds them last. One step has none, one has
# a single one, and one has two.
BAD = "8 13\n32 26\n32 78\n"

os.mkdir("runs")
header = "melt: PE\nserial: D{}\nbore_mm: 1\nbarrel_mm: 15\n"
with open("dies.txt", "w") as table:
    for length in LENGTHS:
        table.write(f"D{length} 1 {length}\n")
        pressure = 1 + 2 * length // 5
        sweep = f"2 {pressure}\n8 {2 * pressure}\n32 {4 * pressure}\n"
        with open(f"runs/D{length}.run", "w") as run:
            run.write(header.format(length) + sweep * (READINGS // 4))
with open("runs/last.run", "w") as run:
    run.write(header.format(30) + BAD)

command = [os.environ["PROGRAM"], "--dies", "dies.txt", "--tolerance", "2", "runs"]
result = subprocess.run(command, capture_output=True, text=True, timeout=300)
assert result.returncode == 1, result.returncode
assert result.stdout.splitlines()[1:] == [
    f"PE,1,60,75,100,1333.33,1,0.5,D5 D10 D20 D30,{READINGS},0,3.76271,0.205085",
    f"PE,1,240,300,200,666.667,2,0.5,D5 D10 D20 D30,{READINGS},0,3.76271,0.410169",
], result.stdout
assert result.stderr.splitlines() == [
    "capillary: last.run: reading left out: 8 mm/min, 13 MPa, is 100% off the line of the others",
    "capillary: PE, 1 mm bore, 960/s (dies: D5 D10 D20 D30): point left out:"
    " its readings don't lie on a line, worst miss 100%",
], result.stderr
