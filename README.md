# Capillary die corrections
Turns a folder of capillary rheometer runs into true flow curves. It looks up each run's die in the lab's C library (dietable/), removes the entrance pressure by the Bagley correction, and then corrects the shear rate by the Rabinowitsch correction.

    stet release -o out/capillary    # needs a C compiler; ship the whole of out/
    out/capillary --dies example/dies.txt example/runs

That prints CSV, with a curve for each melt and bore:

    melt,bore_mm,apparent_rate_per_s,true_rate_per_s,wall_stress_kpa,viscosity_pa_s,entrance_pressure_mpa,power_law_slope,dies
    LDPE 190 C,1,60,75.3825,50.6786,672.286,0.935,0.493706,D-105 D-110 D-120
    LDPE 190 C,1,300,384.23,112.179,291.957,2.075,0.471016,D-105 D-110 D-120
    LDPE 190 C,1,1500,1961.45,230.821,117.679,4.645,0.448326,D-105 D-110 D-120

Each run or point that's left out, such as one with a negative entrance pressure, is reported on standard error in a line that starts with `capillary:`. If the library crashes or returns an impossible die, there's a stack trace too, and the batch goes on without that run.

It exits with 0 if nothing was left out, 1 if something was, 2 if it couldn't start, and 3 if the output was lost.

## Input
The die table has a serial, a bore and a length on each line:

    # serial  bore (mm)  length (mm)
    D-105     1.0        5.0

A run is a UTF-8 file whose name ends in `.run`. It has these four header lines, and then a piston speed and a steady pressure on each line. Runs are combined if their `melt` is spelled the same, so put the temperature in it.

    melt: LDPE 190 C
    serial: D-105
    bore_mm: 1.0
    barrel_mm: 15

    # mm/min  MPa
    2         1.95
    10        4.32
    50        9.26

## How sure it is
**Proved,** of the points before they're printed:
- A point's readings come from at least two dies with different serials and lengths. Its list of dies has all of those that it used, and no others.
- Its readings are all of one melt and one bore, and their apparent shear rates round to the same step of the grid. The formula for that rate is only tested.
- No reading is used if its run's header disagrees with the calibration about the serial or the bore.
- No point is built on a line whose exact intercept, the entrance pressure, is negative.
- Every reading of an accepted run is in a corrected point, or in the list of those left out.

**Checked on every lookup:** the die that the library returns has a positive bore, and is longer than its bore.

**Only tested:** the C library, recovering from its crashes, reading runs, and printing points and reports. So are the corrected values themselves, and that good points aren't left out, which are compared with a slow model and with the exact flow of power-law melts.

A batch is held in memory. One of 120,000 runs and 2.4 million readings, with 400 crashes, took 12 seconds and 750 MB.
