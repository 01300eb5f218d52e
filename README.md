# Capillary die corrections
This command turns a folder of capillary rheometer runs into true flow curves. Run each melt through several dies that have the same bore and different lengths. The command looks up each die in the lab's C library (dietable/), removes the entrance pressure by the Bagley correction, and then corrects the shear rate by the Rabinowitsch correction.

## Correcting a batch
Build it, which needs a C compiler, and try it on the example. To install it elsewhere, copy the whole of out/.

    stet release -o out/capillary
    out/capillary --dies example/dies.txt example/runs

It prints CSV, with a curve for each melt and bore:

    melt,bore_mm,apparent_rate_per_s,true_rate_per_s,wall_stress_kpa,viscosity_pa_s,entrance_pressure_mpa,power_law_slope,dies
    LDPE 190 C,1,60,75.3825,50.6786,672.286,0.935,0.493706,D-105 D-110 D-120
    LDPE 190 C,1,300,384.23,112.179,291.957,2.075,0.471016,D-105 D-110 D-120
    LDPE 190 C,1,1500,1961.45,230.821,117.679,4.645,0.448326,D-105 D-110 D-120

Each row is one *point*. It comes from a *step*, which is all the readings of a melt and bore whose apparent shear rates round to the same place on a grid. The grid has 100 steps to a decade.

### The input files
The die table has a serial, a bore and a length on each line. It's read once, as the batch begins.

    # serial  bore (mm)  length (mm)
    D-105     1.0        5.0

A run is a UTF-8 file whose name ends in `.run`. It has these four header lines, and then a piston speed and a steady pressure on each line. Runs are combined if their `melt` is spelled the same, so put the temperature in it.

    melt: LDPE 190 C
    serial: D-105
    bore_mm: 1.0
    barrel_mm: 15

    # mm/min  MPa
    2         1.95
    10        4.32
    50        9.26

### What's left out
Whatever can't be trusted is left out, and the batch goes on. Each run, reading or point that's left out is reported on standard error:

    capillary: b.run: run left out: it has the same header and readings as a.run

A run is left out if its file has a mistake, its die has no good entry in the table, its header disagrees with that entry, its barrel isn't wider than its bore, or it's a copy of another run. If the library crashes or returns an impossible die, there's a stack trace too. A point is left out if its entrance pressure is negative, or if it would be mostly noise (see Limits).

The exit code is 0 if nothing was left out, 1 if something was or a given length wasn't used, 2 if the batch couldn't start, and 3 if the output was lost.

## Giving a reground die's length
`--length SERIAL=L` uses L mm in place of the table's length for that die. Give it once for each die that has been ground back, and spell the serial as the table does.

    out/capillary --dies example/dies.txt --length D-120=18 example/runs

The die still needs a good entry in the table. L has to be longer than the die's bore and no longer than the table's length, or the die's runs are left out. If no run on the die is accepted, the length is reported as unused.

## Checking the readings
`--tolerance T` says how far a good pressure may be off, in percent. It has to be above 0 and below 100.

    out/capillary --dies example/dies.txt --tolerance 2 example/runs

A reading's *miss* is its distance in pressure from a line, as a percentage of its own pressure. A step's readings fit if none misses their least-squares line by more than T. If they don't fit, a reading is a *suspect* if the others have two different lengths and fit their own line. A sole suspect that misses that line by more than T is an *outlier*, and only it is left out. Otherwise the whole step is left out, and reported with its worst miss.

Four more columns then describe the readings that each point used. A wide margin leaves nothing out.

| Column | What it says |
|-|-|
| `readings` | How many there are. |
| `worst_miss_pct` | Their largest miss. It's empty if there are only two. |
| `wall_stress_margin_pct` | The most that the wall stress could change, in percent, if each pressure were off by up to T. |
| `entrance_margin_mpa` | The same for the entrance pressure, in MPa. |

## Limits
**A point is only printed if it has enough to go on.**
- Its longest die has to be at least 1.2 times as long as its shortest.
- It needs another usable rate, at least 8 steps (about 20%) from its own, to take a slope from.
- That slope has to be at least 0.05, so a stick-slip plateau isn't corrected.

**Some mistakes aren't caught.**
- A wrong barrel passes if it's wider than the bore, and so does a wrong given length that's between the bore and the table's length.
- A given length applies to all of the die's runs in the folder, so keep those from before it was ground in another one. The output doesn't show that a length was given.
- A pressure that barely rises with length still gives a point, as when the short die is left in for the long die's run.
- Rates that differ within a step can skew the wall stress as well as the entrance pressure, so run every die at the same rates.
- A file that's cut short inside its last number can't be told from a whole one.

**A tolerance can mislead.**
- No margin covers the slope, the true rate or the viscosity. Pressures that were 2% off at two close rates gave 895 Pa s for 2667, beside a margin of 3.9%.
- The margins cover only errors in pressure, and not those in a die's size, a speed or the temperature.
- Finding an outlier takes at least four readings at a step. With three, a bad one can cost the whole step, and with two it goes unnoticed.
- Several bad readings may fit each other, and make an outlier of a good one.
- If a step has just two lengths, and only one reading at one of them, nothing checks that reading, however small the worst miss is.
- Readings that are each within T of the truth can still miss their line by more. That's likeliest on the shortest die.

**Some good runs are left out.**
- A true repeat that agrees with another run in every value is taken for a copy.
- Bores have to agree exactly, so the die table should hold nominal bores.
- A run that's a link is left out if its path leaves the folder on the way, even if it ends inside.
- The program's own folder has to stay put during a batch. If it's moved, the library can't restart after a crash, and runs on dies that haven't been looked up yet are left out.

**A batch is held in memory.** One of 120,000 runs and 2.4 million readings took about 6 seconds and 770 MB, and a tolerance adds about 3 seconds. Each run on a damaged entry crashes the library again, which takes from 10 ms to about 70 ms with a table of 120,000 dies.

## What's proved, and what's only tested
These rules are proved for every batch that finishes. The proofs don't rule out a panic, or running out of memory.
- Every run in the folder is tried. Once it has been read and its die found, it's accepted exactly when its header, barrel and any given length suit that die and it isn't a copy. Its die is the one that the library returned, with any given length.
- Every reading in an accepted run's file ends up in exactly one place: in a point, in a step that's left out for a true reason, or left out as an outlier.
- A point uses the readings of one melt, bore and step. They come from at least two dies whose lengths are far enough apart, and it names just those dies. With a tolerance, they fit their line.
- A point's entrance pressure and wall stress are those of the exact least-squares line, and that entrance pressure isn't negative. Its slope comes from the nearest usable steps that are far enough away. Its worst miss is the largest, and its margins follow the formulas in src/certainty.stet.
- Each point has a row with those values, and whatever is left out gets a report. The batch counts as a success exactly when nothing was left out, unused or lost.

Two things are checked as the program runs, and the proofs about dies rest on the first. Each die that the library returns has a positive bore and is longer than that bore, and no entrance pressure is negative once it's rounded.

The rest is only tested, partly against a slow model and the exact flow of power-law melts:
- No proof covers a point's apparent rate, true rate or viscosity, the mean rates that go into its slope, or the size of rounding errors. Nor is it proved that the margins are the most that a value could change, or that a copy changes no digit of a row.
- Only tests cover reading the options, opening the files in the right order, turning text into numbers, and accepting every well-formed run.
- Only tests show that the C library answers with what the table says, and that the batch recovers from its crashes, whatever has happened to the table's file.
- Only tests cover how rows and reports are ordered and written, the melt and bore that a row shows, most of what a report says, and the exit codes.

`stet prove --list-claims` lists the exact claims, and `stet test --scripts` runs the tests. NOTES.md has the finer rules, and src/end_to_end/batches.tests shows how to add a test of the whole program.
