# Capillary die corrections
Turns a folder of capillary rheometer runs into true flow curves. It looks up each run's die in the lab's C library (dietable/), removes the entrance pressure by the Bagley correction, and then corrects the shear rate by the Rabinowitsch correction.

    stet release -o out/capillary    # needs a C compiler; ship the whole of out/
    out/capillary --dies example/dies.txt example/runs

That prints CSV, with a curve for each melt and bore:

    melt,bore_mm,apparent_rate_per_s,true_rate_per_s,wall_stress_kpa,viscosity_pa_s,entrance_pressure_mpa,power_law_slope,dies
    LDPE 190 C,1,60,75.3825,50.6786,672.286,0.935,0.493706,D-105 D-110 D-120
    LDPE 190 C,1,300,384.23,112.179,291.957,2.075,0.471016,D-105 D-110 D-120
    LDPE 190 C,1,1500,1961.45,230.821,117.679,4.645,0.448326,D-105 D-110 D-120

Each run, reading or point that's left out, such as one with a negative entrance pressure, is reported on standard error in a line that starts with `capillary:`. If the library crashes or returns an impossible die, there's a stack trace too, and the batch goes on without that run.

It exits with 0 if nothing was left out, 1 if something was or a given length wasn't used, 2 if it couldn't start, and 3 if the output was lost.

## A reground die
`--length SERIAL=L` uses L mm in place of the table's length for that die, without changing the table. Give it once for each die that has been ground back.

    out/capillary --dies example/dies.txt --length D-120=18 example/runs

L counts wherever a length does: in the Bagley line, the limits on lengths, the order in `dies`, and all that `--tolerance` does. The output doesn't show that a length was given.
- The value is split at its last `=`. If there's none, SERIAL is empty, L isn't a number above zero, or a serial is given twice, it reports a bad length and exits with 2.
- Spell SERIAL as the table does. The die still needs a good entry there, which gives its bore.
- L has to be longer than that bore, and no longer than the table's length, or the die's runs are left out and reported.
- L applies to all of the die's runs in the folder, even those from before it was ground. Keep those in another folder.
- If no run on the die is accepted, the batch goes on, exits with 1, and reports:

      capillary: the length given for d-120 wasn't used

## Checking the readings
`--tolerance T` says how far a good pressure may be off, in percent. It has to be above 0 and below 100.

    out/capillary --dies example/dies.txt --tolerance 2 example/runs

A reading's miss is its distance in pressure from a line, as a percentage of its own pressure. A step's readings fit if none misses their least-squares line by more than T. If they don't fit, a reading is a suspect if the others have two different lengths and fit their own line.
- If there's just one suspect, and it misses that line by more than T, it's left out, and the step goes on as if it had never been taken:

      capillary: D30.run: reading left out: 8 mm/min, 19.5 MPa, is 33.3333% off the line of the others

- Otherwise the whole step is left out and reported, with its worst miss.

Four more columns then follow `dies`, about the readings that the point used:

| Column | What it says | In the example's first row |
|-|-|-|
| `readings` | How many there are. | 3 |
| `worst_miss_pct` | Their largest miss. It's empty if there are only two. | 0.0732601 |
| `wall_stress_margin_pct` | The most that the wall stress could change, in percent, if each pressure were off by up to T. | 5.03312 |
| `entrance_margin_mpa` | The same for the entrance pressure, in MPa. | 0.1185 |

A wide margin leaves nothing out. Keep in mind that:
- Blaming a reading takes at least four at a step. With three, a bad one can cost the whole step, and with two it goes unnoticed.
- Several bad readings can mislead: they may fit each other, and get a good one blamed.
- The margins cover only errors in pressure, and not those in a die's size, a speed or the temperature.
- If a step has just two lengths, and only one reading at one of them, the line goes through that reading. Nothing checks it, however small the worst miss is.
- The line shares out an error among the readings, so ones that are each within T of the truth can still miss it by more. That's likeliest on the shortest die.

## Input
The die table has a serial, a bore and a length on each line:

    # serial  bore (mm)  length (mm)
    D-105     1.0        5.0

It's read once, as the batch begins, so changing or removing it afterwards has no effect on that batch.

A run is a UTF-8 file whose name ends in `.run`. It has these four header lines, and then a piston speed and a steady pressure on each line. Runs are combined if their `melt` is spelled the same, so put the temperature in it.

    melt: LDPE 190 C
    serial: D-105
    bore_mm: 1.0
    barrel_mm: 15

    # mm/min  MPa
    2         1.95
    10        4.32
    50        9.26

A run is left out and reported if its barrel isn't wider than its bore, as when it's given in meters.

So is a copy, which has the same four header values and the same readings, in the same order, as an accepted run whose name sorts earlier. Values are compared as they're read, so comments, spacing, the order of the header lines, and `13` against `13.00` don't matter. Repeated readings within a run each count.

    capillary: b.run: run left out: it has the same header and readings as a.run

## Limits
A point that would be mostly noise is left out and reported:
- **Lengths.** The longest die with a reading at a step has to be at least 1.2 times as long as the shortest.
- **Rates.** A point takes its slope from the nearest usable steps that are at least 8 steps of the grid (about 20%) from its own. It needs one on at least one side.
- **Slope.** A slope has to be at least 0.05, so a stick-slip plateau isn't corrected.

When you set up a batch, keep in mind that:
- A wrong barrel isn't caught if it's wider than the bore, and nor is a wrong given length that's between the bore and the table's length.
- A true repeat that agrees with another run in every value is taken for a copy.
- Bores have to agree exactly, so the die table should hold nominal bores.
- The grid has 100 steps to a decade, and pressures aren't shifted within a step. Rates that differ within one can skew the entrance pressure, so run every die at the same rates.
- A file needn't end with a line ending, so one that's cut short inside its last number can't be told from a whole one.
- A point with a negative entrance pressure is reported and not printed.

## How sure it is
The proofs cover which readings go into each point, and its entrance pressure, wall stress and slope. Its apparent rate, true rate and viscosity are only tested. The proofs are about a batch that finishes, so they don't rule out a panic, or running out of memory.

**Proved, from a run's file to its readings:**
- Every `.run` file in the folder is tried, however many others are refused.
- An accepted run has its file's name, the header that the file gives, and a reading for each other line that isn't blank or a comment.
- A run's die is the one that the library returned for the serial in its header, and a serial stands for one die throughout a batch.
- If `--length` names exactly that serial, the die has the given length. Otherwise it has the library's.
- Once a run has been read and its die found, it's accepted exactly when its header has that die's serial and bore, its barrel is wider than the bore, any given length is longer than the bore and no longer than the library's, and no run with the same header and readings has been accepted before it.
- No two accepted runs have the same header and readings. That adding a copy changes no digit of a row is only tested.
- A reading's apparent shear rate is 8 × piston speed × barrel² / bore³, with the speed in mm per second. Its step is 100 log10 of that, rounded.

**Proved, of each corrected point:**
- It's built from all the accepted readings of one melt, bore and step, and from no others. It may lack just one: a bad reading that's left out on its own.
- With a tolerance, none of the readings that it used misses their line by more than that, compared exactly.
- Its readings come from at least two dies with different serials, and the longest is at least 1.2 times as long as the shortest. Each die has the point's bore, which is positive, and is longer than that bore.
- None of its readings is from a barrel that isn't wider than its bore, or a die that's longer than the library says.
- Its list of dies has all of those that it used, and no others.
- Its entrance pressure and wall stress are those of the exact least-squares line through its readings, and that entrance pressure isn't negative.
- Its slope is that of log wall stress against log apparent rate, between its two neighbors. The slope is at least 0.05, and the two are at least 8 steps apart. The rates in it are means over a step, which are only tested.
- Its neighbor on each side is the nearest usable step of its melt and bore that's at least 8 steps away. If one side has none, the point stands in for it.
- Its worst miss is the largest of its readings' misses, and is empty just when there are two readings.
- Its margins follow the formulas in src/certainty.stet. That those give the most that a value could change is only tested.

**Proved, of what's left out:**
- Every reading of an accepted run ends up in exactly one place: in a corrected point, in a step that's left out, or left out on its own. Identical readings each count.
- A reading is left out on its own exactly when its step's lengths are far enough apart, the step doesn't fit, and it's the only suspect and misses the others' line by more than the tolerance. It's then in no point, whether printed or only a neighbor.
- A step is only left out for a reason that's true of it.
- A step with a negative entrance pressure is always left out for that reason, unless it's already left out for its dies' lengths or because its readings don't fit.

**Proved, of the output:**
- There's one row for each corrected point, with that point's entrance pressure, wall stress, slope and dies. With a tolerance, its count of readings, worst miss and margins follow, and without one nothing does.
- A report is made for each run, step and reading that's left out, and for each given length whose die has no accepted run.
- The report on a reading gives its run's name and its miss. The report on a step gives the value at fault, if that's a negative entrance pressure, a worst miss or a slope that's too flat.
- The batch counts as a success exactly when nothing was left out, every given length was used, and the output was written.

**Checked as it runs:** each die that the library returns has a positive bore and is longer than its bore. The proof about a point's dies rests on that. A point's entrance pressure is also checked not to be negative after it's rounded.

**Only tested:**
- **Input.** Reading the options, opening the table and the runs that they name, the order that the runs are read in, turning text into numbers, and accepting every well-formed run.
- **The C library.** That it answers with what the table says, and that the batch recovers from its crashes, whatever has happened to the table's file. The compiler checks that the library is lent no file to open.
- **Arithmetic.** A point's apparent rate, true rate and viscosity, and the size of every rounding error.
- **Rows.** The titles, the order of the rows, the melt and bore that a row shows, and how numbers, lists of dies and the CSV are written.
- **Reports.** Their order, writing them to standard error, and all else that they say. That includes which step or die a report names, and the name and the reason in the report on a refused run.
- **The exit codes.**

The tests compare the corrected values with a slow model, with and without a tolerance and given lengths, and with the exact flow of power-law melts. Both comparisons use several barrels.

A batch is held in memory. One of 120,000 runs and 2.4 million readings, took 6 seconds and 770 MB. Each run on a damaged entry crashes the library again, which takes 10 ms or more, and longer with a large table: about 70 ms with 120,000 dies. A tolerance adds about 3 seconds to such a batch, and no memory to speak of. Giving the lengths of 40,000 of its dies adds about 10 MB, and no time to speak of.
