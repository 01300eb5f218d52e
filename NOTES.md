# Notes

## Rules that must always hold
1. A corrected point only combines readings of one melt and bore whose apparent shear rates round to the same step of the grid. It comes from at least two dies, of which the longest is at least 1.2 times as long as the shortest, and it names exactly the dies that it came from.
2. A run is never used if its header disagrees with its die's calibration about the serial or the bore, or if its barrel isn't wider than its bore.
3. A die is never used unless its bore is positive and both its length in the table and any given length are longer than that bore. A given length is only used if it's no longer than the table's. It then replaces the table's in every point, and changes no other die's length.
4. A negative entrance pressure is reported, and is never applied.
5. Every printed slope is at least 0.05, and is taken between steps that are at least 8 apart.
6. With a tolerance, no printed point uses a reading that misses its line by more than the tolerance. A reading is only left out on its own if it's its step's sole suspect, and then nothing of it reaches any point.
7. No reading vanishes: it's part of a printed point, or the user is told a true reason why not.
8. Adding a copy of a run never changes a row.
9. A crash of the die-table library costs only the run that was being looked up. The rest of the batch is still corrected.
10. Nothing that happens to the table's file after a batch has begun changes its rows, reports or exit code.

## Other rules

### Files and numbers
- `.run` may be in any case. Other files are ignored, and subfolders aren't searched. A folder with no runs is an error.
- The die table has to be an ordinary file, and not a pipe or a device.
- In a run and in the die table, a line ends in LF, CR LF or CR alone. In a run, a comment takes a whole line, so a melt's name may have a `#`. In the die table, `#` starts a comment anywhere.
- Any mistake in a run's file leaves out the whole run. That includes an unknown header line, and a number that isn't above zero.
- Every number, in a file or an option, is rounded to six decimal places as it's read, and it's the rounded value that has to be in range. So lengths go to a nanometer, and pressures to a pascal.

### Dies and runs
- The library ignores the case of a serial, and a serial that's listed twice, in any case, isn't used. A header has to spell a serial as the table does. `--length` tells case apart too, so giving both `D20` and `d20` isn't giving one twice.
- The library aborts when it's asked for a damaged entry, which is one that isn't a serial and two numbers.
- A run with several faults is left out for the first of these: its file, its die's entry, its header's serial, its header's bore, a given length that's too short, its barrel, a given length that's too long, and being a copy.
- A copy has the same four header values and the same readings, in the same order, as an accepted run whose name sorts earlier, and its report names that run. Values are compared as they're read, so comments, spacing, the order of the header lines, and `13` against `13.00` don't matter. Repeated readings within a run each count.
- Names sort by their bytes, so `B.run` comes before `a.run`, and `10.run` before `9.run`.
- The value of `--length` is split at its last `=`. The batch doesn't start if there's none, the serial is empty, the length isn't a number above zero, or a serial is given twice.
- A given length counts as used once a run on its die is accepted, even if all of that run's readings are then left out.

### Lines and slopes
- A reading's apparent shear rate is 8 × piston speed × barrel² / bore³, with the speed in mm per second, and its step is 100 log10 of that, rounded. So runs from different barrels are combined by their rates, and not their speeds.
- The Bagley line is the least-squares line through all the readings that a step keeps. A point's apparent rate is their geometric mean.
- A step has no usable line, and is reported, for the first of these: it has only one length, its lengths are too close, its readings don't fit (if there's a tolerance), its entrance pressure is negative, or pressure doesn't rise with length. So a step that fails for its lengths or its fit has no entrance pressure, negative or not.
- Misses are compared with the tolerance exactly, and slopes with 0.05 before they're rounded for printing.
- A step only has an outlier if its lengths are far enough apart, though the others' two lengths may be however close. Every rule then applies to the others alone, so their step may still be left out.
- A point's neighbor on each side is the nearest step of its melt and bore that has a usable line and is at least 8 whole steps from its own, whatever the ratio of their mean rates. A point that's left out for its own slope still counts as a neighbor.
- The local slope is that of log wall stress against log apparent rate, between the point's two neighbors. If one side has none, the point stands in for it. So a point is printed even if the stress falls on one side of it, so long as it rises enough between its neighbors.
- A point with no neighbor on either side is reported as too close to take a slope from if its curve has another usable step, and else as having no other usable rate. A slope of zero or less is reported as a stress that doesn't rise, and one between zero and 0.05 as too flat.

### Output
- Results have six significant digits, and so do the speed and the pressure in a report on an outlier.
- Rows are sorted by melt, bore and rate, and a point's dies by length. A melt or serial that a spreadsheet would run as a formula gets a `'` before it.
- Reports on runs come first, then those on unused lengths in the order of the options, then those on outliers, and then those on points. The last two are each sorted like the rows.
