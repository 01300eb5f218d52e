# Notes

## Open questions
None.

## Rules that must always hold
1. Every corrected point comes from at least two dies of one bore, of which the longest is at least 1.2 times as long as the shortest, and names exactly the dies that it came from.
2. A die is never used for a run whose header disagrees with the die's calibration about the serial or the bore.
3. Readings are only combined if they are of the same melt, and their apparent shear rates round to the same step of the grid.
4. A negative entrance pressure is reported, and is never applied.
5. A die is never used unless its bore is positive and its length is longer than its bore. That goes for the table's length, and for one that's given in its place.
6. A crash of the die-table library costs only the run that was being looked up. The rest of the batch is still corrected.
7. No reading vanishes: it's part of a printed point, or I'm told a true reason why not.
8. Every printed slope is at least 0.05, and is taken between steps that are at least 8 apart.
9. With a tolerance, no printed point uses a reading that misses its line by more than the tolerance.
10. A reading is only left out on its own if it's its step's sole suspect, and then nothing of it reaches any point.
11. If a die's length is given, nothing of the table's length for it reaches any point, and no other die's length changes.
12. Nothing that happens to the table's file after a batch has begun changes its rows, reports or exit code.
13. No point uses a barrel that isn't wider than its bore, or a length longer than the table's.
14. Adding a copy of a run never changes a row.

## Other rules
- Runs from different barrels are combined, by their apparent rates and not their piston speeds.
- A step whose dies' lengths are too close has no line, and so no entrance pressure, negative or not. A step with only one length has a reason of its own. Where the lengths are far enough apart, every die counts and is named, twins included.
- The Bagley line is the least-squares line through all of a step's readings, except one that was left out on its own, so repeated readings each count. A point's apparent rate is their geometric mean.
- With a tolerance, a step whose lengths are far enough apart is checked for fit before its entrance pressure or wall stress is judged. Misses are compared exactly, before they're rounded to six digits, and a miss of just the tolerance fits.
- In a step that doesn't fit, a reading is a suspect if the others have two different lengths, however close, and fit their own line. A sole suspect that misses that line by more than the tolerance is left out, and every rule then applies to the others alone. Any other step that doesn't fit is left out whole, and has no entrance pressure, negative or not.
- A step has a usable line if its dies' lengths are far enough apart, its readings fit (if there's a tolerance), its entrance pressure isn't negative, and pressure rises with length. Any other step is left out and reported, and is nobody's neighbor.
- A point's neighbor on each side is the nearest step of its melt and bore that has a usable line and is at least 8 steps from its own. That counts whole steps of the grid, and not the ratio of the mean rates. Closer steps are passed over, and each gets its own slope by the same rule. A point that's left out for its own slope still counts as a neighbor.
- The local slope is that of log wall stress against log apparent rate, between the point's two neighbors. If one side has none, the point stands in for it. So a point is printed even if the stress falls on one side of it, so long as it rises enough between its neighbors.
- A point with no neighbor on either side is left out and reported: as too close to take a slope from if its curve has another usable step, and else as having no other usable rate.
- A point whose slope is above zero and below 0.05 is reported as too flat, with that slope. The slope is compared before it's rounded to six digits. One whose slope is zero or less is reported because its stress doesn't rise.
- Any mistake in a run's file leaves out the whole run. That includes an unknown header line, and a number that isn't above zero.
- Numbers are rounded to six decimal places as they're read, so lengths to a nanometer and pressures to a pascal. The tolerance is too, and it's the rounded value that has to be above 0 and below 100. Results have six significant digits, and so do the speed and the pressure in a report on a reading.
- In a run and in the die table, a line ends in LF, CR LF or CR alone.
- In a run, a comment takes a whole line, so a melt's name may have a `#`. In the die table, `#` starts a comment anywhere.
- `.run` may be in any case. Other files are ignored, and subfolders aren't searched. A run that's a link to somewhere outside the folder is left out and reported. A folder with no runs is an error.
- The library ignores the case of a serial, but a header has to spell it as the table does. A serial that's listed twice, in any case, isn't used.
- The library aborts when it's asked for a damaged entry, which is one that isn't a serial and two numbers. Other entries still work.
- The die table has to be an ordinary file and not a pipe.
- If the library can't be restarted after a crash, as when the program's own folder has been moved, runs on dies that haven't been looked up yet are left out and reported.
- A run with several faults is left out for the first of these: its file, its die's entry, its header's serial or bore, a given length that's too short, its barrel, and a given length that's too long. So a copy of a run that's left out has that run's reason, and isn't called a copy.
- Names sort by their bytes, so `B.run` comes before `a.run`, and `10.run` before `9.run`. Each copy's report names the first of the runs that are alike.
- A given length rescues no run. One whose die is missing, listed twice, damaged or impossible in the table, or whose header disagrees with it, is left out for that reason, whatever length is given.
- A given length is rounded to six places, and it's the rounded value that has to be above zero, longer than the bore and no longer than the table's. If it isn't, the table's length isn't used in its place. Serials that differ in case are different serials, so giving both isn't giving one twice.
- A given length counts as used once a run on its die is accepted, even if all of that run's readings are then left out.
- Rows are sorted by melt, bore and rate, and a point's dies by length. A melt or serial that a spreadsheet would run as a formula gets a `'` before it.
- Reports on runs come first, then those on unused lengths in the order of the options, then those on single readings, and then those on points. The last two are each sorted like the rows.
