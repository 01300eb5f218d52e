# Notes

## Open questions
- **How closely must two bores agree?** The spec gives no tolerance, so there is none: 1.0 and 1.000 are one bore, and 1.002 is another. That holds between a run's header and its calibration, and between the dies of a point. If the table holds measured bores and not nominal ones, the lab has to choose a tolerance.
- **How fine is the grid?** It has 100 steps to a decade, counted from 1/s, so matched rates are within 2.3% of each other. Pressures aren't adjusted for that difference, which a coarser grid would turn into a false entrance pressure.
- **Should a point with a negative entrance pressure be printed with a warning?** For now it's reported and left out, and it doesn't shape its neighbors' slopes either.
- **How far apart must two rates be to give a slope?** For now it's one step of the grid, 2.3%, since closer rates count as the same elsewhere. At that span, 0.2% between two stresses still moves the slope by 0.09, and nothing is reported. The lab may want a wider one.

## Rules that must always hold
1. Every corrected point comes from at least two dies of one bore and different lengths, and names exactly the dies that it came from.
2. A die is never used for a run whose header disagrees with the die's calibration about the serial or the bore.
3. Readings are only combined if they are of the same melt, and their apparent shear rates round to the same step of the grid.
4. A negative entrance pressure is reported, and is never applied.
5. A die is never used unless its bore is positive and its length is longer than its bore.
6. A crash of the die-table library costs only the run that was being looked up. The rest of the batch is still corrected.
7. No reading vanishes: it's part of a corrected point, or I'm told why not.

## Other rules
- Runs from different barrels are combined, by their apparent rates and not their piston speeds.
- The Bagley line is the least-squares line through all of a step's readings, so repeated readings each count. A point's apparent rate is their geometric mean.
- The local slope is that of log wall stress against log apparent rate, between the point's two neighbors on its curve. At the end of a curve, it's between the point and its one neighbor. A point that's left out for its own slope still counts as a neighbor.
- A point is also left out and reported if pressure doesn't rise with length, if its local slope isn't positive, if its curve has no other point, or if it ends a curve and its neighbor's rate is less than a step (2.3%) from its own.
- Any mistake in a run's file leaves out the whole run. That includes an unknown header line, and a number that isn't above zero.
- Numbers are rounded to six decimal places as they're read, so lengths to a nanometer and pressures to a pascal. Results have six significant digits.
- In a run and in the die table, a line ends in LF, CR LF or CR alone.
- In a run, a comment takes a whole line, so a melt's name may have a `#`. In the die table, `#` starts a comment anywhere.
- `.run` may be in any case. Other files are ignored, and subfolders aren't searched. A folder with no runs is an error.
- The library ignores the case of a serial, but a header has to spell it as the table does. A serial that's listed twice, in any case, isn't used.
- The library aborts when it's asked for a damaged entry, which is one that isn't a serial and two numbers. Other entries still work.
- The die table has to be an ordinary file and not a pipe, since it's read again after a crash.
- A die keeps its first calibration for the whole batch, even if the table is edited and then reloaded after a crash. If the table can't be reloaded, runs on dies that haven't been looked up yet are left out and reported.
- Rows are sorted by melt, bore and rate, and a point's dies by length. A melt or serial that a spreadsheet would run as a formula gets a `'` before it.
