# Notes

## Open questions
- **How closely must two bores agree?** The spec gives no tolerance, so there is none: 1.0 and 1.000 are one bore, and 1.002 is another. That holds between a run's header and its calibration, and between the dies of a point. If the table holds measured bores and not nominal ones, the lab has to choose a tolerance.
- **How fine is the grid?** It has 100 steps to a decade, counted from 1/s, so matched rates are within 2.3% of each other. Pressures aren't adjusted for that difference, and it shows in the entrance pressure. For a melt with a slope of a half, dies of L/D 20 and 30 at 98.9/s and 101.1/s give 0.42 MPa for a true 0.70, with no report, and a negative value for a true 0.20. A finer grid would match fewer readings, and shifting each pressure to the mean rate would be a third correction.
- **How different must two lengths be?** The spec asks only that they're distinct. Twin dies that are calibrated as 10 and 10.01 mm count as two lengths, so if a point has no other die, its line is mostly noise. There, an error of 0.06% in one pressure gave a wall stress of 25 kPa for 100, with no report. The lab would have to choose a smallest difference.
- **Should a file have to end with a line ending?** For now it needn't, since some editors leave it off. So a run or a die table that's cut short inside its last number, or is read while it's being written, gives a wrong value with no report: 23.11 is read as 23.
- **Should a point with a negative entrance pressure be printed with a warning?** For now it's reported and left out, and it doesn't shape its neighbors' slopes either.
- **How far apart must two rates be to give a slope?** For now it's one step of the grid, 2.3%, since closer rates count as the same elsewhere. At that span, 0.2% between two stresses still moves the slope by 0.09, and nothing is reported. The lab may want a wider one.
- **Is there a smallest slope to trust?** For now any positive one will do. Where the stress is almost flat, as in stick-slip, a slope of 0.00024 gives a true rate a thousand times the apparent one, with no report. A point is also printed if the stress falls on one side of it, so long as it rises between its two neighbors.

## Rules that must always hold
1. Every corrected point comes from at least two dies of one bore and different lengths, and names exactly the dies that it came from.
2. A die is never used for a run whose header disagrees with the die's calibration about the serial or the bore.
3. Readings are only combined if they are of the same melt, and their apparent shear rates round to the same step of the grid.
4. A negative entrance pressure is reported, and is never applied.
5. A die is never used unless its bore is positive and its length is longer than its bore.
6. A crash of the die-table library costs only the run that was being looked up. The rest of the batch is still corrected.
7. No reading vanishes: it's part of a corrected point, or I'm told why not.

## Other rules
- Runs from different barrels are combined, by their apparent rates and not their piston speeds.
- The Bagley line is the least-squares line through all of a step's readings, so repeated readings each count, and so does a second copy of a run's file. A point's apparent rate is their geometric mean.
- The local slope is that of log wall stress against log apparent rate, between the point's two neighbors on its curve. At the end of a curve, it's between the point and its one neighbor. A point that's left out for its own slope still counts as a neighbor.
- A point is also left out and reported if pressure doesn't rise with length, if its local slope isn't positive, if its curve has no other point, or if it ends a curve and its neighbor's rate is less than a step (2.3%) from its own.
- Any mistake in a run's file leaves out the whole run. That includes an unknown header line, and a number that isn't above zero.
- Numbers are rounded to six decimal places as they're read, so lengths to a nanometer and pressures to a pascal. Results have six significant digits.
- In a run and in the die table, a line ends in LF, CR LF or CR alone.
- In a run, a comment takes a whole line, so a melt's name may have a `#`. In the die table, `#` starts a comment anywhere.
- `.run` may be in any case. Other files are ignored, and subfolders aren't searched. A run that's a link to somewhere outside the folder is left out and reported. A folder with no runs is an error.
- The library ignores the case of a serial, but a header has to spell it as the table does. A serial that's listed twice, in any case, isn't used.
- The library aborts when it's asked for a damaged entry, which is one that isn't a serial and two numbers. Other entries still work.
- The die table has to be an ordinary file and not a pipe, since it's read again after a crash.
- A die keeps its first calibration for the whole batch, even if the table is edited and then reloaded after a crash. If the table can't be reloaded, runs on dies that haven't been looked up yet are left out and reported.
- Rows are sorted by melt, bore and rate, and a point's dies by length. A melt or serial that a spreadsheet would run as a formula gets a `'` before it.
