# Notes

## Open questions
- **How closely must two bores agree?** The spec gives no tolerance, so there is none: 1.0 and 1.000 are one bore, and 1.002 is another. That holds between a run's header and its calibration, and between the dies of a point. If the table holds measured bores and not nominal ones, the lab has to choose a tolerance.
- **How fine is the grid?** It has 100 steps to a decade, counted from 1/s, so matched rates are within 2.3% of each other. Pressures aren't adjusted for that difference, which a coarser grid would turn into a false entrance pressure.
- **Should a point with a negative entrance pressure be printed with a warning?** For now it's reported and left out, and it doesn't shape its neighbors' slopes either.

## Rules that must always hold
1. Every corrected point comes from at least two dies of one bore and different lengths, and names exactly the dies that it came from.
2. A die is never used for a run whose header disagrees with the die's calibration about the serial or the bore.
3. Readings are only combined if they are of the same melt, and their apparent shear rates round to the same step of the grid.
4. A negative entrance pressure is reported, and is never applied.
5. A die is never used unless its bore is positive and its length is longer than its bore.
6. A crash of the die-table library costs only the run that was being looked up. The rest of the batch is still corrected.
7. No reading vanishes: it's part of a corrected point, or I'm told why not.
