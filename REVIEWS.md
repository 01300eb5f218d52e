# Reviews

## 2027-01-07, after `--length`
Two bugs, and both are in reaching the die table. Each is reported to the user, and I found no wrong value that breaks a rule.

### What I tried
- 4,000 random batches against an exact model of my own, with and without `--tolerance` and `--length`. They had twin dies, lengths at the 1.2 limit, close rates, flat curves, bad readings and refused dies. The rows, the exit codes, the runs that were refused and all other reports matched.
- Odd `--length` values, the largest and smallest numbers, bores that round on a tie, odd names and encodings, links, pipes, files cut short, copied or joined, and a full or closed output.
- During a batch: replacing, editing, emptying and removing the table, changing the runs, pausing the program, and killing the library's process.
- 120,000 runs with both options (6 s, 673 MB), and 20,000 readings at each step (under 1 s).

### Bug 1: if the link to the table changes, one crash loses every die that's not yet been looked up
**Input.** In a copy of example/, with `capillary` for the built program:

    echo 'BAD 1' >> dies.txt
    ln -s dies.txt table
    sed s/D-105/BAD/ runs/ldpe-D-105.run > runs/b.run
    # The reports on these empty runs only hold the batch up while the link is changed.
    for i in $(seq 8000); do : > "runs/a$i-$(printf %0200d 0).run"; done
    capillary --dies table runs 2>&1 > out.csv |
      { read -r _; cp dies.txt new.txt; ln -sfn new.txt table; grep -v 0000000; }

**Right answer.** b.run and the empty runs are left out, and out.csv has the example's three rows. Rule 6 in NOTES.md says that a crash costs only the run that was being looked up. NOTES.md excuses a table that can't be reloaded, but here the old file and the new one are both whole and readable, with the same contents. The three rows do come out if the link is left alone, or if dies.txt is replaced by a rename.

**What it did.** It printed no rows, and exited with 1. All three good runs were left out, like this:

    capillary: ldpe-D-105.run: run left out: the die-table library crashed on die D-105, or couldn't reload after a crash

The same happens if the link is edited with `sed -i`, if the table is replaced by a link, or if a link to its folder is moved to a new version. Batches run for hours and other programs share the table, so it can well change during one.

### Bug 2 (small): a table whose path isn't UTF-8 is said not to exist
**Input.** A folder named "Düsen" in Latin-1, as on an old lab share:

    d=$(printf 'D\374sen'); cp -r example "$d"
    capillary --dies "$d/dies.txt" "$d/runs"

**Right answer.** The example's three rows, or at least a true reason. The file is there, and such a name works for the folder of runs and for a run.

**What it did.** It exited with 2, and reported `capillary: can't load the die table: No such file or directory`. A line break in the path gives "Permission denied".

### Gaps for the owner to decide
These follow the tickets, README.md or NOTES.md, but could hurt a user. The first three use dies of 5 and 20 mm, and a melt whose true viscosity is 1333 Pa s at 60/s.
1. **A mistyped length passes unnoticed,** even one that's longer than the table's, which grinding can't give. `--length D20=81` for 18 gave 228 Pa s, with exit 0, even with `--tolerance 2`. Nothing in the output shows that a length was given. Should a longer length be reported?
2. **A given length applies to runs from before the die was ground, too.** With one run from before and one from after, `--length D20=18` gave 1436 Pa s, with exit 0. `--tolerance 2` caught it. README.md doesn't say to keep such runs in separate folders.
3. **A copy of a run's file makes a point look checked.** With one pressure 25% low, the viscosity was 994 Pa s, with exit 0 and an empty worst miss. A copy of the other die's file changed that to three readings and a worst miss of 0. Among four dies, a copy of the file with the bad reading stopped it from being blamed, and cost the whole step.
4. **One damaged entry slows a large batch sixtyfold.** With a quarter of 120,000 runs on that die, the batch took 345 s in place of 6 s, and printed a report of the crash for each of those runs.
5. **A table that's away for a moment stays lost.** If it's missing or empty when it's reloaded after a crash, dies that are first needed long after it's back are still left out. If it was empty, the report says that they aren't in the table.
6. **A length that isn't longer than the bore** does as NOTES.md's open question says: the die's runs are left out and reported. That seems the safe choice.

A file that's cut short inside its last number still gives a wrong value with exit 0. The owner has already accepted that.
