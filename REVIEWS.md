# Reviews

## 2027-01-07, after `--length`
Two bugs, and both are in reaching the die table. Each is reported to the user, and I found no wrong value that breaks a rule.

### What I tried
- 4,000 random batches against an exact model of my own, with and without `--tolerance` and `--length`. They had twin dies, lengths at the 1.2 limit, close rates, flat curves, bad readings and refused dies. The rows, the exit codes, the runs that were refused and all other reports matched.
- Odd `--length` values, the largest and smallest numbers, bores that round on a tie, odd names and encodings, links, pipes, files cut short, copied or joined, and a full or closed output.
- During a batch: replacing, editing, emptying and removing the table, changing the runs, pausing the program, and killing the library's process.
- 120,000 runs with both options (6 s, 673 MB), and 20,000 readings at each step (under 1 s).

### Bug 1: if the link to the table changes, one crash loses every die that's not yet been looked up
**Input.** In a copy of example/, with `capillary` for the built program:

    echo 'BAD 1' >> dies.txt
    ln -s dies.txt table
    sed s/D-105/BAD/ runs/ldpe-D-105.run > runs/b.run
    # The reports on these empty runs only hold the batch up while the link is changed.
    for i in $(seq 8000); do : > "runs/a$i-$(printf %0200d 0).run"; done
    capillary --dies table runs 2>&1 > out.csv |
      { read -r _; cp dies.txt new.txt; ln -sfn new.txt table; grep -v 0000000; }

**Right answer.** b.run and the empty runs are left out, and out.csv has the example's three rows. Rule 6 in NOTES.md says that a crash costs only the run that was being looked up. NOTES.md excuses a table that can't be reloaded, but here the old file and the new one are both whole and readable, with the same contents. The three rows do come out if the link is left alone, or if dies.txt is replaced by a rename.

**What it did.** It printed no rows, and exited with 1. All three good runs were left out, like this:

    capillary: ldpe-D-105.run: run left out: the die-table library crashed on die D-105, or couldn't reload after a crash

The same happens if the link is edited with `sed -i`, if the table is replaced by a link, or if a link to its folder is moved to a new version. Batches run for hours and other programs share the table, so it can well change during one.

### Bug 2 (small): a table whose path isn't UTF-8 is said not to exist
**Input.** A folder named "Düsen" in Latin-1, as on an old lab share:

    d=$(printf 'D\374sen'); cp -r example "$d"
    capillary --dies "$d/dies.txt" "$d/runs"

**Right answer.** The example's three rows, or at least a true reason. The file is there, and such a name works for the folder of runs and for a run.

**What it did.** It exited with 2, and reported `capillary: can't load the die table: No such file or directory`. A line break in the path gives "Permission denied".

### Gaps for the owner to decide
These follow the tickets, README.md or NOTES.md, but could hurt a user. The first three use dies of 5 and 20 mm, and a melt whose true viscosity is 1333 Pa s at 60/s.
1. **A mistyped length passes unnoticed,** even one that's longer than the table's, which grinding can't give. `--length D20=81` for 18 gave 228 Pa s, with exit 0, even with `--tolerance 2`. Nothing in the output shows that a length was given. Should a longer length be reported?
2. **A given length applies to runs from before the die was ground, too.** With one run from before and one from after, `--length D20=18` gave 1436 Pa s, with exit 0. `--tolerance 2` caught it. README.md doesn't say to keep such runs in separate folders.
3. **A copy of a run's file makes a point look checked.** With one pressure 25% low, the viscosity was 994 Pa s, with exit 0 and an empty worst miss. A copy of the other die's file changed that to three readings and a worst miss of 0. Among four dies, a copy of the file with the bad reading stopped it from being blamed, and cost the whole step.
4. **One damaged entry slows a large batch sixtyfold.** With a quarter of 120,000 runs on that die, the batch took 345 s in place of 6 s, and printed a report of the crash for each of those runs.
5. **A table that's away for a moment stays lost.** If it's missing or empty when it's reloaded after a crash, dies that are first needed long after it's back are still left out. If it was empty, the report says that they aren't in the table.
6. **A length that isn't longer than the bore** does as NOTES.md's open question says: the die's runs are left out and reported. That seems the safe choice.

A file that's cut short inside its last number still gives a wrong value with exit 0. The owner has already accepted that.

## 2027-01-07, a second look
Three more bugs, and the first two are in reloading the die table after a crash. Each loses good runs, but reports them and exits with 1. I found no wrong value that breaks a rule. The two bugs above are still open, since the code hasn't changed.

### What I tried
All of this was on the released program. I didn't repeat the random batches.
- During a batch: a table that's slow to open, or is replaced while it's being reloaded. Pausing during a reload, signals, `nohup`, and moving the runs or the program.
- Paths with `..`, links and odd characters, every byte in a run's name, repeated options, closed or full standard streams, and an empty environment.
- Melts that look like formulas or like each other, bores from 0.5 to 100 mm, odd and damaged tables, and a report that names 10,000 dies.
- Steps of 600,000 noisy readings, drifting pressures, a ramp of 300,000 speeds, and a table of 2 million dies (each under 2 s). 3,000 crashes with only 64 open files allowed.
- The warnings in README.md, on melts whose true values are known.

### Bug 1: replacing the table during a reload loses every die that's not yet been looked up
This needs no link, and the table is whole and readable at every moment. The first review found a rename safe, but it isn't if it lands in a reload.

**Input.** In a copy of example/, with `capillary` for the built program:

    echo 'BAD 1' >> dies.txt
    for i in $(seq 200); do sed s/D-105/BAD/ runs/ldpe-D-105.run > runs/b$i.run; done
    for try in $(seq 40); do
      (sleep 0.5; cp dies.txt new.txt; mv new.txt dies.txt) &
      capillary --dies dies.txt runs 2> err$try | wc -l; wait
    done | sort | uniq -c

**Right answer.** All 40 tries print 4 lines: the titles and the example's three rows. By rule 6 in NOTES.md, a crash costs only the run that was being looked up. Without the rename, all 40 do.

**What it did.** 8 of the 40 printed only the titles. In the one that I read, every lookup after the rename failed, to the end of the batch:

    src/die_table: Table.find failed: its handle couldn't be reopened: ??????????Permission denied
    capillary: ldpe-D-105.run: run left out: the die-table library crashed on die D-105, or couldn't reload after a crash

A rename is how many editors and careful programs save a file, and a run of crash reports is just what would make someone mend the table.

### Bug 2: a reload that takes over 10 seconds loses good runs
**Input.** In a fresh copy of example/. Another program holds a lease on the table for 13 seconds, as a file server does for a client that has it open, so opening it has to wait.

    echo 'BAD 1' >> dies.txt
    sed s/D-105/BAD/ runs/ldpe-D-105.run > runs/b.run
    # The reports on these empty runs only hold the batch up while the lease is taken.
    for i in $(seq 8000); do : > "runs/a$i-$(printf %0200d 0).run"; done
    hold='import fcntl, signal, time
    signal.signal(signal.SIGIO, signal.SIG_IGN)
    f = open("dies.txt"); fcntl.fcntl(f, fcntl.F_SETLEASE, fcntl.F_WRLCK); time.sleep(13)'
    capillary --dies dies.txt runs 2>&1 > out.csv |
      { read -r _; python3 -c "$hold" & sleep 1; grep -v 0000000; wait; }

**Right answer.** The example's three rows, a few seconds late, by rule 6. NOTES.md excuses a table that can't be reloaded, but this one is unchanged and only slow, and no time limit is given anywhere. The rows do come out if the wait is 8 seconds, or if it's 12 seconds at the start of the batch.

**What it did.** It printed no rows. It gave up on the first good run after 10 seconds, and then on the other two at once, without waiting:

    src/die_table: Table.find failed: the library is still restarting after 10000 ms. Only a function with `within` can wait longer
    capillary: ldpe-D-105.run: run left out: the die-table library crashed on die D-105, or couldn't reload after a crash

### Bug 3 (small): a link to a run inside the folder can be refused as pointing outside it
**Input.** In a fresh copy of example/:

    mkdir runs/raw; mv runs/ldpe-D-105.run runs/raw
    ln -s ../runs/raw/ldpe-D-105.run runs/
    capillary --dies dies.txt runs

**Right answer.** The example's rows, from all three dies, as when the link is spelled `raw/ldpe-D-105.run`. NOTES.md only leaves out a link to somewhere outside the folder, and rule 7 asks for a true reason.

**What it did.** It used only the other two dies. It said "A link that points outside its folder was denied", advised editing package.stet, and reported `ldpe-D-105.run: run left out: access is denied`. An absolute link that goes through another link to the folder is refused too.

### Gaps for the owner to decide
These follow the tickets, README.md or NOTES.md, but could hurt a user. Unless it says otherwise, each has dies of 5 and 20 mm, a bore of 1 mm and a barrel of 15 mm. The true pressures are 3 and 9 MPa at 1 mm/min, the slope is 0.5, and the viscosity there is 2667 Pa s.
1. **The margins can look small when the viscosity is far off.** At 1 and 1.21 mm/min, take 2.94 and 3.366 MPa on the short die, and 9.18 and 9.702 on the long one. Each is 2% off. `--tolerance 2` gave 895 Pa s, with a wall stress margin of 3.9% and exit 0. No column covers the slope, the true rate or the viscosity, and README.md doesn't warn of that.
2. **Rates that differ within a step skew the wall stress too,** though README.md names only the entrance pressure. Dies of 20 and 24 mm at 3.3 and 3.37 mm/min, with exact pressures, gave 194 kPa for 183, and an entrance pressure of 0.80 MPa for 1.83, with exit 0. Among four dies, `--tolerance 0.3` blamed an exact reading for such a difference.
3. **A barrel that's narrower than the bore is accepted.** `barrel_mm: 0.015` in both runs, which is the barrel in meters, gave a viscosity a million times too high, with exit 0.
4. **A pressure that barely rises with length gives a point.** If the short die is left in for the long die's run, 3 and 3.001 MPa give 0.44 Pa s, with exit 0. With a tolerance, only the margin would show it.
5. **Two of README.md's warnings cost this much,** with `--tolerance 2`. Three good readings on the short die, and one that's 25% low on the long die, gave 1667 Pa s with four readings, a worst miss of 0 and exit 0. With three of four dies 20% low, the good one was blamed, and the wall stress was 80 kPa for 100.
6. **The program's own folder has to stay put during a batch.** If it's moved or removed, the next crash loses every die that's not yet been looked up. Those runs are reported.
