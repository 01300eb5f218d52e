#!/bin/sh
# Tests the built program, $PROGRAM, with the real C library. It runs in an empty folder.
set -eu

# Corrects the folder runs, saves what's printed in the files out and err, and checks the exit code.
# Any further arguments are options.
expect_exit() {
  wanted=$1
  shift
  code=0
  "$PROGRAM" --dies dies.txt "$@" runs > out 2> err || code=$?
  [ "$code" = "$wanted" ] || { echo "expected exit code $wanted, but got $code: $(cat err)"; exit 1; }
}

expect_text() {
  grep -qF -- "$2" "$1" || { echo "expected '$2' in $1, but got: $(cat "$1")"; exit 1; }
}

# Takes a run's name, its die, and its pressures at two speeds.
write_run() {
  printf 'melt: PP\nserial: %s\nbore_mm: 1\nbarrel_mm: 15\n1 %s\n4 %s\n' "$2" "$3" "$4" > "runs/$1.run"
}

mkdir runs
write_run a D5 3 6
write_run z D20 9 18
cat > expected <<END
melt,bore_mm,apparent_rate_per_s,true_rate_per_s,wall_stress_kpa,viscosity_pa_s,entrance_pressure_mpa,power_law_slope,dies
PP,1,30,37.5,100,2666.67,1,0.5,D5 D20
PP,1,120,150,200,1333.33,2,0.5,D5 D20
END

expect_exit 2
expect_text err "can't load the die table: No such file or directory"

# The table reads the same however its comments and its entries end.
for comment_end in '\r' '\r\n' '\n'; do
  for entry_end in '\r' '\r\n' '\n'; do
    printf "# dies${comment_end}D5 1 5${entry_end}# long${comment_end}D20 1 20${entry_end}" > dies.txt
    expect_exit 0
    diff expected out
  done
done

# A table is found by any path that the system allows, whether or not it's UTF-8.
for folder in "$(printf 'D\374sen')" "$(printf 'line\nbreak')" 'Düsen, "alt" \ $1'; do
  mkdir "$folder"
  cp dies.txt "$folder/$folder.txt"
  "$PROGRAM" --dies "$folder/$folder.txt" runs > out
  diff expected out
done

# A pipe is refused as a table, however it's named.
mkfifo pipe
ln -s pipe link
for table in /dev/stdin /dev/fd/0 pipe link; do
  code=0
  cat dies.txt | timeout 60 "$PROGRAM" --dies "$table" runs > out 2> err || code=$?
  expect_text err "capillary: can't load the die table: it has to be an ordinary file"
  test "$code" = 2
done

# Each of these entries is damaged or impossible. Their runs come between the two good ones, so D20
# is looked up in a table that has been reloaded.
printf 'CUT 1\nBARE\nSMUDGED 1 1O\nCOMMA 1,0 10\nEXTRA 1 10 20\nHUGE 1 1e300\nZERO 1 2\0000\n' >> dies.txt
printf 'DOTS 1 1.0.5\nJOINED 1+10\nHEX 1 0x10\nSTUBBY 1 1\n' >> dies.txt
damaged='CUT BARE SMUDGED COMMA EXTRA HUGE ZERO DOTS JOINED HEX'
for die in $damaged STUBBY; do write_run "m-$die" "$die" 50 60; done
expect_exit 1
diff expected out
for die in $damaged; do
  expect_text err "capillary: m-$die.run: run left out: the die-table library crashed on die $die,"
done
expect_text err "m-STUBBY.run: run left out: die STUBBY is calibrated with a bore that isn't between"
test "$(grep -c '^capillary:' err)" = 11

# A given length rescues none of them, and still applies after the table has been reloaded.
grep '^capillary:' err > refusals
printf "capillary: the length given for %s wasn't used\n" STUBBY SMUDGED >> refusals
write_run z D20 8.2 16.4
expect_exit 1 --length STUBBY=10 --length D20=18 --length SMUDGED=10
diff expected out
grep '^capillary:' err | diff refusals -

# A serial that's listed twice is still refused after a crash and an impossible die.
rm runs/*
printf 'D5 1 5\nD10 1 10\nD20 1 20\nCUT 1\nSTUB 1 1\nTWO 1 15\ntwo 1 16\n' > dies.txt
write_run a D5 3 6
write_run b CUT 50 60
write_run c STUB 50 60
write_run d TWO 50 60
write_run e D20 9 18
expect_exit 1
diff expected out
cat > refusals <<END
capillary: b.run: run left out: the die-table library crashed on die CUT, or couldn't reload after a crash
capillary: c.run: run left out: die STUB is calibrated with a bore that isn't between zero and its length
capillary: d.run: run left out: die TWO is in the die table more than once
END
grep '^capillary:' err | diff refusals -
