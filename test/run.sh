#!/bin/sh
# Tests the built program, $PROGRAM, with the real C library. It runs in an empty folder.
set -eu

# Corrects the folder runs, saves what's printed in the files out and err, and checks the exit code.
expect_exit() {
  code=0
  "$PROGRAM" --dies dies.txt runs > out 2> err || code=$?
  [ "$code" = "$1" ] || { echo "expected exit code $1, but got $code: $(cat err)"; exit 1; }
}

expect_text() {
  grep -qF -- "$2" "$1" || { echo "expected '$2' in $1, but got: $(cat "$1")"; exit 1; }
}

# Takes a run's name, its die, and its pressures at two speeds.
write_run() {
  printf 'melt: PP\nserial: %s\nbore_mm: 1\nbarrel_mm: 15\n1 %s\n4 %s\n' "$2" "$3" "$4" > "runs/$1.run"
}

mkdir runs
write_run a A5 3 6
write_run z A20 9 18
cat > expected <<END
melt,bore_mm,apparent_rate_per_s,true_rate_per_s,wall_stress_kpa,viscosity_pa_s,entrance_pressure_mpa,power_law_slope,dies
PP,1,30,37.5,100,2666.67,1,0.5,A5 A20
PP,1,120,150,200,1333.33,2,0.5,A5 A20
END

expect_exit 2
expect_text err "can't load the die table: No such file or directory"

printf 'A5 1 5\nA20 1 20\n' > dies.txt
expect_exit 0
diff expected out
