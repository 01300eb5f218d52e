#!/bin/sh
# Tests dt_load, which the program doesn't call, by building the C library with a caller of its own.
set -eu
library=$(dirname "$0")/../dietable

cat > caller.c <<'END'
#include <assert.h>
#include <errno.h>
#include <string.h>
#include "dietable.h"

int main(void) {
  dt_die die;
  dt_table *table = dt_load("dies.txt");
  assert(table);
  assert(dt_lookup(table, "d20", &die) == DT_FOUND);
  assert(strcmp(die.serial, "D20") == 0 && die.bore_mm == 1.5 && die.length_mm == 20);
  assert(dt_lookup(table, "D10", &die) == DT_NOT_LISTED);
  dt_free(table);

  assert(!dt_load("missing.txt") && errno == ENOENT);
  assert(!dt_load(".") && errno == EISDIR);
}
END

printf '# dies\nD5 1 5\nD20 1.5 20\n' > dies.txt
cc -I"$library" -o caller caller.c "$library/dietable.c"
./caller
