// Answers the port in die_table.stet with the library in dietable/.
// files: dietable
// cc: -Idietable dietable/dietable.c -lm
#include <errno.h>
#include <math.h>
#include <string.h>
#include "dietable.h"
#include "stet.h"

// The library's numbers are below 1e12, so this can't overflow.
static Millimeters to_millimeters(double mm) { return (Millimeters){.units = llround(mm * 1e6)}; }

static StetOutcome die_table_Table_load(Bytes contents, StetOutcome ok(Table *result)) {
  dt_table *table = dt_load_contents(contents.data, contents.size);
  return table ? ok((Table *)table) : stet_fail("%s", strerror(errno));
}

static StetOutcome die_table_Table_find(Table *self, Text serial, StetOutcome ok(Die result)) {
  // C would stop at a zero byte, and look up some other serial.
  if (strlen(serial.data) != serial.size) return fail_with_LookupError(LookupError_not_listed);

  dt_die die;
  dt_status status = dt_lookup((dt_table *)self, serial.data, &die);
  if (status == DT_NOT_LISTED) return fail_with_LookupError(LookupError_not_listed);
  if (status == DT_LISTED_TWICE) return fail_with_LookupError(LookupError_listed_twice);
  return ok((Die){
      .serial = stet_string(die.serial),
      .bore = to_millimeters(die.bore_mm),
      .length = to_millimeters(die.length_mm),
  });
}

static void die_table_free_Table(Table *self) { dt_free((dt_table *)self); }
