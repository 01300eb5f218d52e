/* dietable: the lab's table of capillary die calibrations.
 *
 * A table is a text file with one entry on each line, and # starts a comment:
 *
 *     # serial  bore (mm)  length (mm)
 *     D-105     1.0        5.0
 *
 * Loading only indexes the serials. The rest of an entry is read when it's looked up.
 */
#ifndef DIETABLE_H
#define DIETABLE_H

#include <stddef.h>

typedef struct dt_table dt_table;

typedef struct {
  const char *serial; /* As the table spells it. It's valid until dt_free. */
  double bore_mm;
  double length_mm;
} dt_die;

typedef enum { DT_FOUND, DT_NOT_LISTED, DT_LISTED_TWICE } dt_status;

/* Loads a table from a file. Returns NULL, and sets errno, if the file can't be read.
 *
 * It stays because SPEC.md asks for a library that loads a file. The capillary program calls
 * dt_load_contents instead, so that a reload after a crash doesn't depend on the file. */
dt_table *dt_load(const char *path);

/* Loads a table from its file's contents. Returns NULL, and sets errno, if memory runs out. */
dt_table *dt_load_contents(const void *contents, size_t size);

/* Finds a die, ignoring the case of its serial. Several threads may look up at once.
 *
 * ABORTS THE PROCESS if the entry is damaged, that is, if what follows its serial isn't two
 * decimal numbers below 1e12. It doesn't check that those numbers make sense for a die. */
dt_status dt_lookup(const dt_table *table, const char *serial, dt_die *die);

void dt_free(dt_table *table);

#endif
