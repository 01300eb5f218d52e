#define _POSIX_C_SOURCE 200809L
#include "dietable.h"

#include <errno.h>
#include <stdio.h>
#include <stdlib.h>
#include <string.h>
#include <strings.h>

#define BLANKS " \t"
#define LINE_ENDS "\r\n"
#define BYTE_ORDER_MARK "\xef\xbb\xbf"
#define MAX_MM 1e12

typedef struct {
  char *serial;       /* Owns the memory of the whole entry. */
  const char *fields; /* The text after the serial. */
} entry;

struct dt_table {
  entry *entries; /* Sorted by serial. */
  size_t count, capacity;
};

static int compare_entries(const void *a, const void *b) {
  return strcasecmp(((const entry *)a)->serial, ((const entry *)b)->serial);
}

/* Adds the line's entry, if it has one. Returns 0 if memory ran out. */
static int add_line(dt_table *table, char *line) {
  line[strcspn(line, "#")] = '\0';
  if (strncmp(line, BYTE_ORDER_MARK, 3) == 0) line += 3;
  line += strspn(line, BLANKS);
  if (*line == '\0') return 1;

  if (table->count == table->capacity) {
    size_t capacity = table->capacity ? 2 * table->capacity : 64;
    entry *entries = realloc(table->entries, capacity * sizeof *entries);
    if (!entries) return 0;
    table->entries = entries;
    table->capacity = capacity;
  }

  char *serial = strdup(line);
  if (!serial) return 0;
  char *fields = serial + strcspn(serial, BLANKS);
  if (*fields != '\0') *fields++ = '\0';
  table->entries[table->count++] = (entry){serial, fields};
  return 1;
}

/* Adds the lines of a text, which end in CR, LF or both. Returns 0 if memory ran out. */
static int add_text(dt_table *table, char *text, size_t size) {
  /* A zero byte is damage, and mustn't pass for the end of a shorter number. */
  for (size_t i = 0; i < size; i++)
    if (text[i] == '\0') text[i] = '?';

  char *rest;
  for (char *line = strtok_r(text, LINE_ENDS, &rest); line; line = strtok_r(NULL, LINE_ENDS, &rest))
    if (!add_line(table, line)) return 0;
  return 1;
}

static int add_lines(dt_table *table, FILE *file) {
  char *text = NULL;
  size_t capacity = 0;
  ssize_t size;
  int ok = 1;
  while (ok && (size = getline(&text, &capacity, file)) >= 0) ok = add_text(table, text, size);
  free(text);
  return ok && feof(file) && !ferror(file);
}

/* Loads and closes a file, which is NULL if it couldn't be opened. */
static dt_table *load_file(FILE *file) {
  if (!file) return NULL;

  dt_table *table = calloc(1, sizeof *table);
  int ok = table && add_lines(table, file);
  int cause = errno;
  fclose(file);
  if (!ok) {
    dt_free(table);
    errno = cause;
    return NULL;
  }

  if (table->count > 0) qsort(table->entries, table->count, sizeof(entry), compare_entries);
  return table;
}

dt_table *dt_load(const char *path) { return load_file(fopen(path, "rb")); }

dt_table *dt_load_contents(const void *contents, size_t size) {
  /* Some systems can't open an empty buffer. */
  if (size == 0) return calloc(1, sizeof(dt_table));
  return load_file(fmemopen((void *)contents, size, "rb"));
}

/* Reads the number at *cursor, and moves past it. Returns 0 if there isn't one. */
static int read_mm(const char **cursor, double *mm) {
  const char *start = *cursor + strspn(*cursor, BLANKS);
  size_t size = strcspn(start, BLANKS);
  if (size == 0 || strspn(start, "0123456789+-.eE") != size) return 0;

  char *end;
  *mm = strtod(start, &end);
  *cursor = end;
  return end == start + size && -MAX_MM < *mm && *mm < MAX_MM;
}

dt_status dt_lookup(const dt_table *table, const char *serial, dt_die *die) {
  if (table->count == 0) return DT_NOT_LISTED;

  const entry key = {(char *)serial, NULL};
  const entry *first = table->entries, *last = first + table->count - 1;
  const entry *found = bsearch(&key, first, table->count, sizeof(entry), compare_entries);
  if (!found) return DT_NOT_LISTED;
  if (found > first && compare_entries(found - 1, found) == 0) return DT_LISTED_TWICE;
  if (found < last && compare_entries(found + 1, found) == 0) return DT_LISTED_TWICE;

  const char *cursor = found->fields;
  if (!read_mm(&cursor, &die->bore_mm) || !read_mm(&cursor, &die->length_mm)) abort();
  if (cursor[strspn(cursor, BLANKS)] != '\0') abort();
  die->serial = found->serial;
  return DT_FOUND;
}

void dt_free(dt_table *table) {
  if (!table) return;
  for (size_t i = 0; i < table->count; i++) free(table->entries[i].serial);
  free(table->entries);
  free(table);
}
