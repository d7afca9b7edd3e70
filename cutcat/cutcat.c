#include "cutcat.h"

#include <errno.h>
#include <stdio.h>
#include <stdlib.h>
#include <string.h>
#include <sys/stat.h>

#define MAX_WORDS 4

struct cutcat {
  cutcat_cutout *cutouts;
  size_t count;
  uint64_t checksum;
};

typedef struct {
  const char *start, *end;
} span;

/* A pipe or a device can't be read twice, and one such as /dev/null would pass for an empty
 * catalog. Whatever else is wrong with the path is left for read_file to report. */
static int is_stream(const char *path) {
  struct stat status;
  return stat(path, &status) == 0 && !S_ISREG(status.st_mode) && !S_ISDIR(status.st_mode);
}

/* Returns the file's bytes, or NULL with errno set. */
static char *read_file(const char *path, size_t *size) {
  FILE *file = fopen(path, "rb");
  char *bytes = NULL, *grown;
  size_t capacity = 0;
  int reason;

  if (!file) return NULL;
  *size = 0;
  do {
    capacity = 2 * capacity + 4096;
    grown = realloc(bytes, capacity);
    if (!grown) break;
    bytes = grown;
    *size += fread(bytes + *size, 1, capacity - *size, file);
  } while (*size == capacity);

  reason = errno;
  if (!grown || ferror(file)) {
    free(bytes);
    bytes = NULL;
  }
  fclose(file);
  errno = reason;
  return bytes;
}

static int is_blank(char c) { return c == ' ' || c == '\t' || c == '\r'; }

/* Whether the line goes on after a CR. In a file whose lines end in CR alone, one comment would
 * otherwise hide every cutout after it. */
static int has_inner_cr(span line) {
  while (line.start < line.end && is_blank(line.end[-1])) line.end--;
  return memchr(line.start, '\r', line.end - line.start) != NULL;
}

/* Returns how many words the line has before any comment, and stores the first MAX_WORDS. */
static size_t split_words(span line, span words[MAX_WORDS]) {
  const char *at = line.start;
  size_t count = 0;
  span word;

  for (;;) {
    while (at < line.end && is_blank(*at)) at++;
    if (at == line.end || *at == '#') return count;
    word.start = at;
    while (at < line.end && !is_blank(*at) && *at != '#') at++;
    word.end = at;
    if (count < MAX_WORDS) words[count] = word;
    count++;
  }
}

static int is_word(span word, const char *text) {
  size_t size = strlen(text);
  return (size_t)(word.end - word.start) == size && memcmp(word.start, text, size) == 0;
}

/* Returns -1 unless the word is all digits, and at most CUTCAT_MAX. */
static long parse_number(span word) {
  const char *at;
  long number = 0;

  for (at = word.start; at < word.end; at++) {
    int digit = *at - '0';
    if (digit < 0 || digit > 9 || number > (CUTCAT_MAX - digit) / 10) return -1;
    number = 10 * number + digit;
  }
  return number;
}

/* Returns what's wrong with the words, or NULL if they describe a cutout. */
static const char *parse_cutout(const span *words, size_t count, cutcat_cutout *cutout) {
  if (count == 4 && is_word(words[1], "rectangle")) {
    cutout->shape = CUTCAT_RECTANGLE;
    cutout->length = parse_number(words[2]);
    cutout->width = parse_number(words[3]);
  } else if (count == 3 && is_word(words[1], "circle")) {
    cutout->shape = CUTCAT_CIRCLE;
    cutout->length = cutout->width = parse_number(words[2]);
  } else {
    return "expected NUMBER rectangle LENGTH WIDTH, or NUMBER circle DIAMETER";
  }

  cutout->number = parse_number(words[0]);
  if (cutout->number < 0) return "a catalog number is a whole number from 0 to 2147483647";
  if (cutout->length < 1 || cutout->width < 1) return "a size is a whole number from 1 to 2147483647";
  return NULL;
}

/* Adds the text's cutouts to a catalog that has room for one from each line. Returns 0 on error. */
static int parse_lines(cutcat *catalog, span text, char *error) {
  unsigned long line_number;
  span line, words[MAX_WORDS];

  /* Some editors begin a file with a byte-order mark. */
  if (text.end - text.start >= 3 && memcmp(text.start, "\357\273\277", 3) == 0) text.start += 3;

  for (line_number = 1; text.start < text.end; line_number++) {
    const char *newline = memchr(text.start, '\n', text.end - text.start), *problem;
    size_t count;

    line.start = text.start;
    line.end = newline ? newline : text.end;
    text.start = newline ? newline + 1 : text.end;
    if (has_inner_cr(line)) {
      sprintf(error, "line %lu: a line has to end in LF or CR LF", line_number);
      return 0;
    }

    count = split_words(line, words);
    if (count == 0) continue;

    problem = parse_cutout(words, count, &catalog->cutouts[catalog->count++]);
    if (problem) {
      sprintf(error, "line %lu: %s", line_number, problem);
      return 0;
    }
  }
  return 1;
}

static int compare_numbers(const void *a, const void *b) {
  long first = ((const cutcat_cutout *)a)->number, second = ((const cutcat_cutout *)b)->number;
  return (first > second) - (first < second);
}

/* Returns 0 if two cutouts have the same number. */
static int sort_by_number(cutcat *catalog, char *error) {
  size_t i;

  qsort(catalog->cutouts, catalog->count, sizeof *catalog->cutouts, compare_numbers);
  for (i = 1; i < catalog->count; i++) {
    if (catalog->cutouts[i].number == catalog->cutouts[i - 1].number) {
      sprintf(error, "two cutouts have the number %ld", catalog->cutouts[i].number);
      return 0;
    }
  }
  return 1;
}

/* FNV-1a, over the number's four bytes. */
static uint64_t add_to_checksum(uint64_t checksum, long number) {
  int shift;

  for (shift = 0; shift < 32; shift += 8) {
    checksum = (checksum ^ ((number >> shift) & 0xff)) * UINT64_C(0x100000001b3);
  }
  return checksum;
}

static uint64_t checksum_of(const cutcat_cutout *cutouts, size_t count) {
  uint64_t checksum = UINT64_C(0xcbf29ce484222325);
  size_t i;

  for (i = 0; i < count; i++) {
    checksum = add_to_checksum(checksum, cutouts[i].number);
    checksum = add_to_checksum(checksum, cutouts[i].shape);
    checksum = add_to_checksum(checksum, cutouts[i].length);
    checksum = add_to_checksum(checksum, cutouts[i].width);
  }
  return checksum;
}

/* Returns an empty catalog with room for a cutout from each line, or NULL. */
static cutcat *allocate_for(span text) {
  cutcat *catalog = calloc(1, sizeof *catalog);
  size_t lines = 1;

  if (!catalog) return NULL;
  for (; text.start < text.end; text.start++) lines += *text.start == '\n';
  catalog->cutouts = calloc(lines, sizeof *catalog->cutouts);
  if (catalog->cutouts) return catalog;
  free(catalog);
  return NULL;
}

cutcat *cutcat_load(const char *path, char error[CUTCAT_ERROR_SIZE]) {
  size_t size;
  char *bytes;
  cutcat *catalog;
  span text;

  if (is_stream(path)) {
    strcpy(error, "a catalog has to be a real file, and not a pipe or a device");
    return NULL;
  }

  bytes = read_file(path, &size);
  if (!bytes) {
    sprintf(error, "%.*s", CUTCAT_ERROR_SIZE - 1, strerror(errno));
    return NULL;
  }

  text.start = bytes;
  text.end = bytes + size;
  catalog = allocate_for(text);
  if (!catalog) {
    strcpy(error, "out of memory");
  } else if (!parse_lines(catalog, text, error) || !sort_by_number(catalog, error)) {
    cutcat_free(catalog);
    catalog = NULL;
  } else {
    catalog->checksum = checksum_of(catalog->cutouts, catalog->count);
  }
  free(bytes);
  return catalog;
}

void cutcat_free(cutcat *catalog) {
  free(catalog->cutouts);
  free(catalog);
}

uint64_t cutcat_checksum(const cutcat *catalog) { return catalog->checksum; }

const cutcat_cutout *cutcat_next_at_least(const cutcat *catalog, long length, long width,
                                          size_t *cursor) {
  while (*cursor < catalog->count) {
    const cutcat_cutout *cutout = &catalog->cutouts[(*cursor)++];
    if (cutout->length >= length && cutout->width >= width) return cutout;
  }
  return NULL;
}
