/* The cutout catalog: loads cutouts from a file, and lists those of at least a given size.
 *
 * The file has a line for each cutout, with sizes in tenths of a millimetre:
 *
 *     NUMBER rectangle LENGTH WIDTH
 *     NUMBER circle DIAMETER
 *
 * Blank lines are skipped, and # starts a comment. A catalog never changes once it's loaded, so
 * several threads may read one.
 */
#ifndef CUTCAT_H
#define CUTCAT_H

#include <stddef.h>
#include <stdint.h>

#define CUTCAT_MAX 2147483647L /* The largest catalog number or size. */
#define CUTCAT_ERROR_SIZE 160

typedef struct cutcat cutcat;
typedef enum { CUTCAT_RECTANGLE, CUTCAT_CIRCLE } cutcat_shape;

typedef struct {
  long number;
  cutcat_shape shape;
  long length, width; /* For a circle, both are its diameter. */
} cutcat_cutout;

/* Returns NULL, with a message in error, unless it's a regular file that can be read whole and is
 * valid. */
cutcat *cutcat_load(const char *path, char error[CUTCAT_ERROR_SIZE]);
void cutcat_free(cutcat *catalog);

/* A checksum of the cutouts. The file's comments, spacing and order of lines don't affect it. */
uint64_t cutcat_checksum(const cutcat *catalog);

/* Returns the next cutout that's at least this long and this wide, in order of catalog number, or
 * NULL if there are no more. Set *cursor to 0 before the first call. */
const cutcat_cutout *cutcat_next_at_least(const cutcat *catalog, long length, long width,
                                          size_t *cursor);

#endif
