// The C side of catalog.stet, which passes each call on to the catalog library.
// files: cutcat
// cc: -Icutcat cutcat/cutcat.c
#include "cutcat.h"
#include "stet.h"

#include <errno.h>
#include <limits.h>
#include <stdbool.h>
#include <stdlib.h>
#include <string.h>
#include <unistd.h>

// The sandbox grants no file by way of these folders, even one that the command line names.
static bool is_never_granted(const char *path) {
  return !strncmp(path, "/dev/", 5) || !strncmp(path, "/proc/", 6) || !strncmp(path, "/sys/", 5);
}

// `access` goes by a file's own permissions, and not by the sandbox. So if it allows what was
// denied, the file isn't the one that was granted.
static bool is_not_the_granted_file(const char *path, const char *error) {
  char real_path[PATH_MAX];
  return !strcmp(error, strerror(EACCES)) && access(path, R_OK) == 0 && !is_never_granted(path) &&
         realpath(path, real_path) && !is_never_granted(real_path);
}

static StetOutcome fail_to_load(Text file, const char *error) {
  if (is_not_the_granted_file(file.data, error)) return fail_with_Loss(Loss_file_replaced);
  return stet_fail("%s", error);
}

static StetOutcome catalog_checksum_of(Text file, StetOutcome ok(uint64_t result)) {
  char error[CUTCAT_ERROR_SIZE];
  cutcat *catalog = cutcat_load(file.data, error);
  if (!catalog) return fail_to_load(file, error);
  uint64_t checksum = cutcat_checksum(catalog);
  cutcat_free(catalog);
  return ok(checksum);
}

static StetOutcome catalog_Catalog_open(Text file, StetOutcome ok(Catalog *result)) {
  char error[CUTCAT_ERROR_SIZE];
  cutcat *catalog = cutcat_load(file.data, error);
  return catalog ? ok((Catalog *)catalog) : fail_to_load(file, error);
}

static void catalog_free_Catalog(Catalog *self) { cutcat_free((cutcat *)self); }

static Shape shape_of(const cutcat_cutout *cutout) {
  if (cutout->shape == CUTCAT_CIRCLE) return (Shape){.kind = Shape_circle, .circle = cutout->length};
  return (Shape){.kind = Shape_rectangle, .rectangle = {cutout->length, cutout->width}};
}

static Listing catalog_Catalog_at_least(Catalog *self, int64_t length, int64_t width) {
  CutoutList cutouts = {0};
  size_t cursor = 0;
  const cutcat_cutout *cutout;
  while ((cutout = cutcat_next_at_least((cutcat *)self, length, width, &cursor))) {
    stet_push(&cutouts, (Cutout){.number = cutout->number, .shape = shape_of(cutout)});
  }
  return (Listing){.cutouts = cutouts, .catalog_checksum = cutcat_checksum((cutcat *)self)};
}
