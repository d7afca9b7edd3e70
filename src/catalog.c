// The C side of catalog.stet, which passes each call on to the catalog library.
// files: cutcat
// cc: -Icutcat cutcat/cutcat.c
#include "cutcat.h"
#include "stet.h"

static StetOutcome catalog_checksum_of(Text file, StetOutcome ok(uint64_t result)) {
  char error[CUTCAT_ERROR_SIZE];
  cutcat *catalog = cutcat_load(file.data, error);
  if (!catalog) return stet_fail("%s", error);
  uint64_t checksum = cutcat_checksum(catalog);
  cutcat_free(catalog);
  return ok(checksum);
}

static StetOutcome catalog_Catalog_open(Text file, StetOutcome ok(Catalog *result)) {
  char error[CUTCAT_ERROR_SIZE];
  cutcat *catalog = cutcat_load(file.data, error);
  return catalog ? ok((Catalog *)catalog) : stet_fail("%s", error);
}

static void catalog_free_Catalog(Catalog *self) { cutcat_free((cutcat *)self); }

static Shape shape_of(const cutcat_cutout *cutout) {
  if (cutout->shape == CUTCAT_CIRCLE) return (Shape){.kind = Shape_circle, .circle = cutout->length};
  return (Shape){.kind = Shape_rectangle, .rectangle = {cutout->length, cutout->width}};
}

static Listing catalog_Catalog_at_least(Catalog *self, int64_t length, int64_t width) {
  CutoutList cutouts = {0};
  size_t cursor = 0;
  const cutcat_cutout *cutout;
  while ((cutout = cutcat_next_at_least((cutcat *)self, length, width, &cursor))) {
    stet_push(&cutouts, (Cutout){.number = cutout->number, .shape = shape_of(cutout)});
  }
  return (Listing){.cutouts = cutouts, .catalog_checksum = cutcat_checksum((cutcat *)self)};
}
