// The cutout catalog, which the C library in cutcat/ keeps. catalog.c answers the port.
import glue
import grants
import ./cutouts { Cutout, Length }

pub foreign type Catalog

// A handle can be reloaded from its file between any two calls, with no sign to the caller. So
// each answer says which catalog it came from.
pub data Listing { cutouts: List<Cutout>, catalog_checksum: u64 }

// The ways to lose the catalog that the command started with.
pub table Loss   | message: Str {
  // The library may only read the file that had the catalog's name when its process started. That
  // name now means another file, which may well have the same cutouts.
  file_replaced  | "the catalog's file has changed since the command started"

  // The library could read the file again, but found other cutouts in it.
  cutouts_edited | "the catalog can't be reloaded, because its file has changed since it was loaded"

  // A question ran out of tries, for any other reason.
  keeps_failing  | "the catalog library keeps failing"
}

// The only Loss that the library itself can tell is `file_replaced`. fitter.stet finds the others.
pub port Catalogs {
  // Loads the catalog just for its checksum. This takes no handle, so no reload can come between.
  checksum_of(file: grants.Readable) readonly -> u64 fails Loss | glue.LibraryError

  Catalog.open(file: grants.Readable) -> Catalog fails Loss | glue.LibraryError

  // Lists the cutouts that are at least this size as they lie, in order of catalog number.
  Catalog.at_least(self, length: Length, width: Length) readonly -> Listing
    guarded claim result.cutouts.all(cutout => cutout.shape.is_at_least(length, width))
}
