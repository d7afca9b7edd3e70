// The cutout catalog, which the C library in cutcat/ keeps. catalog.c answers the port.
import glue
import grants
import ./cutouts { Cutout, Length }

pub foreign type Catalog

// A handle can be reloaded from its file between any two calls, with no sign to the caller. So
// each answer says which catalog it came from.
pub data Listing { cutouts: List<Cutout>, catalog_checksum: u64 }

// The library may only read the file that had the catalog's name when its process started, and the
// name now means another.
pub data Replaced {}

pub port Catalogs {
  // Loads the catalog just for its checksum. This takes no handle, so no reload can come between.
  checksum_of(file: grants.Readable) readonly -> u64 fails Replaced | glue.LibraryError

  Catalog.open(file: grants.Readable) -> Catalog fails Replaced | glue.LibraryError

  // Lists the cutouts that are at least this size as they lie, in order of catalog number.
  Catalog.at_least(self, length: Length, width: Length) readonly -> Listing
    guarded claim result.cutouts.all(cutout => cutout.shape.is_at_least(length, width))
}
