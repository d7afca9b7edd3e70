// The cutout catalog, which the C library in cutcat/ keeps. catalog.c answers the port.
import glue
import grants
import ./cutouts { Cutout, Length }

pub foreign type Catalog

pub port Catalogs {
  Catalog.open(file: grants.Readable) -> Catalog fails glue.LibraryError

  // Lists the cutouts that are at least this size as they lie, in order of catalog number.
  Catalog.at_least(self, length: Length, width: Length) readonly -> List<Cutout>
    guarded claim result.all(cutout => cutout.shape.is_at_least(length, width))
}
