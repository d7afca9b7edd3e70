// Fits a whole kit, by asking the catalog for the cutouts of each size of part.
import grants
import tasks
import ./catalog { Catalog, Catalogs, Listing, Loss }
import ./cutouts { Cutout, Length, Shape }
import ./fit { Fitting, Part, Turn, has_clearance }

// This is for each question, so a long kit can have any number of crashes.
const max_tries = 5

// An open catalog, its file, and the checksum that it had when it was first loaded.
pub type Fitter { file: Path, catalog: Catalog, checksum: u64 }

// To survive a crash of the library, call this inside `reopen.after_crash`.
pub fn Fitter.open(take file: Path) -> Fitter {
  // The checksum comes first, since even a handle's first answer may be from a reload.
  claim before Catalogs.checksum_of { Catalogs.open never called }
  claim if succeeds { Catalogs.checksum_of returned result.checksum }

  checksum = Catalogs.checksum_of(grants.readable(file))
  Fitter { catalog: Catalog.open(grants.readable(file)), file, checksum }
}

// Whether the library has listed this cutout every time that it was asked for a size that the
// cutout has. That's so for each cutout of the catalog, if the library works.
spec fn was_never_left_out(cutout: Cutout) -> Bool {
  every Catalogs.at_least(_, length, width) returned listing {
    if cutout.shape.is_at_least(length, width) { listing.cutouts.has(cutout) }
  }
}

// Whether the cutout was in an answer from the catalog that has this checksum.
spec fn was_listed(cutout: Cutout, checksum: u64) -> Bool {
  any Catalogs.at_least returned listing {
    listing.catalog_checksum == checksum and listing.cutouts.has(cutout)
  }
}

// Whether the part has a cutout of the catalog's, if any, and misses out on no better one.
spec fn is_best_in_catalog(fitting: Fitting, checksum: u64) -> Bool {
  (if fitting.placement is some(placed) { was_listed(placed.cutout, checksum) })
    and every cutout: Cutout {
      if was_never_left_out(cutout) { fitting.is_as_good_as(cutout) }
    }
}

pub spec fn has_seen_other_catalog(checksum: u64) -> Bool {
  any Fitter.ask returned listing { listing.catalog_checksum != checksum }
}

pub fn Fitter.fit_kit(self, parts: [Part]) -> List<Fitting> {
  // Every part is there exactly once, in the kit's order.
  claim if succeeds { result.map(fitting => fitting.part) == parts }

  // No part misses out on a cutout of the catalog, whichever sizes were asked for.
  claim if succeeds {
    every cutout: Cutout {
      if was_never_left_out(cutout) {
        every fitting in result { fitting.is_as_good_as(cutout) }
      }
    }
  }

  // No part gets a cutout that isn't the catalog's.
  claim if succeeds {
    every fitting in result {
      if fitting.placement is some(placed) { was_listed(placed.cutout, @checksum) }
    }
  }

  // It gives up just when a question runs out of tries, or the catalog has changed.
  claim fails == (Fitter.ask failed _ or has_seen_other_catalog(@checksum))

  // The catalog is searched only once for each size, however many parts have it.
  claim before Fitter.cutouts_for(_, part) {
    every Fitter.cutouts_for(_, earlier) returned _ { earlier.shape != part.shape }
  }

  by_shape = @fit_each_size(parts)
  parts.map(part => by_shape[part.shape].renamed(part.name))
}

// Fits the first part of each shape and size.
fn Fitter.fit_each_size(self, parts: [Part]) -> Map<Shape, Fitting> {
  var by_shape = Map<Shape, Fitting>()
  for part in parts {
    invariant every Fitter.cutouts_for(_, earlier) returned _ { by_shape.has(earlier.shape) }
    invariant every shape, fitting in by_shape {
      fitting.part.shape == shape and is_best_in_catalog(fitting, @checksum)
    }

    if not by_shape.has(part.shape) {
      by_shape[part.shape] = Fitting.best(part, @cutouts_for(part))
    }
  }

  by_shape
}

fn Fitter.cutouts_for(self, part: Part) -> List<Cutout> {
  // Nothing is used from a catalog with another checksum.
  claim fails == (Fitter.ask failed _ or has_seen_other_catalog(@checksum))

  // The part is offered every cutout that fits it, and only what was listed.
  claim if succeeds {
    every cutout: Cutout, turn: Turn {
      if was_never_left_out(cutout) and has_clearance(part, turn, cutout.shape) {
        result.has(cutout)
      }
    }
  }

  claim if succeeds {
    every cutout in result { was_listed(cutout, @checksum) }
  }

  var cutouts = List<Cutout>()
  for (length, width) in part.sizes_needed() {
    listing = @ask(length, width)
    if listing.catalog_checksum != @checksum { fail Loss.cutouts_edited }
    cutouts.extend(listing.cutouts)
  }

  cutouts
}

// The library's call panics if it crashes, if it can't reload the catalog, or if it lists a cutout
// that's too small. None of those is an answer, so none may leave a part listed as too large.
fn Fitter.ask(self, length: Length, width: Length) -> Listing {
  // The answer is the library's own, to this very question.
  claim if succeeds {
    Catalogs.at_least(length: length, width: width) returned result
  }

  // This rests on the port's guarded claim.
  claim if succeeds {
    every cutout in result.cutouts { cutout.shape.is_at_least(length, width) }
  }

  for _ in 0..max_tries {
    return tasks.isolated(() => @catalog.at_least(length, width)) catch _ { continue }
  }

  fail @why_tries_failed()
}

// A reload that fails shows only as a panic, so this loads the file again to see if that's why.
fn Fitter.why_tries_failed(self) -> Loss {
  tasks.isolated(() => { _loaded = Catalog.open(grants.readable(@file)) }) catch e {
    if e is Loss(loss) { return loss }
  }

  :keeps_failing
}
