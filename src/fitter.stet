// Fits a whole kit, by asking the catalog for each part's cutouts.
import tasks
import ./catalog { Catalog, Catalogs, Listing }
import ./cutouts { Cutout, Length }
import ./fit { Fitting, Part }

// This is for each question, so a long kit can have any number of crashes.
const max_tries = 5

pub table Problem | message: Str {
  keeps_failing   | "the catalog library keeps failing"
  catalog_changed | "the catalog library crashed, and its file has changed since it was loaded"
}

// An open catalog, and the checksum that it had when it was first loaded.
pub type Fitter { catalog: Catalog, checksum: u64 }

// To survive a crash of the library, the catalog has to come from `reopen.after_crash`.
pub fn Fitter.new(take catalog: Catalog) -> Fitter {
  checksum = ask(catalog, 1, 1).catalog_checksum
  Fitter { catalog, checksum }
}

pub fn Fitter.fit_kit(self, parts: [Part]) -> List<Fitting> {
  // Every part is there exactly once, in the kit's order.
  claim if succeeds { result.map(fitting => fitting.part) == parts }

  var fittings = List<Fitting>()
  for part in parts { fittings.push(Fitting.best(part, @cutouts_for(part))) }
  fittings
}

fn Fitter.cutouts_for(self, part: Part) -> List<Cutout> {
  // Nothing is used from a catalog with another checksum.
  claim if succeeds {
    every ask returned listing { listing.catalog_checksum == @checksum }
  }

  var cutouts = List<Cutout>()
  for (length, width) in part.sizes_needed() {
    listing = ask(@catalog, length, width)
    if listing.catalog_checksum != @checksum { fail Problem.catalog_changed }
    cutouts.extend(listing.cutouts)
  }

  cutouts
}

// The library's call panics if it crashes, if it can't reload the catalog, or if it lists a cutout
// that's too small. None of those is an answer, so none may leave a part listed as too large.
fn ask(catalog: Catalog, length: Length, width: Length) -> Listing {
  // The answer is the library's own, to this very question.
  claim if succeeds {
    Catalogs.at_least(length: length, width: width) returned result
  }

  // This rests on the port's guarded claim.
  claim if succeeds {
    every cutout in result.cutouts { cutout.shape.is_at_least(length, width) }
  }

  for _ in 0..max_tries {
    return tasks.isolated(() => catalog.at_least(length, width)) catch _ { continue }
  }

  fail Problem.keeps_failing
}
