// Fits a whole kit, by asking the catalog for each part's cutouts.
import tasks
import ./catalog { Catalog }
import ./cutouts { Cutout, Length }
import ./fit { Fitting, Part }

// This is for each question, so a long kit can have any number of crashes.
const max_tries = 5

pub table Problem | message: Str {
  keeps_failing   | "the catalog library keeps failing"
}

// To survive a crash of the library, the catalog has to come from `reopen.after_crash`.
pub fn fit_kit(catalog: Catalog, parts: [Part]) -> List<Fitting> {
  // Every part is there exactly once, in the kit's order.
  claim if succeeds { result.map(fitting => fitting.part) == parts }

  var fittings = List<Fitting>()
  for part in parts {
    var cutouts = List<Cutout>()
    for (length, width) in part.sizes_needed() { cutouts.append(ask(catalog, length, width)) }
    fittings.push(Fitting.best(part, cutouts))
  }

  fittings
}

// The library's call panics if it crashes, if it can't reload the catalog, or if it lists a cutout
// that's too small. None of those is an answer, so none may leave a part listed as too large.
fn ask(catalog: Catalog, length: Length, width: Length) -> List<Cutout> {
  for _ in 0..max_tries {
    return tasks.isolated(() => catalog.at_least(length, width)) catch _ { continue }
  }

  fail Problem.keeps_failing
}
