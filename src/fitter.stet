// Fits a whole kit, by asking the catalog for each part's cutouts.
import ./catalog { Catalog }
import ./cutouts { Cutout }
import ./fit { Fitting, Part }

pub fn fit_kit(catalog: Catalog, parts: [Part]) -> List<Fitting> {
  // Every part is there exactly once, in the kit's order.
  claim result.map(fitting => fitting.part) == parts

  var fittings = List<Fitting>()
  for part in parts {
    var cutouts = List<Cutout>()
    for (length, width) in part.sizes_needed() { cutouts.append(catalog.at_least(length, width)) }
    fittings.push(Fitting.best(part, cutouts))
  }

  fittings
}
