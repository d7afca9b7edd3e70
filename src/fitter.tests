import grants

fn sample_catalog() -> Catalog { Catalog.open(grants.readable("testdata/catalog.txt")) }

// Parts of about the sizes that the sample catalog has.
type Side = Int where 1 <= it <= 2700

test "a kit is fitted as if each part had tried the whole catalog" (sizes: List<(Side, Side)>) {
  catalog = sample_catalog()
  every_cutout = catalog.at_least(1, 1)
  parts = sizes.map(size => Part { name: "part", length: size.0, width: size.1 })
  expect fit_kit(catalog, parts).map(fitting => (fitting.part, fitting.placement))
    == parts.map(part => (part, Fitting.best(part, every_cutout).placement))
}
