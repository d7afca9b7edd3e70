import grants
import sim
import ./catalog { Catalogs }

fn sample_catalog() -> Catalog { Catalog.open(grants.readable("testdata/catalog.txt")) }

// Parts of about the sizes that the sample catalog has.
type Side = Int where 1 <= it <= 2700

test "a kit is fitted as if each part had tried the whole catalog" (sizes: List<(Side, Side)>) {
  catalog = sample_catalog()
  every_cutout = catalog.at_least(1, 1)
  parts = sizes.map(size => Part { name: "part", length: size.0, width: size.1 })
  expect fit_kit(catalog, parts).map(fitting => (fitting.part, fitting.placement))
    == parts.map(part => (part, Fitting.best(part, every_cutout).placement))
}

// Stands in for a library that crashes this many times before each answer. test/crashes.py kills
// the real one.
type Crashing { crashes: Int }

Crashing is Catalogs {
  forward open

  fn at_least(self, catalog: Catalog, length: Length, width: Length) -> List<Cutout> {
    cutouts = Catalogs.at_least(catalog, length, width)  // Only calls that are passed on count.
    if Catalogs.at_least.calls.size % (@crashes + 1) != 0 { panic("the library crashed") }
    cutouts
  }
}

fn sample_kit() -> List<Part> {
  [
    Part { name: "pliers", length: 1000, width: 400 },
    Part { name: "file", length: 2100, width: 300 },
  ]
}

test "crashes don't change what each part gets" {
  sim.allow_panics(16)
  catalog = sample_catalog()
  with Catalogs = Crashing { crashes: each(1, 4) } {
    expect fit_kit(catalog, sample_kit()).map(fitting => fitting.placement?.cutout.number)
      == [101, 102]
  }
}

test "a library that keeps crashing is an error, and not a part that's too large" {
  sim.allow_panics(5)
  catalog = sample_catalog()
  with Catalogs = Crashing { crashes: 5 } {
    expect fit_kit(catalog, sample_kit()) fails :keeps_failing
  }
}
