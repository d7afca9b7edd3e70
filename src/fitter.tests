import sim
import ./catalog { Catalogs }

fn sample_fitter() -> Fitter { Fitter.open("testdata/catalog.txt") }

// Parts of about the sizes that the sample catalog has.
type Side = Int where 1 <= it <= 2700

test "a kit is fitted as if each part had tried the whole catalog" (sizes: List<(Side, Side)>) {
  every_cutout = sample_fitter().catalog.at_least(1, 1).cutouts
  var parts = List<Part>()
  for (length, width) in sizes {
    parts.push(Part { name: "part", shape: :rectangle(length, width) })
    parts.push(Part { name: "disc", shape: :circle(length) })
  }

  expect sample_fitter().fit_kit(parts).map(fitting => (fitting.part, fitting.placement))
    == parts.map(part => (part, Fitting.best(part, every_cutout).placement))
}

// Few enough that a kit repeats them, and alike enough to be mixed up.
const similar_shapes: List<Shape> = [
  :rectangle(1000, 400),
  :rectangle(400, 1000),
  :rectangle(500, 500),
  :circle(500),
  :circle(501),
  :rectangle(4200, 1300),
]

test "parts of a size that's been fitted take no more questions, and fit as well" (
  picks: List<u8>,
) {
  fitter = sample_fitter()
  var parts = List<Part>()
  for at, pick in picks {
    parts.push(Part { name: "part {at}", shape: similar_shapes[Int(pick) % similar_shapes.size] })
  }

  fittings = fitter.fit_kit(parts)
  sizes = similar_shapes.count(shape => parts.any(part => part.shape == shape))
  expect Catalogs.at_least.calls.size <= 2 * sizes

  every_cutout = fitter.catalog.at_least(1, 1).cutouts
  expect fittings.map(fitting => (fitting.part, fitting.placement))
    == parts.map(part => (part, Fitting.best(part, every_cutout).placement))
}

// Stands in for a library that crashes this many times before each answer. test/crashes.py kills
// the real one.
type Crashing { crashes: Int }

Crashing is Catalogs {
  forward checksum_of, open

  fn at_least(self, catalog: Catalog, length: Length, width: Length) -> Listing {
    listing = Catalogs.at_least(catalog, length, width)  // Only calls that are passed on count.
    if Catalogs.at_least.calls.size % (@crashes + 1) != 0 { panic("the library crashed") }
    listing
  }
}

fn sample_kit() -> List<Part> {
  [
    Part { name: "pliers", shape: :rectangle(1000, 400) },
    Part { name: "file", shape: :rectangle(2100, 300) },
  ]
}

test "crashes don't change what each part gets" {
  sim.allow_panics(20)
  with Catalogs = Crashing { crashes: each(1, 4) } {
    fitter = sample_fitter()
    expect fitter.fit_kit(sample_kit()).map(fitting => fitting.placement?.cutout.number)
      == [101, 102]
  }
}

test "a library that keeps crashing is an error, and not a part that's too large" {
  sim.allow_panics(5)
  fitter = sample_fitter()
  with Catalogs = Crashing { crashes: 100 } {
    expect fitter.fit_kit(sample_kit()) fails :keeps_failing
  }
}

// Stands in for a library that gives this many wrong answers before each right one. A wrong answer
// ends with a cutout that's too small, and has lost the cutouts that fit.
type Careless { mistakes: Int, shortfall: Shortfall }
type Shortfall = too_short | too_narrow | small_circle

Careless is Catalogs {
  forward checksum_of, open

  fn at_least(self, catalog: Catalog, length: Length, width: Length) -> Listing {
    listing = Catalogs.at_least(catalog, length, width)
    if Catalogs.at_least.calls.size % (@mistakes + 1) == 0 { return listing }
    too_small: Shape = match @shortfall {
      :too_short => :rectangle(length - 1, width)
      :too_narrow => :rectangle(length, width - 1)
      :small_circle => :circle(max(length, width) - 1)
    }

    cutouts = [Cutout { number: 1, shape: :circle(9000) }, Cutout { number: 2, shape: too_small }]
    Listing { ..listing, cutouts }
  }
}

test "an answer with a cutout that's too small is thrown away, and the question is asked again" {
  sim.allow_panics(20)
  fitter = sample_fitter()
  with Catalogs = Careless { mistakes: each(1, 4), shortfall: each(Shortfall.all) } {
    expect fitter.fit_kit(sample_kit()).map(fitting => fitting.placement?.cutout.number)
      == [101, 102]
  }
}

test "five answers with a cutout that's too small use up a question's tries" {
  sim.allow_panics(5)
  fitter = sample_fitter()
  with Catalogs = Careless { mistakes: 100, shortfall: each(Shortfall.all) } {
    expect fitter.fit_kit(sample_kit()) fails :keeps_failing
  }

  expect Catalogs.at_least.calls.size == 5
}

test "a kit isn't fitted from two different catalogs" {
  fitter = sample_fitter()
  for _ in 0..each(0..4) {
    Catalogs.at_least.answer_next(Listing { cutouts: [], catalog_checksum: fitter.checksum })
  }

  Catalogs.at_least.answer_next(Listing { cutouts: [], catalog_checksum: fitter.checksum ^ 1 })
  expect fitter.fit_kit(sample_kit()) fails :cutouts_edited
}

// Stands in for a library that crashes after this many answers, and finds its file emptied.
type Emptied { answers: Int }

Emptied is Catalogs {
  forward checksum_of, open

  fn at_least(self, catalog: Catalog, length: Length, width: Length) -> Listing {
    if Catalogs.at_least.calls.size < @answers { return Catalogs.at_least(catalog, length, width) }
    reloaded = Catalog.open(grants.readable("testdata/catalogs/empty.txt")) catch e { panic("{e}") }
    reloaded.at_least(length, width)
  }
}

test "a kit is only fitted from the catalog that was loaded, however soon that's lost" {
  with Catalogs = Emptied { answers: each(0..4) } {
    expect sample_fitter().fit_kit(sample_kit()) fails :cutouts_edited
  }
}

// Stands in for a library that has crashed, and whose file's name now means another file.
type Replaced {}

Replaced is Catalogs {
  forward checksum_of

  fn open(self, _file: grants.Readable) -> Catalog { fail Loss.file_replaced }

  fn at_least(self, _catalog: Catalog, _length: Length, _width: Length) -> Listing {
    panic("the catalog couldn't be reloaded")
  }
}

test "a question that runs out of tries says so if the catalog's file has been replaced" {
  sim.allow_panics(5)
  fitter = sample_fitter()
  with Catalogs = Replaced {} { expect fitter.fit_kit(sample_kit()) fails :file_replaced }
}
