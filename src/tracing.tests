import ./samples { crossroads, slab_of, traced }

// Dasher has its first three prints, and Mudpup its first.
fn begun() -> Tracing {
  truth = crossroads()
  var tracing = Tracing.new(slab_of(truth))
  for print in truth[0].prints[..3] { _ = tracing.link(0, :last, print) }
  _ = tracing.link(1, :last, truth[1].prints[0])
  tracing
}

test "a trail grows at either end" {
  prints = crossroads()[0].prints
  var tracing = Tracing.new(slab_of(crossroads()))
  expect tracing.link(0, :last, prints[1])
  expect tracing.link(0, :last, prints[2])
  expect tracing.link(0, :first, prints[0])
  expect tracing.trails[0].prints == prints[..3] and tracing.linked_count() == 3
  expect tracing.owner(prints[2]) == Owner { place: 0, at: 2 }
}

test "a print that's in a trail can't be linked again until it's freed" {
  prints = crossroads()[0].prints
  var tracing = begun()
  expect not tracing.link(each(0..3), each(End.all), prints[2])
  tracing.trim(0, 1, 2)
  expect tracing.trails[0].prints == [prints[1]]
  expect tracing.link(2, :last, prints[2])
}

test "an animal keeps its trail when it changes places" {
  var tracing = begun()
  tracing.swap_arrivals(0, 1)
  expect tracing.trails == [begun().trails[1], begun().trails[0], begun().trails[2]]
}

test "animals keep their places when they change trails" {
  var tracing = begun()
  tracing.swap_trails(0, 1)
  expect tracing.trails.map(trail => (trail.animal.species.name, trail.prints.size))
    == [("dasher", 1), ("mudpup", 3), ("tallneck", 0)]
}

fn finished() -> Tracing { traced(slab_of(crossroads()), crossroads()) }

test "the true trails explain the slab, but only in the true order" {
  var tracing = finished()
  expect tracing.is_explained() and not begun().is_explained()
  tracing.swap_arrivals(0, each(1, 2))
  expect not tracing.is_explained()
}

test "a slab isn't explained while a print is left over" {
  var jumble = slab_of(crossroads())
  jumble.prints.push(Print { ..jumble.prints[0], is_on_top: true })
  expect not traced(jumble, crossroads()).is_explained()
}

test "a slab isn't explained by giving a trail to the wrong animal" {
  var tracing = finished()
  tracing.swap_trails(each(0, 1), 2)
  expect not tracing.is_explained()
}
