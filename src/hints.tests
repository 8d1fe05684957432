import random
import ./quarry { SlabNumber }
import ./samples { crossroads, slab_of, traced }
import ./solver

// The true trails of the crossroads, cut to these sizes.
fn traced_up_to(sizes: [Size]) -> Tracing {
  var trails = crossroads()
  for place, size in sizes { trails[place].prints.truncate(size) }
  traced(slab_of(crossroads()), trails)
}

test "a hint rules out each wrong print for its own reason" {
  truth = crossroads()
  expect hint(traced_up_to([2, 4, 5]), 0) == :next_print([
    RuledOut { print: truth[0].prints[3], objection: :in_trail(:same_foot) },
    RuledOut { print: truth[0].prints[4], objection: :in_trail(:no_step) },
    RuledOut { print: truth[2].prints[5], objection: :in_trail(:wrong_shape) },
  ])
}

test "a wrong link that's already drawn comes first, whichever animal is selected" {
  var account = traced_up_to([1, 0, 0])
  _ = account.link(0, :last, crossroads()[0].prints[2])
  expect hint(account, each(0..3)) == :bad_print(0, 1, :same_foot)
}

test "a wrong order of arrival is pointed out, but rules out no link" {
  var account = traced_up_to([2, 4, 0])
  account.swap_arrivals(0, 1)
  expect not ruled_out(account, 1).any(out => out.print == crossroads()[0].prints[2])
  _ = account.link(1, :last, crossroads()[0].prints[2])
  expect hint(account, 0)
    == :misplaced(Misplaced { earlier: 0, later: 1, top: crossroads()[1].prints[1] })
}

test "of two prints that look alike, order rules out the one that would close a circle" {
  steps = [samples.step(0, 1), samples.step(0, 2)]
  truth = samples.stamped([
    samples.walk(:dasher, (0, 3), :north_east, steps, 3),
    samples.walk(:waddler, (0, 3), :north_east, steps, 3),
  ])
  var account =
    traced(slab_of(truth), truth.map(trail => Trail { ..trail, prints: copy trail.prints[..2] }))
  top = truth[1].prints[2]
  beneath = truth[0].prints[2]

  // While the top print is free, nothing says yet that the one beneath isn't Waddler's.
  expect ruled_out(account, 1).is_empty()
  _ = account.link(0, :last, top)
  expect ruled_out(account, 1) == [RuledOut { print: beneath, objection: :circle([1, 0, 1]) }]
  _ = account.link(1, :last, beneath)
  expect hint(account, 0) == :circle([0, 1, 0])
}

test "a trail with more prints than the notes give is pointed out" {
  var jumble = slab_of(crossroads()), trails = crossroads()
  jumble.animals[0].print_count = 4
  trails[0].animal.print_count = 4
  expect hint(traced(jumble, trails), 1) == :too_long(0)
}

test "an empty trail and a finished one have hints of their own" {
  expect hint(traced_up_to([5, 0, 0]), 0) == :finished
    and hint(traced_up_to([5, 0, 0]), 1) == :not_begun
}

test "no hint objects to pieces of the true trails, in any order" (number: SlabNumber, seed: Int) {
  jumble = quarry.dig(number)
  var rng = random.new(seed)
  var truth = copy solver.explanations(jumble)[0]
  var pieces = List<Trail>()
  var nexts = List<Print>()
  rng.shuffle(edit truth)
  for trail in truth {
    to = rng.between(1, trail.prints.size - 1)
    pieces.push(Trail { ..trail, prints: copy trail.prints[rng.below(to)..to] })
    nexts.push(trail.prints[to])
  }

  for place, next in nexts {
    :next_print(crossed) = hint(traced(jumble, pieces), place) else panic("it found a fault")
    expect not crossed.any(out => out.print == next)
  }
}

test "when every print is linked wrongly, a hint says what's wrong" (
  number: SlabNumber,
  seed: Int,
) {
  jumble = quarry.dig(number)
  var rng = random.new(seed), trails = copy solver.explanations(jumble)[0]
  (from, to) = (rng.below(trails.size), rng.below(trails.size))
  moved = trails[from].prints.pop() else panic("no trail is empty")
  trails[to].prints.push(moved)
  rng.shuffle(edit trails)
  account = traced(jumble, trails)
  expect account.is_explained()
    == (hint(account, rng.below(trails.size)) is :not_begun | :next_print(_) | :finished)
}

test "a trail that stops short of an edge comes before a circle or a wrong order of arrival" {
  steps = [samples.step(0, 1), samples.step(0, 2)]
  [dasher, waddler] = samples.stamped([
    samples.walk(:dasher, (0, 0), :east, steps, 4),
    samples.walk(:waddler, (0, 0), :east, steps, 5),
  ]) else panic("there are two")

  var begun = Trail { ..waddler, prints: copy waddler.prints[..1] }
  var short = copy dasher
  has_circle = each(true, false)
  if has_circle {
    short.prints[1] = waddler.prints[1]
    begun.prints.push(dasher.prints[1])
  }

  account = traced(slab_of([dasher, waddler]), [begun, short])
  expect order.misplaced(account.trails) is not none
  expect (order.circle_from(account.trails, 0) is not none) == has_circle
  expect hint(account, each(0, 1)) == :bad_print(1, 3, :ends_on_slab(steps[1]))
}
