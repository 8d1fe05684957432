import random { Rng }
import ./order
import ./quarry { SlabNumber }
import ./samples { crossroads, extensions, slab_of, stamped, step, traced, walk }
import ./solver

fn piece(trail: Trail, from: Size, to: Size) -> Trail {
  Trail { ..trail, prints: copy trail.prints[from..to] }
}

// Follows the first of the trails that are drawn, on the slab that the true ones make.
fn outcome(truth: [Trail], drawn: [Trail]) -> (Size, Stop) {
  var account = traced(slab_of(truth), drawn)
  Outcome { linked_count, stop } = follow(edit account, 0)
  expect account.trails[0].prints.size == drawn[0].prints.size + linked_count
  expect account.trails[1..drawn.size] == drawn[1..]
  (linked_count, stop)
}

// Dasher goes east. Waddler comes up from the south, lands just as Dasher did on its fourth print,
// and turns away again.
fn look_alikes() -> List<Trail> {
  stamped([
    walk(:dasher, (0, 2), :east, [step(0, 2), step(0, 3)], 5),
    walk(:waddler, (5, 4), :north, [step(2, 1), step(-2, 2)], 6),
  ])
}

test "a trail is followed only once it shows its whole gait, even if the card gives that" {
  dasher = crossroads()[0]
  expect outcome(crossroads(), [piece(dasher, 0, each(0..=2))]) == (0, :gait_not_shown)
  expect outcome(crossroads(), [piece(dasher, 0, 3)]) == (2, :has_all_prints)
}

test "a trail that was begun late is followed to the edge" {
  expect outcome(crossroads(), [piece(crossroads()[0], 1, 4)]) == (1, :none_fits)
}

test "nothing is linked to a trail with a conflict, however far back that is" {
  var trail = piece(crossroads()[2], 0, 5)
  trail.prints[0] = crossroads()[0].prints[0]
  expect outcome(crossroads(), [trail]) == (0, :has_conflict)
  expect outcome(crossroads(), [piece(trail, 0, 2)]) == (0, :gait_not_shown)
  trail.prints.push(crossroads()[2].prints[5])
  expect outcome(crossroads(), [trail]) == (0, :has_conflict)
}

test "a trail gets no more prints than its card gives, though another would fit" {
  var tallneck = crossroads()[2]
  tallneck.animal.print_count = 4
  expect outcome([tallneck], [piece(tallneck, 0, 3)]) == (1, :has_all_prints)
  expect outcome([tallneck], [piece(tallneck, 0, 4)]) == (0, :has_all_prints)
  expect outcome([tallneck], [piece(tallneck, 0, 5)]) == (0, :too_long)
}

test "two prints that fit are left to the player, even if another trail has one or both" {
  [dasher, waddler] = look_alikes() else panic("there are two")
  pair = Trail { ..waddler, prints: [dasher.prints[3], waddler.prints[3]] }
  other = piece(pair, each(0, 1), each(1, 2))
  expect outcome(look_alikes(), [piece(dasher, 0, 3), other]) == (0, :two_fit(waddler.prints[3]))
}

test "the one print that fits is left in the trail that has it" {
  [_, mudpup, tallneck] = crossroads() else panic("there are three")
  wrong = Trail { ..mudpup, prints: [tallneck.prints[4]] }
  expect outcome(crossroads(), [piece(tallneck, 0, 3), wrong]) == (1, :taken(:mudpup))
}

test "a trail that comes full circle doesn't take its first print again, or one beneath that" {
  var round = walk(:dasher, (4, 4), :east, [step(2, 1), step(2, 2)], 5)
  if each(true, false) { round.prints[0].is_on_top = true } else { round.prints.truncate(4) }
  expect outcome([round], [piece(round, 0, 3)]) == (1, :taken(:dasher))
}

test "a print fits though it has two animals tread on each other" {
  [dasher, mudpup, tallneck] = crossroads() else panic("there are three")
  over_tallneck = Print { ..tallneck.prints[0], is_on_top: true }
  wrong = Trail { ..mudpup, prints: [mudpup.prints[2], over_tallneck] }
  var account = traced(slab_of([dasher, wrong, tallneck]), [piece(tallneck, 0, 3), wrong])
  _ = follow(edit account, 0)
  expect account.trails[0] == tallneck and order.circle_from(account.trails, 0) is not none
}

test "a piece of a true trail gets only right prints, whatever the other trails are" (
  number: SlabNumber,
  seed: Int,
) {
  jumble = quarry.dig(number)
  var rng = random.new(seed)
  for whole in solver.explanations(jumble)[0] {
    for to in 0..=whole.prints.size {
      from = rng.between(0, to)
      var account = traced(jumble, [piece(whole, from, to)])
      scatter(edit account, edit rng)
      linked_count = follow(edit account, 0).linked_count
      expect account.trails[0] == piece(whole, from, to + linked_count)
    }
  }
}

// Links a few prints at random to the trails after the first.
fn scatter(edit account: Tracing, edit rng: Rng) {
  for print in rng.sample(account.slab.prints, rng.below(8)) {
    _ = account.link(rng.between(1, account.trails.size - 1), :last, print)
  }
}

// A plain model for a trail that shows its gait and has no conflict. It takes each step itself, and
// looks at what's on the spot where it lands.
fn model(account: Tracing) -> (List<Print>, Stop) {
  animal = account.trails[0].animal
  var prints = copy account.trails[0].prints
  while prints.size < animal.print_count {
    at = (prints.size - 1) % animal.gait.size
    next = slab.step_between(prints[at], prints[at + 1]) else panic("it has no conflict")
    landing = prints[prints.size - 1].after(next) else return (prints, :none_fits)
    there = account.slab.prints
      .filter(print => Print { ..print, is_on_top: false } == landing)
      .filter(print => not prints.any(earlier => earlier.covers(print)))
    if there.size == 0 { return (prints, :none_fits) }
    if there.size == 2 {
      return (prints, :two_fit(Print { ..landing, is_on_top: true }))
    }

    if prints.has(there[0]) { return (prints, :taken(animal.species)) }
    for other in account.trails {
      if other.prints.has(there[0]) { return (prints, :taken(other.animal.species)) }
    }

    prints.push(there[0])
  }

  (prints, :has_all_prints)
}

test "any gait that's drawn, right or wrong, is followed as the plain model follows it" (
  number: SlabNumber,
  seed: Int,
) {
  jumble = quarry.dig(number)
  var rng = random.new(seed)

  // Each of these just shows a gait.
  begun = jumble.animals.flat_map(
    animal => extensions(Trail { animal }, jumble.prints, animal.gait.size + 1)
  )
  for trail in begun {
    var account = traced(jumble, [trail])
    scatter(edit account, edit rng)
    (prints, stop) = model(account)
    expect follow(edit account, 0)
      == Outcome { linked_count: prints.size - trail.prints.size, stop }
    expect account.trails[0].prints == prints
  }
}
