// Trails, slabs, records and actions, for the tests of several modules.
import ./conflicts
import ./game { Action }
import ./quarry { SlabNumber }
import ./record { Record }
import ./slab {
  Animal, Column, Gait, Heading, Print, Row, Slab, Species, Spot, Step, Stride, Trail, Turn,
}
import ./tracing { Tracing }
import ./visit { Visit }

pub fn step(turn: Turn, stride: Stride) -> Step { Step { turn, stride } }

// Returns a trail that begins with a left foot, and whose field notes give every step.
pub fn walk(
  species: Species,
  start: (Column, Row),
  heading: Heading,
  steps: [Step],
  count: Size,
) -> Trail {
  spot = Spot { column: start.0, row: start.1 }
  var prints: List<Print> = [Print { spot, heading, foot: :left, shape: species.shape }]
  for at in 1..count {
    prints.push(prints[at - 1].after(steps[(at - 1) % steps.size]) else panic("it left the slab"))
  }

  gait: Gait = steps.map(known => some(known))
  Trail { animal: Animal { species, gait, print_count: count }, prints }
}

// Returns these trails with each print on top of any earlier one on its spot.
pub fn stamped(take trails: List<Trail>) -> List<Trail> {
  var trodden = Set<Spot>()
  for edit trail in trails {
    for edit print in trail.prints {
      print.is_on_top = trodden.has(print.spot)
      trodden.add(print.spot)
    }
  }

  trails
}

// Dasher goes east along row 2, then Mudpup goes south over one of its prints, and then Tallneck
// goes west along row 5, over one of Mudpup's. Each goes from edge to edge.
pub fn crossroads() -> List<Trail> {
  stamped([
    walk(:dasher, (0, 2), :east, [step(0, 2), step(0, 3)], 5),
    walk(:mudpup, (5, 0), :south, [step(0, 2), step(0, 3)], 4),
    walk(:tallneck, (10, 5), :west, [step(0, 1), step(0, 3)], 6),
  ])
}

pub fn slab_of(trails: [Trail]) -> Slab {
  Slab {
    prints: trails.flat_map(trail => trail.prints),
    animals: trails.map(trail => trail.animal),
  }
}

// Returns a tracing of this slab's animals that has these trails, in this order.
pub fn traced(slab: Slab, trails: [Trail]) -> Tracing {
  var tracing = Tracing.new(slab)
  for place, trail in trails {
    found = tracing.trails.find_where(other => other.animal == trail.animal)
    tracing.swap_arrivals(place, found else panic("the slab has no such animal"))
    for print in trail.prints {
      if not tracing.link(place, :last, print) { panic("a print is used twice") }
    }
  }

  tracing
}

// Returns a record of the crossroads, with the first `linked` of its 15 prints in their trails.
pub fn sample_record(number: SlabNumber, linked: Size, has_star: Bool = false) -> Record {
  prints = slab_of(crossroads()).prints
  var trails = crossroads()
  for edit trail in trails { trail.prints.retain(print => prints[..linked].has(print)) }
  Record { number, print_count: prints.size, trails, has_star, changed_at: Moment.epoch() }
}

// Returns every way, right or wrong, to bring a trail to `size` prints with no conflict in a link.
pub fn extensions(trail: Trail, prints: [Print], size: Size) -> List<Trail> {
  if conflicts.first_conflict(trail.animal, trail.prints) is not none { return [] }
  if trail.prints.size == size { return [trail] }
  prints
    .filter(print => not trail.prints.has(print))
    .flat_map(print => extensions(Trail { ..trail, prints: trail.prints + [print] }, prints, size))
}

// Every kind of action but undo and hint.
pub const plain_actions: List<Action> = [
  :move(:east),
  :move(:south),
  :move(:west),
  :move(:north),
  :select_later(1),
  :link(:last),
  :link(:first),
  :follow,
  :unlink_last,
  :cut,
  :take_trail,
  :arrive_later(1),
  :arrive_later(-1),
  :start_over,
]

pub const all_actions: List<Action> = plain_actions + [:undo, :hint]

// A few actions, for tests that draw them among other events.
pub table Move | action: Action {
  link         | :link(:last)
  unlink       | :unlink_last
  reorder      | :arrive_later(1)
  clear        | :start_over
  undo         | :undo
  hint         | :hint
}

// Returns a record of slab 1 with a star, and with trails that no Move leads to.
pub fn earlier_work() -> Record {
  game = Visit.new(1, :nothing).game
  var kept = Record { ..game.to_record(Clock.now()), has_star: true }
  kept.trails[2].prints = copy game.tracing.slab.prints[5..16]
  kept
}
