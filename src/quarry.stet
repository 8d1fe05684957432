// Makes slabs, by walking animals across fresh mud. A number always gives the same slab.
import random { Rng }
import ./order
import ./rules
import ./slab { Animal, Gait, Heading, Print, Slab, Species, Spot, Step, Trail, step_between }
import ./solver
import ./tracing

pub type SlabNumber = Int where it >= 1

// "Dozens of footprints".
const min_prints = 24
const min_trail_prints = 7
const max_trail_prints = 13

// More stamps than this in a trail make the slab hard to read.
const max_trail_stamps = 2

// Each animal's trail is the best of this many.
const auditions = 24

// If this many walks give no trail, the mud is too crowded, and the slab is begun again.
const max_walks = 20_000

// `gait_sizes` has an item for each animal, and the notes give `noted_steps` of each gait.
data Level { gait_sizes: List<Size>, noted_steps: Size }

table level(number: SlabNumber) -> Level {
  1    => Level { gait_sizes: [2, 2, 3], noted_steps: 3 }
  2    => Level { gait_sizes: [2, 3, 3, 4], noted_steps: 2 }
  3    => Level { gait_sizes: [2, 2, 3, 3], noted_steps: 1 }
  4    => Level { gait_sizes: [2, 3, 3, 4], noted_steps: 0 }
  else => Level { gait_sizes: [2, 3, 3, 3, 4], noted_steps: 0 }
}

pub fn dig(number: SlabNumber) -> Slab {
  claim rules.has_one_explanation(result) and rules.is_crossed_edge_to_edge(result)
  claim result.prints.size >= 24 and rules.is_stacked_properly(result.prints)

  var rng = random.new(number)
  loop {
    trails = trample(edit rng, level(number)) else continue
    jumble = jumbled(edit rng, trails)
    if jumble.prints.size >= min_prints and is_solvable_one_way(jumble) { return jumble }
  }
}

fn is_solvable_one_way(jumble: Slab) -> Bool {
  claim if result {
    rules.has_one_explanation(jumble) and rules.is_crossed_edge_to_edge(jumble)
  }

  [only] = solver.explanations(jumble) else return false

  // `cross` only makes such trails. Hints rely on that, and checking it here is what proves it.
  only.all(trail => trail.prints.size > trail.animal.gait.size and tracing.is_finished(trail))
}

// Hides which print is whose, and who came first.
fn jumbled(edit rng: Rng, trails: [Trail]) -> Slab {
  claim is_permutation(result.prints, trails.flat_map(trail => trail.prints))

  prints = trails.flat_map(trail => trail.prints)
  arrivals = trails.map(trail => trail.animal)
  var animals = copy arrivals
  while animals == arrivals { rng.shuffle(edit animals) }
  Slab {
    prints: prints.sorted_by(print => (print.spot.row, print.spot.column, not print.is_on_top)),
    animals,
  }
}

// Returns a trail for each animal, in order of arrival.
fn trample(edit rng: Rng, level: Level) -> List<Trail>? {
  claim if result is some(made) {
    rules.is_stacked_properly(made.flat_map(trail => trail.prints))
  }

  cast = rng.sample(Species.all, level.gait_sizes.size)
  var gait_sizes = copy level.gait_sizes, trails = List<Trail>()
  rng.shuffle(edit gait_sizes)
  for place, species in cast {
    invariant rules.is_stacked_properly(trails.flat_map(trail => trail.prints))

    var trail = try audition(edit rng, trails, species, gait_sizes[place])
    for edit step in trail.animal.gait[min(level.noted_steps, gait_sizes[place])..] { step = none }
    trails.push(trail)
  }

  trails
}

// Chooses the next animal's trail. It treads on the animal before it, so that the stamps settle the
// whole order of arrival.
fn audition(edit rng: Rng, earlier: [Trail], species: Species, gait_size: Size) -> Trail? {
  proved require rules.is_stacked_properly(earlier.flat_map(trail => trail.prints))
  claim if result is some(chosen) {
    rules.is_stacked_properly(earlier.flat_map(trail => trail.prints) + chosen.prints)
  }

  mud = earlier.flat_map(trail => trail.prints)
  var candidates = List<Trail>()
  for _ in 0..max_walks {
    invariant every candidate in candidates { rules.is_stacked_properly(mud + candidate.prints) }

    trail = cross(edit rng, mud, species, random_steps(edit rng, gait_size)) else continue
    if earlier.last() is some(previous) and order.stamp(trail, previous) is none { continue }
    if trail.prints.count(print => print.is_on_top) > max_trail_stamps { continue }
    candidates.push(trail)
    if candidates.size == auditions { break }
  }

  best =
    try candidates.find_max_by(trail => confusion(trail.prints, mud) + spread(trail.prints, mud))
  candidates[best]
}

// Counts the false links that these prints would add: a step that either animal could take onto the
// other's print.
fn confusion(prints: [Print], mud: [Print]) -> Int {
  prints.sum(new => mud.count(other => looks_linked(new, other) or looks_linked(other, new)))
}

// Counts the prints that land in open mud. Without this, the trails bunch up in one corner.
fn spread(prints: [Print], mud: [Print]) -> Int {
  prints.count(new => mud.all(other => new.spot.distance(other.spot) > 1))
}

fn looks_linked(from: Print, to: Print) -> Bool {
  from.shape == to.shape
    and from.foot != to.foot
    and step_between(from, to) is some(step)
    and step.turn.abs() <= 2
}

// Returns a gait that turns somewhere, has two lengths of stride, and isn't a shorter one twice.
fn random_steps(edit rng: Rng, count: Size) -> List<Step> {
  loop {
    steps = List.filled_by(count, _ => Step {
      turn: rng.between(-2, 2),
      stride: rng.between(1, slab.max_stride),
    })

    if steps.any(step => step.turn != 0)
        and steps.any(step => step.stride != steps[0].stride)
        and steps[..count / 2] != steps[count / 2..] {
      return steps
    }
  }
}

// Walks an animal in over one edge of the slab, until it leaves by another or the same. Returns
// none if that trail is too short or too long, or would put a third print on a spot.
fn cross(edit rng: Rng, mud: [Print], species: Species, steps: [Step]) -> Trail? {
  proved require rules.is_stacked_properly(mud)
  claim if result is some(trail) { rules.is_stacked_properly(mud + trail.prints) }

  var next: Print? = entrance(edit rng, species, steps[steps.size - 1]), prints = List<Print>()
  while next is some(print) {
    beneath =
      mud.count(other => other.spot == print.spot) + prints.count(other => other.spot == print.spot)
    if beneath == 2 or prints.size == max_trail_prints { return none }
    next = print.after(steps[prints.size % steps.size])
    stamped = Print { ..print, is_on_top: beneath == 1 }
    proof stacks_one_more(mud + prints, stamped)
    prints.push(stamped)
  }

  // Every step is seen at least twice.
  if prints.size < max(min_trail_prints, 2 * steps.size + 1) { return none }
  gait: Gait = steps.map(step => some(step))
  Trail { animal: Animal { species, gait, print_count: prints.size }, prints }
}

// A print may land on an empty spot, or on top of a single print.
proof fn stacks_one_more(mud: [Print], new: Print) {
  require rules.is_stacked_properly(mud)
  require mud.count(other => other.spot == new.spot) != 2
  require new.is_on_top == (mud.count(other => other.spot == new.spot) == 1)
  claim rules.is_stacked_properly(mud + [new])

  prove mud.count(other => other.spot == new.spot)
    == mud.count(other => other.spot == new.spot and other.is_on_top)
      + mud.count(other => other.spot == new.spot and not other.is_on_top)

  if mud.first_where(other => other.spot == new.spot) is some(first) {
    prove mud.count(other => other.spot == new.spot and not other.is_on_top) == 1
    prove mud.count(other => other.spot == new.spot and other.is_on_top) == 0
  }
}

// Returns a print that this step could land on from off the slab.
fn entrance(edit rng: Rng, species: Species, step: Step) -> Print {
  heading = Heading.all[rng.below(8)]
  foot = slab.Foot.all[rng.below(2)]
  loop {
    spot = Spot { column: rng.below(slab.columns), row: rng.below(slab.rows) }
    if spot.ahead(heading, -step.stride) is none {
      return Print { spot, heading, foot, shape: species.shape }
    }
  }
}
