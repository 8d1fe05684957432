// The rules of the puzzle, as terms for claims. The program doesn't run any of this.
import ./slab { Animal, Gait, Print, Slab, Step, Trail, step_between }

// The step that landed on the print at this position.
pub spec fn step_onto(prints: [Print], at: Int) -> Step? {
  if 1 <= at < prints.size { step_between(prints[at - 1], prints[at]) } else { none }
}

// Whether the first `count` prints agree with the steps that the field notes give, if the gait is
// read from `phase` on.
pub spec fn agrees_with_notes(gait: Gait, phase: Int, prints: [Print], count: Int) -> Bool {
  every at in 1..count {
    gait[(phase + at).floor_mod(gait.size)] is none
      or gait[(phase + at).floor_mod(gait.size)] == step_onto(prints, at)
  }
}

// Whether this animal could have made these prints, one after another.
pub spec fn could_walk(animal: Animal, prints: [Print]) -> Bool {
  has_right_feet(animal, prints) and keeps_gait(animal.gait, prints) and is_in_time(prints)
}

pub spec fn has_right_feet(animal: Animal, prints: [Print]) -> Bool {
  every at in 0..prints.size {
    prints[at].shape == animal.species.shape and (at == 0 or prints[at].foot != prints[at - 1].foot)
  }
}

pub spec fn keeps_gait(gait: Gait, prints: [Print]) -> Bool {
  (every at in 1..prints.size { step_onto(prints, at) is not none })
    and (every at in gait.size + 1..prints.size {
      step_onto(prints, at) == step_onto(prints, at - gait.size)
    })
    and (any phase in 0..gait.size { agrees_with_notes(gait, phase, prints, prints.size) })
}

// No print of the trail lies on top of a later one.
pub spec fn is_in_time(prints: [Print]) -> Bool {
  every later in 0..prints.size {
    every earlier in 0..later { not prints[earlier].covers(prints[later]) }
  }
}

// The gait, carried back by one step from the first print, comes from somewhere on the slab.
pub spec fn begins_on_slab(gait: Gait, prints: [Print]) -> Bool {
  step_onto(prints, gait.size) is some(step)
    and any before: Print { step_between(before, prints[0]) == some(step) }
}

// The gait, carried on by one step from the last print, lands somewhere on the slab.
pub spec fn ends_on_slab(gait: Gait, prints: [Print]) -> Bool {
  step_onto(prints, prints.size - gait.size) is some(step)
    and any next: Print { step_between(prints[prints.size - 1], next) == some(step) }
}

// This is asked only of a trail that has all its prints and could be walked, since that shows its
// whole gait.
pub spec fn is_edge_to_edge(trail: Trail) -> Bool {
  not begins_on_slab(trail.animal.gait, trail.prints)
    and not ends_on_slab(trail.animal.gait, trail.prints)
}

// What a ✓ on a card means.
pub spec fn is_finished(trail: Trail) -> Bool {
  trail.prints.size == trail.animal.print_count
    and could_walk(trail.animal, trail.prints)
    and is_edge_to_edge(trail)
}

// No print is in two trails, or twice in one.
pub spec fn shares_no_print(trails: [Trail]) -> Bool {
  every a in 0..trails.size {
    every b in 0..trails.size {
      every i in 0..trails[a].prints.size {
        every j in 0..trails[b].prints.size {
          trails[a].prints[i] != trails[b].prints[j] or (a == b and i == j)
        }
      }
    }
  }
}

// One of the upper trail's prints lies on top of one of the lower trail's.
pub spec fn treads_on(upper: Trail, lower: Trail) -> Bool {
  any top in upper.prints {
    any beneath in lower.prints { top.covers(beneath) }
  }
}

// Nobody treads on the prints of an animal that arrives later.
pub spec fn is_in_order(trails: [Trail]) -> Bool {
  every later in 0..trails.size {
    every earlier in 0..later { not treads_on(trails[earlier], trails[later]) }
  }
}

// With `shares_no_print`, this is what it means to explain a slab.
pub spec fn explains(trails: [Trail], prints: [Print]) -> Bool {
  (every print in prints {
    any trail in trails { trail.prints.has(print) }
  })
    and (every trail in trails {
      trail.prints.size == trail.animal.print_count and could_walk(trail.animal, trail.prints)
    })
    and is_in_order(trails)
}

// The trails are made of the slab's prints, each used once at most, and each animal has one.
pub spec fn is_account_of(trails: [Trail], slab: Slab) -> Bool {
  shares_no_print(trails)
    and (every trail in trails {
      every print in trail.prints { slab.prints.has(print) }
    })
    and trails.size == slab.animals.size
    and every animal in slab.animals {
      any trail in trails { trail.animal == animal }
    }
}

pub spec fn is_explanation(trails: [Trail], slab: Slab) -> Bool {
  is_account_of(trails, slab) and explains(trails, slab.prints)
}

// The slab doesn't list a print or an animal twice.
pub spec fn has_no_repeats(slab: Slab) -> Bool {
  slab.prints.all_distinct(print => print) and slab.animals.all_distinct(animal => animal)
}

pub spec fn has_one_explanation(slab: Slab) -> Bool {
  any truth: List<Trail> {
    is_explanation(truth, slab) and every other: List<Trail> {
      if is_explanation(other, slab) { other == truth }
    }
  }
}

// Every true trail shows its whole gait, and steps onto and off the slab by it.
pub spec fn is_crossed_edge_to_edge(slab: Slab) -> Bool {
  every truth: List<Trail> {
    if is_explanation(truth, slab) {
      every trail in truth {
        trail.prints.size > trail.animal.gait.size and is_edge_to_edge(trail)
      }
    }
  }
}

// A spot has one print, or two of which one is on top of the other. Only this can be drawn.
pub spec fn is_stacked_properly(prints: [Print]) -> Bool {
  every print in prints {
    prints.count(other => other.spot == print.spot and not other.is_on_top) == 1
      and prints.count(other => other.spot == print.spot and other.is_on_top) <= 1
  }
}
