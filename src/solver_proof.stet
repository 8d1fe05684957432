// The terms and lemmas for the proof that the search finds just the explanations that rules
// defines.
part of solver

// The animal could have walked this far, on different prints from among these.
spec fn is_begun(trail: Trail, prints: [Print]) -> Bool {
  rules.could_walk(trail.animal, trail.prints)
    and trail.prints.all_distinct(print => print)
    and every print in trail.prints { prints.has(print) }
}

spec fn is_whole(trail: Trail, prints: [Print]) -> Bool {
  is_begun(trail, prints) and trail.prints.size == trail.animal.print_count
}

spec fn is_choice(trail: Trail, slab: Slab) -> Bool {
  is_whole(trail, slab.prints) and slab.animals.has(trail.animal)
}

spec fn continues(whole: Trail, begun: Trail) -> Bool {
  whole.animal == begun.animal and begun.prints.is_prefix_of(whole.prints)
}

spec fn may_follow(earlier: Trail, later: Trail) -> Bool {
  earlier.animal != later.animal
    and (every print in later.prints { not earlier.prints.has(print) })
    and not rules.treads_on(earlier, later)
}

// Whole trails that could have been made in this order.
spec fn is_lineup(trails: [Trail], slab: Slab) -> Bool {
  (every trail in trails { is_choice(trail, slab) }) and every later in 0..trails.size {
    every earlier in 0..later { may_follow(trails[earlier], trails[later]) }
  }
}

// It has as many animals and prints as the slab.
spec fn is_full_lineup(trails: [Trail], slab: Slab) -> Bool {
  is_lineup(trails, slab)
    and trails.size == slab.animals.size
    and trails.sum(trail => trail.prints.size) == slab.prints.size
}

spec fn all_prints(trails: [Trail]) -> [Print] { trails.flat_map(trail => trail.prints) }

proof fn joined_prints(trails: [Trail]) {
  claim all_prints(trails).size == trails.sum(trail => trail.prints.size)
  claim every print: Print {
    all_prints(trails).has(print) == any trail in trails { trail.prints.has(print) }
  }
}

proof fn joined_prints_are_distinct(trails: [Trail]) {
  require rules.shares_no_print(trails)
  claim all_prints(trails).all_distinct(print => print)

  if trails.size > 0 { joined_prints_are_distinct(trails[..trails.size - 1]) }
}

// As many different prints as the slab has are all of its prints, and so too for the animals.
proof fn full_lineup_explains(trails: [Trail], slab: Slab) {
  require is_full_lineup(trails, slab)
  claim rules.is_explanation(trails, slab) and rules.has_no_repeats(slab)

  joined_prints(trails)
  joined_prints_are_distinct(trails)
  pigeonhole(all_prints(trails), print => print, slab.prints)
  pigeonhole(trails, trail => trail.animal, slab.animals)
}

proof fn explanation_is_full_lineup(trails: [Trail], slab: Slab) {
  require rules.is_explanation(trails, slab) and rules.has_no_repeats(slab)
  claim is_full_lineup(trails, slab)

  joined_prints(trails)
  joined_prints_are_distinct(trails)
  pigeonhole(all_prints(trails), print => print, slab.prints)
  pigeonhole(slab.prints, print => print, all_prints(trails))
  pigeonhole(slab.animals, animal => animal, trails.map(trail => trail.animal))
}

proof fn beginning_can_be_walked(animal: Animal, whole: [Print], begun: [Print]) {
  require rules.could_walk(animal, whole) and begun.is_prefix_of(whole)
  claim rules.could_walk(animal, begun)
}
