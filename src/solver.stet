// Finds every way to explain a slab.
part solver_proof

import ./conflicts
import ./order
import ./rules
import ./slab { Animal, Print, Slab, Trail }

// Each explanation has its trails in order of arrival.
pub fn explanations(slab: Slab) -> List<List<Trail>> {
  claim every trails in result {
    rules.is_explanation(trails, slab) and rules.has_no_repeats(slab)
  }

  claim every trails: List<Trail> {
    if rules.has_no_repeats(slab) and rules.is_explanation(trails, slab) { result.has(trails) }
  }

  var choices = List<Trail>(), found = List<List<Trail>>()
  for done, animal in slab.animals {
    // The choices are the whole trails of the animals so far: no others, and none is missing.
    invariant every choice in choices { is_choice(choice, slab) }
    invariant every whole: Trail {
      if is_whole(whole, slab.prints) and slab.animals[..done].has(whole.animal) {
        choices.has(whole)
      }
    }

    var trail = Trail { animal }
    add_trails(slab.prints, edit trail, edit choices)
  }

  var arrived = List<Trail>()
  add_explanations(slab, choices, edit arrived, edit found)
  prove every trails in found {
    rules.is_explanation(trails, slab) and rules.has_no_repeats(slab)
  } by {
    full_lineup_explains(trails, slab)
  }

  prove every trails: List<Trail> {
    if rules.has_no_repeats(slab) and rules.is_explanation(trails, slab) {
      is_full_lineup(trails, slab)
    }
  } by {
    explanation_is_full_lineup(trails, slab)
  }

  found
}

// Adds every whole trail that begins as this one does.
fn add_trails(prints: [Print], edit trail: Trail, edit found: List<Trail>) {
  proved require is_begun(trail, prints)
  claim trail == old trail
  claim every whole: Trail {
    found.has(whole)
      == ((old found).has(whole) or (is_whole(whole, prints) and continues(whole, trail)))
  }

  at = trail.prints.size
  if at == trail.animal.print_count { return found.push(trail) }

  for tried, print in prints {
    invariant trail == old trail
    invariant every whole: Trail {
      found.has(whole)
        == ((old found).has(whole)
          or (is_whole(whole, prints)
            and continues(whole, trail)
            and prints[..tried].has(whole.prints[at])))
    }

    if trail.prints.has(print) { continue }
    trail.prints.push(print)
    prove every whole: Trail {
      if is_whole(whole, prints) and continues(whole, old trail) and whole.prints[at] == print {
        continues(whole, trail) and rules.could_walk(trail.animal, trail.prints)
      }
    } by {
      beginning_can_be_walked(whole.animal, whole.prints, trail.prints)
    }

    if conflicts.conflict_at(trail.animal, trail.prints, at) is none {
      add_trails(prints, edit trail, edit found)
    }

    trail.prints.truncate(at)
  }
}

// Adds every explanation whose first arrivals are these.
fn add_explanations(
  slab: Slab,
  choices: [Trail],
  edit arrived: List<Trail>,
  edit found: List<List<Trail>>,
) {
  proved require every trail: Trail { choices.has(trail) == is_choice(trail, slab) }
  proved require is_lineup(arrived, slab)
  claim arrived == old arrived
  claim every trails: List<Trail> {
    found.has(trails)
      == ((old found).has(trails)
        or (is_full_lineup(trails, slab) and arrived.is_prefix_of(trails)))
  }

  place = arrived.size
  if place == slab.animals.size {
    if arrived.sum(trail => trail.prints.size) == slab.prints.size { found.push(arrived) }
    return
  }

  for tried, next in choices {
    invariant arrived == old arrived
    invariant every trails: List<Trail> {
      found.has(trails)
        == ((old found).has(trails)
          or (is_full_lineup(trails, slab)
            and arrived.is_prefix_of(trails)
            and choices[..tried].has(trails[place])))
    }

    if arrived.all(earlier => can_follow(earlier, next)) {
      arrived.push(next)
      add_explanations(slab, choices, edit arrived, edit found)
      arrived.truncate(place)
    }
  }
}

fn can_follow(earlier: Trail, later: Trail) -> Bool {
  claim result == may_follow(earlier, later)

  earlier.animal != later.animal
    and not later.prints.any(print => earlier.prints.has(print))
    and order.stamp(earlier, later) is none
}
