// Finds every way to explain a slab.
import ./conflicts
import ./order
import ./slab { Animal, Print, Slab, Trail }

// Each explanation has its trails in order of arrival.
pub fn explanations(slab: Slab) -> List<List<Trail>> {
  var choices = List<Trail>(), found = List<List<Trail>>()
  for animal in slab.animals {
    var trail = Trail { animal }
    add_trails(slab.prints, edit trail, edit choices)
  }

  var arrived = List<Trail>()
  add_explanations(slab, choices, edit arrived, edit found)
  found
}

// Adds every whole trail that begins as this one does.
fn add_trails(prints: [Print], edit trail: Trail, edit found: List<Trail>) {
  at = trail.prints.size
  if at == trail.animal.print_count { return found.push(trail) }

  for print in prints {
    if trail.prints.has(print) { continue }
    trail.prints.push(print)
    if conflicts.conflict_at(trail.animal, trail.prints, at) is none {
      add_trails(prints, edit trail, edit found)
    }

    trail.prints.truncate(at)
  }
}

// Adds every explanation whose first arrivals are these.
fn add_explanations(
  slab: Slab,
  choices: [Trail],
  edit arrived: List<Trail>,
  edit found: List<List<Trail>>,
) {
  place = arrived.size
  if place == slab.animals.size {
    if arrived.sum(trail => trail.prints.size) == slab.prints.size { found.push(arrived) }
    return
  }

  for next in choices {
    if arrived.all(earlier => can_follow(earlier, next)) {
      arrived.push(next)
      add_explanations(slab, choices, edit arrived, edit found)
      arrived.truncate(place)
    }
  }
}

fn can_follow(earlier: Trail, later: Trail) -> Bool {
  earlier.animal != later.animal
    and not later.prints.any(print => earlier.prints.has(print))
    and order.stamp(earlier, later) is none
}
