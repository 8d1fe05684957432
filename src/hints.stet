// Hints. They go by the rules and the player's own trails, and never see the answer.
import ./conflicts { Conflict }
import ./order { Misplaced }
import ./rules
import ./slab { Print, Trail }
import ./tracing { Tracing }

// Why a link is ruled out. The order in which the animals happen to be listed is never a reason,
// since the player can change that.
pub type Objection = in_trail(Conflict) | circle(List<Size>)

// The animal at this place could have walked its trail, and no circle goes through it.
pub spec fn is_possible(trails: [Trail], place: Int) -> Bool {
  0 <= place < trails.size
    and rules.could_walk(trails[place].animal, trails[place].prints)
    and not order.is_in_a_circle(trails, place)
}

spec fn can_be_walked_before_last(trail: Trail) -> Bool {
  trail.prints.size > 0 and rules.could_walk(trail.animal, trail.prints[..trail.prints.size - 1])
}

// Taken by itself, each trail is finished, or could be walked and only lacks prints.
spec fn is_each_sound(trails: [Trail]) -> Bool {
  every trail in trails {
    rules.could_walk(trail.animal, trail.prints)
      and (trail.prints.size < trail.animal.print_count or rules.is_finished(trail))
  }
}

// Nothing is wrong with the trails, unless it's their order of arrival or that they lack prints.
pub spec fn is_faultless(trails: [Trail]) -> Bool {
  is_each_sound(trails) and every place in 0..trails.size { is_possible(trails, place) }
}

// Judges the link onto the last print of the trail at this place.
pub fn objection(trails: [Trail], place: Size) -> Objection? {
  require place < trails.size and trails[place].prints.size > 0
  claim match result {
    some(:in_trail(conflict)) => conflicts.is_true(
      conflict,
      trails[place].animal,
      trails[place].prints,
      trails[place].prints.size - 1,
    )
    some(:circle(places)) => order.is_circle(trails, places) and places[0] == place
    none => not order.is_in_a_circle(trails, place)
  }

  // If the trail was sound without this link, the link is objected to just when it spoils that.
  claim if can_be_walked_before_last(trails[place]) {
    (result is none) == is_possible(trails, place)
  }

  trail = trails[place]
  if conflicts.conflict_at(trail.animal, trail.prints, trail.prints.size - 1) is some(conflict) {
    return :in_trail(conflict)
  }

  :circle(try order.circle_from(trails, place))
}

pub data RuledOut { print: Print, objection: Objection }

// Returns the trails as they would be with one more link.
pub fn with_link(trails: [Trail], place: Size, print: Print) -> List<Trail> {
  require place < trails.size
  claim result.size == trails.size and result[place].prints == trails[place].prints + [print]
  claim result[place].animal == trails[place].animal
  claim every other in 0..trails.size { other == place or result[other] == trails[other] }

  var linked = copy trails
  linked[place].prints.push(print)
  linked
}

// Returns the free prints that can't come next in the trail at this place.
pub fn ruled_out(account: Tracing, place: Size) -> List<RuledOut> {
  require place < account.trails.size
  claim every out in result {
    objection(with_link(account.trails, place, out.print), place) == some(out.objection)
  }

  claim every out in result { account.is_free(out.print) }

  // A sound trail has a free print ruled out just when linking it would make the trail impossible.
  claim if rules.could_walk(account.trails[place].animal, account.trails[place].prints) {
    every print in account.slab.prints {
      if account.is_free(print) {
        (any out in result { out.print == print })
          != is_possible(with_link(account.trails, place, print), place)
      }
    }
  }

  var found = List<RuledOut>()
  for print in account.slab.prints {
    if account.owner(print) is not none { continue }
    if objection(with_link(account.trails, place, print), place) is some(reason) {
      found.push(RuledOut { print, objection: reason })
    }
  }

  found
}

pub type Hint =
  // Something is wrong with the trails as they stand.
  | bad_print(place: Size, at: Size, conflict: Conflict)
  | circle(List<Size>)
  | too_long(place: Size)
  | misplaced(Misplaced)
  // Nothing was found wrong, so these are about the selected trail.
  | not_begun
  | next_print(List<RuledOut>)
  | finished

// Returns the one print that a hint is about, if there is one. It was given for these trails.
pub fn Hint.subject(self, trails: [Trail]) -> Print? {
  match self {
    :bad_print(place, at, _) => trails[place].prints[at]
    :circle(places) => order.stamp(trails[places[0]], trails[places[1]])
    :too_long(place) => trails[place].prints.last()
    :misplaced(pair) => pair.top
    :not_begun | :next_print(_) | :finished => none
  }
}

// What each hint says of the trails.
pub spec fn is_true(given: Hint, trails: [Trail], selected: Size) -> Bool {
  selected < trails.size and match given {
    :bad_print(place, at, conflict) => place < trails.size
      and conflicts.is_true(conflict, trails[place].animal, trails[place].prints, at)
      and if conflict is :begins_on_slab(_) | :ends_on_slab(_) {
        not rules.is_edge_to_edge(trails[place])
      } else {
        not rules.could_walk(trails[place].animal, trails[place].prints)
          and conflicts.is_to_blame(trails[place].animal, trails[place].prints, at)
      }
    :circle(places) => order.is_circle(trails, places)
    :too_long(place) =>
      place < trails.size and trails[place].prints.size > trails[place].animal.print_count
    :misplaced(pair) => pair.is_true(trails)
    :not_begun => is_faultless(trails) and trails[selected].prints.size == 0
    :next_print(_) => is_faultless(trails)
      and 0 < trails[selected].prints.size < trails[selected].animal.print_count
    :finished => is_faultless(trails)
      and rules.is_in_order(trails)
      and trails[selected].prints.size == trails[selected].animal.print_count
  }
}

pub fn hint(account: Tracing, selected: Size) -> Hint {
  require selected < account.trails.size
  claim is_true(result, account.trails, selected)

  // A mistake in the trails comes before one in their order.
  claim if result is :misplaced(_) { is_faultless(account.trails) }
  claim if result is :circle(_) { is_each_sound(account.trails) }
  claim if result is :next_print(crossed) { crossed == ruled_out(account, selected) }

  if fault(account.trails) is some(found) { return found }
  trail = account.trails[selected]
  if trail.prints.is_empty() { return :not_begun }
  if trail.prints.size < trail.animal.print_count {
    return :next_print(ruled_out(account, selected))
  }

  if order.misplaced(account.trails) is some(pair) { :misplaced(pair) } else { :finished }
}

// Returns something wrong with the trails that no order of arrival would mend.
fn fault(trails: [Trail]) -> Hint? {
  claim if result is none { is_faultless(trails) }
  claim if result is some(:circle(_)) { is_each_sound(trails) }
  claim if result is some(found) {
    found is :bad_print(_, _, _) | :circle(_) | :too_long(_) and is_true(found, trails, 0)
  }

  for place, trail in trails {
    if conflicts.blame(trail.animal, trail.prints) is some((at, conflict)) {
      return :bad_print(place, at, conflict)
    }

    if trail.prints.size > trail.animal.print_count { return :too_long(place) }
  }

  for place, trail in trails {
    if conflicts.edge_conflict(trail) is some((at, conflict)) {
      return :bad_print(place, at, conflict)
    }
  }

  for place in 0..trails.size {
    if order.circle_from(trails, place) is some(places) { return :circle(places) }
  }

  none
}
