// Carries a trail on by the gait that it shows. It goes by the trail as it's drawn, and never sees
// the answer.
import ./conflicts
import ./rules
import ./slab { Animal, Print, Species, Trail }
import ./tracing { Tracing }

// Why a trail can't be carried on any further, or at all.
pub type Stop =
  | gait_not_shown
  | has_conflict
  | has_all_prints
  | too_long
  | none_fits
  | two_fit(top: Print)
  // One print fits, but it's in this animal's trail.
  | taken(Species)

pub data Outcome { linked_count: Size, stop: Stop }

// A trail may be carried on if it shows its whole gait, has no conflict and lacks prints.
spec fn can_go_on(animal: Animal, prints: [Print]) -> Bool {
  animal.gait.size < prints.size < animal.print_count and rules.could_walk(animal, prints)
}

// Of all the slab's prints, just `next` could come after these.
pub spec fn is_forced(next: Print, animal: Animal, prints: [Print], on_slab: [Print]) -> Bool {
  can_go_on(animal, prints) and on_slab.has(next) and every print in on_slab {
    rules.could_walk(animal, prints + [print]) == (print == next)
  }
}

// What each reason for stopping says of the trail at this place.
pub spec fn is_true(stop: Stop, account: Tracing, place: Size) -> Bool {
  if place >= account.trails.size { return false }
  animal = account.trails[place].animal
  prints = account.trails[place].prints
  on_slab = account.slab.prints
  match stop {
    :gait_not_shown => prints.size <= animal.gait.size
    :has_conflict => not rules.could_walk(animal, prints)
    :has_all_prints => prints.size == animal.print_count
    :too_long => prints.size > animal.print_count
    :none_fits => can_go_on(animal, prints)
      and every print in on_slab { not rules.could_walk(animal, prints + [print]) }
    :two_fit(top) => can_go_on(animal, prints)
      and top.is_on_top
      and on_slab.has(top)
      and rules.could_walk(animal, prints + [top])
      and on_slab.count(print => rules.could_walk(animal, prints + [print])) >= 2
    :taken(species) => any trail in account.trails {
      trail.animal.species == species
        and any print in trail.prints { is_forced(print, animal, prints, on_slab) }
    }
  }
}

// `after` is `before` and then some more prints, each of which was the only one that fit.
pub spec fn is_followed(before: Trail, after: Trail, on_slab: [Print]) -> Bool {
  after.animal == before.animal
    and before.prints.is_prefix_of(after.prints)
    and every at in before.prints.size..after.prints.size {
      is_forced(after.prints[at], after.animal, after.prints[..at], on_slab)
    }
}

// Links prints after the last of the trail at this place, for as long as there's no choice to make.
pub fn follow(edit account: Tracing, place: Size) -> Outcome {
  require place < account.trails.size
  claim is_followed((old account).trails[place], account.trails[place], account.slab.prints)
  claim is_true(result.stop, account, place)
  claim account.trails[place].prints.size
    == (old account).trails[place].prints.size + result.linked_count
  claim every other in 0..account.trails.size {
    other == place or account.trails[other] == (old account).trails[other]
  }

  var linked_count = 0
  loop {
    next = next_print(account, place) catch stop { return Outcome { linked_count, stop } }
    _ = account.link(place, :last, next)
    linked_count += 1
  }
}

fn next_print(account: Tracing, place: Size) -> Print {
  require place < account.trails.size
  claim if succeeds {
    account.is_free(result)
      and is_forced(
        result,
        account.trails[place].animal,
        account.trails[place].prints,
        account.slab.prints,
      )
  }

  trail = account.trails[place]
  if trail.prints.size <= trail.animal.gait.size { fail Stop.gait_not_shown }
  if conflicts.first_conflict(trail.animal, trail.prints) is not none { fail Stop.has_conflict }
  if trail.prints.size == trail.animal.print_count { fail Stop.has_all_prints }
  if trail.prints.size > trail.animal.print_count { fail Stop.too_long }

  // Prints that are in a trail count too. If a wrong trail has the right one of two, the one that's
  // left free is wrong.
  fitting = account.slab.prints.filter(print => fits(trail, print))
  if fitting.is_empty() { fail Stop.none_fits }
  [only] = fitting else {
    top = fitting.first_where(print => print.is_on_top) else panic("a gait leads to one spot")
    fail Stop.two_fit(top)
  }

  if account.owner(only) is some(owner) {
    fail Stop.taken(account.trails[owner.place].animal.species)
  }

  only
}

fn fits(trail: Trail, print: Print) -> Bool {
  claim result == rules.could_walk(trail.animal, trail.prints + [print])

  conflicts.first_conflict(trail.animal, trail.prints + [print]) is none
}
