// Carries a trail on by the gait that it shows. It goes by the trail as it's drawn, and never sees
// the answer.
import ./conflicts
import ./slab { Print, Species, Trail }
import ./tracing { Tracing }

// Why a trail can't be carried on any further, or at all.
pub type Stop =
  | gait_not_shown
  | has_conflict
  | has_all_prints
  | too_long
  | none_fits
  | two_fit(top: Print)
  // One print fits, but it's in this animal's trail.
  | taken(Species)

pub data Outcome { linked_count: Size, stop: Stop }

// Links prints after the last of the trail at this place, for as long as there's no choice to make.
pub fn follow(edit account: Tracing, place: Size) -> Outcome {
  require place < account.trails.size

  var linked_count = 0
  loop {
    next = next_print(account, place) catch stop { return Outcome { linked_count, stop } }
    _ = account.link(place, :last, next)
    linked_count += 1
  }
}

fn next_print(account: Tracing, place: Size) -> Print {
  require place < account.trails.size

  trail = account.trails[place]
  if trail.prints.size <= trail.animal.gait.size { fail Stop.gait_not_shown }
  if conflicts.first_conflict(trail.animal, trail.prints) is not none { fail Stop.has_conflict }
  if trail.prints.size == trail.animal.print_count { fail Stop.has_all_prints }
  if trail.prints.size > trail.animal.print_count { fail Stop.too_long }

  // Prints that are in a trail count too. If a wrong trail has the right one of two, the one that's
  // left free is wrong.
  fitting = account.slab.prints.filter(print => fits(trail, print))
  if fitting.is_empty() { fail Stop.none_fits }
  [only] = fitting else {
    top = fitting.first_where(print => print.is_on_top) else panic("a gait leads to one spot")
    fail Stop.two_fit(top)
  }

  if account.owner(only) is some(owner) {
    fail Stop.taken(account.trails[owner.place].animal.species)
  }

  only
}

fn fits(trail: Trail, print: Print) -> Bool {
  conflicts.first_conflict(trail.animal, trail.prints + [print]) is none
}
