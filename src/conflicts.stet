// Finds the reason why an animal can't have made a trail.
import ./rules
import ./slab { Animal, Gait, Print, Step, Trail, step_between }

// Why a print can't come where it does in a trail.
pub type Conflict =
  // Conflicts of foot.
  | wrong_shape
  | same_foot
  // Conflicts of stride.
  | no_step
  | breaks_repeat(taken: Step, earlier: Step)
  | off_notes(taken: Step)
  // Conflicts of stride that only a trail with all its prints can have.
  | begins_on_slab(onto: Step)
  | ends_on_slab(next: Step)
  // A conflict of order.
  | under_own_print
  // The conflicts of a link again, as they're said of a trail's first print.
  | same_foot_as_next
  | no_step_to_next
  | first_breaks_repeat(taken: Step, later: Step)
  | first_off_notes(taken: Step)
  | over_own_print

// What each conflict says about the print at this position.
pub spec fn is_true(conflict: Conflict, animal: Animal, prints: [Print], at: Int) -> Bool {
  0 <= at < prints.size and match conflict {
    :wrong_shape => prints[at].shape != animal.species.shape
    :same_foot => at > 0 and prints[at].foot == prints[at - 1].foot
    :no_step => at > 0 and rules.step_onto(prints, at) is none
    :breaks_repeat(taken, earlier) => taken != earlier
      and rules.step_onto(prints, at) == some(taken)
      and rules.step_onto(prints, at - animal.gait.size) == some(earlier)
    :off_notes(taken) => rules.step_onto(prints, at) == some(taken)
      and every phase in 0..animal.gait.size {
        not rules.agrees_with_notes(animal.gait, phase, prints, at + 1)
      }
    :begins_on_slab(onto) => at == 0
      and prints.size == animal.print_count
      and rules.could_walk(animal, prints)
      and rules.step_onto(prints, animal.gait.size) == some(onto)
      and rules.begins_on_slab(animal.gait, prints)
    :ends_on_slab(next) => at == prints.size - 1
      and prints.size == animal.print_count
      and rules.could_walk(animal, prints)
      and rules.step_onto(prints, prints.size - animal.gait.size) == some(next)
      and rules.ends_on_slab(animal.gait, prints)
    :under_own_print => any earlier in 0..at { prints[earlier].covers(prints[at]) }
    :same_foot_as_next => at == 0 and prints.size > 1 and prints[0].foot == prints[1].foot
    :no_step_to_next => at == 0 and prints.size > 1 and rules.step_onto(prints, 1) is none
    :first_breaks_repeat(taken, later) => at == 0
      and taken != later
      and rules.step_onto(prints, 1) == some(taken)
      and rules.step_onto(prints, 1 + animal.gait.size) == some(later)
    :first_off_notes(taken) => at == 0
      and rules.step_onto(prints, 1) == some(taken)
      and rules.could_walk(animal, prints[1..])
      and every phase in 0..animal.gait.size {
        not rules.agrees_with_notes(animal.gait, phase, prints, prints.size)
      }
    :over_own_print => at == 0 and any later in 1..prints.size { prints[0].covers(prints[later]) }
  }
}

// The trail could be walked as far as this print, but not onto it.
spec fn goes_wrong_at(animal: Animal, prints: [Print], at: Int) -> Bool {
  0 <= at < prints.size
    and rules.could_walk(animal, prints[..at])
    and not rules.could_walk(animal, prints[..at + 1])
}

// Where a hint goes in a trail that can't be walked.
pub spec fn is_to_blame(animal: Animal, prints: [Print], at: Int) -> Bool {
  is_first_at_fault = prints.size > 0
    and rules.could_walk(animal, prints[1..])
    and not rules.could_walk(animal, prints[..prints.size - 1])
  if is_first_at_fault { at == 0 } else { goes_wrong_at(animal, prints, at) }
}

fn agrees_from(gait: Gait, phase: Size, prints: [Print], count: Size) -> Bool {
  require count <= prints.size
  claim result == rules.agrees_with_notes(gait, phase, prints, count)

  for at in 1..count {
    noted = gait[(phase + at) % gait.size]
    if noted is not none and noted != step_between(prints[at - 1], prints[at]) { return false }
  }

  true
}

fn agrees_somewhere(gait: Gait, prints: [Print], count: Size) -> Bool {
  require count <= prints.size
  claim result == any phase in 0..gait.size { rules.agrees_with_notes(gait, phase, prints, count) }

  for phase in 0..gait.size {
    if agrees_from(gait, phase, prints, count) { return true }
  }

  false
}

// Judges the print at this position, given those before it.
pub fn conflict_at(animal: Animal, prints: [Print], at: Size) -> Conflict? {
  require at < prints.size
  claim if result is some(conflict) { is_true(conflict, animal, prints, at) }
  claim if rules.could_walk(animal, prints) { result is none }

  // No conflict is missed, so a trail that's judged a print at a time can be walked.
  claim if result is none and rules.could_walk(animal, prints[..at]) {
    rules.could_walk(animal, prints[..at + 1])
  }

  print = prints[at]
  if print.shape != animal.species.shape { return :wrong_shape }
  if at == 0 { return none }
  if print.foot == prints[at - 1].foot { return :same_foot }
  taken = step_between(prints[at - 1], print) else return :no_step

  repeated = at - animal.gait.size
  if repeated >= 1 and step_between(prints[repeated - 1], prints[repeated]) is some(earlier) {
    if earlier != taken { return :breaks_repeat(taken, earlier) }
  }

  if not agrees_somewhere(animal.gait, prints, at + 1) { return :off_notes(taken) }
  if prints[..at].any(earlier => earlier.covers(print)) { return :under_own_print }
  none
}

// Returns the first conflict in a trail, and the position of its print.
pub fn first_conflict(animal: Animal, prints: [Print]) -> (Size, Conflict)? {
  claim (result is none) == rules.could_walk(animal, prints)
  claim if result is some((at, conflict)) { is_true(conflict, animal, prints, at) }
  claim if result is some((at, _)) { goes_wrong_at(animal, prints, at) }

  for at in 0..prints.size {
    if conflict_at(animal, prints, at) is some(conflict) { return (at, conflict) }
  }

  none
}

// Returns a trail's first conflict, and the position of the print to blame. That's the first print
// if freeing it would mend the trail, and freeing the last wouldn't.
pub fn blame(animal: Animal, prints: [Print]) -> (Size, Conflict)? {
  claim (result is none) == rules.could_walk(animal, prints)
  claim if result is some((at, conflict)) { is_true(conflict, animal, prints, at) }
  claim if result is some((at, conflict)) {
    is_to_blame(animal, prints, at) and conflict is not :begins_on_slab(_) | :ends_on_slab(_)
  }

  (at, conflict) = try first_conflict(animal, prints)
  if first_conflict(animal, prints[1..]) is not none
      or first_conflict(animal, prints[..prints.size - 1]) is none {
    return (at, conflict)
  }

  of_first: Conflict = match conflict {
    :same_foot => :same_foot_as_next
    :no_step => :no_step_to_next
    :breaks_repeat(later, taken) => :first_breaks_repeat(taken, later)
    :off_notes(_) => :first_off_notes(walked_step(prints, 1))
    :under_own_print => :over_own_print
    // A wrong shape is the first print's own already.
    else => conflict
  }

  (0, of_first)
}

// Whether a trail has its card's number of prints, and no conflict in a link.
pub fn is_whole(trail: Trail) -> Bool {
  trail.prints.size == trail.animal.print_count
    and first_conflict(trail.animal, trail.prints) is none
}

// Returns the first end of a whole trail at which its gait doesn't cross the slab's edge.
pub fn edge_conflict(trail: Trail) -> (Size, Conflict)? {
  claim (result is not none) == (is_whole(trail) and not rules.is_edge_to_edge(trail))
  claim if result is some((at, conflict)) { is_true(conflict, trail.animal, trail.prints, at) }

  prints = trail.prints
  period = trail.animal.gait.size

  // With so few prints, it wouldn't show its whole gait.
  if prints.size <= period or not is_whole(trail) { return none }

  onto = walked_step(prints, period)
  if prints[0].before(onto) is not none { return (0, :begins_on_slab(onto)) }
  next = walked_step(prints, prints.size - period)
  last = prints.size - 1
  if prints[last].after(next) is not none { return (last, :ends_on_slab(next)) }
  none
}

// Returns the step that landed on the print at this position.
fn walked_step(prints: [Print], at: Size) -> Step {
  proved require rules.step_onto(prints, at) is not none

  step_between(prints[at - 1], prints[at]) else panic("a step leads to this print")
}
