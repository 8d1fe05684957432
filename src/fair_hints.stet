// The proof that no hint rules out a right link. The program doesn't run any of this.
import ./hints
import ./order
import ./rules
import ./slab { Animal, Print, Trail }
import ./tracing { Tracing }

// `piece` is a run of `whole` that begins at `start`.
pub spec fn is_piece(piece: [Print], whole: [Print], start: Int) -> Bool {
  0 <= start <= whole.size - piece.size
    and every at in 0..piece.size { piece[at] == whole[start + at] }
}

// Each of the player's trails is a run of the same animal's true trail. `places` says where that
// animal really comes in the order of arrival, and `starts` where the run begins.
spec fn is_right_so_far(trails: [Trail], truth: [Trail], places: [Size], starts: [Size]) -> Bool {
  places.size == trails.size
    and starts.size == trails.size
    and (every a in 0..trails.size {
      places[a] < truth.size
        and trails[a].animal == truth[places[a]].animal
        and is_piece(trails[a].prints, truth[places[a]].prints, starts[a])
    })
    and every a in 0..trails.size {
      every b in 0..trails.size { a == b or places[a] != places[b] }
    }
}

// `trails` has the link that's being judged, at the end of the trail at `place`.
pub proof fn right_link_is_never_ruled_out(
  trails: [Trail],
  place: Size,
  prints: [Print],
  truth: [Trail],
  places: [Size],
  starts: [Size],
) {
  require place < trails.size and trails[place].prints.size > 0
  require rules.explains(truth, prints) and is_right_so_far(trails, truth, places, starts)
  claim hints.objection(trails, place) is none

  piece_can_be_walked(
    trails[place].animal,
    trails[place].prints,
    truth[places[place]].prints,
    starts[place],
  )
  if order.circle_from(trails, place) is some(circle) {
    chain_goes_back_in_time(trails, truth, places, starts, circle, circle.size - 1)
  }
}

// The same, for what the player is shown: the print that really comes next is never crossed out.
pub proof fn right_print_is_never_crossed_out(
  account: Tracing,
  selected: Size,
  next: Print,
  truth: [Trail],
  places: [Size],
  starts: [Size],
) {
  require selected < account.trails.size
  require rules.explains(truth, account.slab.prints)
    and is_right_so_far(account.trails, truth, places, starts)
  require truth[places[selected]].prints.get(
    starts[selected] + account.trails[selected].prints.size
  ) == some(next)
  claim if hints.hint(account, selected) is :next_print(crossed) {
    every out in crossed { out.print != next }
  }

  if hints.with_link(account.trails, selected, next) returns linked {
    right_link_is_never_ruled_out(linked, selected, account.slab.prints, truth, places, starts)
  }
}

// No hint faults right links that are already drawn. Game claims that true trails go from edge to
// edge.
pub proof fn right_trails_are_never_faulted(
  account: Tracing,
  selected: Size,
  truth: [Trail],
  places: [Size],
  starts: [Size],
) {
  require selected < account.trails.size
  require rules.explains(truth, account.slab.prints)
    and is_right_so_far(account.trails, truth, places, starts)
  require every trail in truth { rules.is_edge_to_edge(trail) }
  claim hints.hint(account, selected) is not :bad_print(_, _, _) | :circle(_) | :too_long(_)

  trails = account.trails
  given = hints.hint(account, selected)
  if given is :bad_print(place, _, _) {
    piece_can_be_walked(
      trails[place].animal,
      trails[place].prints,
      truth[places[place]].prints,
      starts[place],
    )
  }

  if given is :circle(circle) {
    chain_goes_back_in_time(trails, truth, places, starts, circle, circle.size - 1)
  }
}

// Whatever the other trails are, an animal's true trail has its ✓, and no hint faults it.
pub proof fn true_trail_is_never_faulted(
  account: Tracing,
  selected: Size,
  place: Size,
  truth: List<Trail>,
) {
  require selected < account.trails.size and place < account.trails.size
  require rules.is_crossed_edge_to_edge(account.slab) and rules.is_explanation(truth, account.slab)
  require truth.has(account.trails[place])
  claim tracing.is_finished(account.trails[place])
  claim if hints.hint(account, selected) is :bad_print(faulted, _, _) | :too_long(faulted) {
    faulted != place
  }
}

pub proof fn piece_can_be_walked(animal: Animal, piece: [Print], whole: [Print], start: Size) {
  require rules.could_walk(animal, whole) and is_piece(piece, whole, start)
  claim rules.could_walk(animal, piece)

  gait = animal.gait
  prove every at in 1..piece.size {
    rules.step_onto(piece, at) == rules.step_onto(whole, start + at)
  }

  prove every phase in 0..gait.size {
    if rules.agrees_with_notes(gait, phase, whole, whole.size) {
      rules.agrees_with_notes(gait, (phase + start).floor_mod(gait.size), piece, piece.size)
    }
  }
}

// Each animal along a chain really arrived before the one that treads on it.
proof fn chain_goes_back_in_time(
  trails: [Trail],
  truth: [Trail],
  places: [Size],
  starts: [Size],
  chain: [Size],
  at: Size,
) {
  require rules.is_in_order(truth) and is_right_so_far(trails, truth, places, starts)
  require order.is_chain(trails, chain) and 1 <= at < chain.size
  claim places[chain[at]] < places[chain[0]]

  // The pieces tread on each other, so the whole trails do, and those are in order.
  prove rules.treads_on(truth[places[chain[at - 1]]], truth[places[chain[at]]])

  if at > 1 {
    chain_goes_back_in_time(trails, truth, places, starts, chain, at - 1)
  }
}
