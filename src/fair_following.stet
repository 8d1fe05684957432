// The proof that following a gait adds no wrong print to a right trail. The program doesn't run any
// of this.
import ./fair_hints { is_piece, piece_can_be_walked }
import ./following
import ./rules
import ./slab { Print, Slab, Trail }

// `follow` claims that it leaves a trail followed, and Game that true trails go from edge to edge.
// Nothing is asked of the player's other trails.
pub proof fn right_trail_stays_right(
  before: Trail,
  after: Trail,
  jumble: Slab,
  truth: List<Trail>,
  whole: Trail,
  start: Size,
) {
  require rules.is_crossed_edge_to_edge(jumble) and rules.is_explanation(truth, jumble)
  require truth.has(whole) and whole.animal == before.animal
  require is_piece(before.prints, whole.prints, start)
  require following.is_followed(before, after, jumble.prints)
  claim is_piece(after.prints, whole.prints, start)

  is_right_up_to(before, after, jumble.prints, whole, start, after.prints.size)
}

proof fn is_right_up_to(
  before: Trail,
  after: Trail,
  on_slab: [Print],
  whole: Trail,
  start: Size,
  count: Size,
) {
  require rules.is_finished(whole) and every print in whole.prints { on_slab.has(print) }
  require whole.animal == before.animal and is_piece(before.prints, whole.prints, start)
  require following.is_followed(before, after, on_slab)
  require before.prints.size <= count <= after.prints.size
  claim is_piece(after.prints[..count], whole.prints, start)

  if count > before.prints.size {
    is_right_up_to(before, after, on_slab, whole, start, count - 1)
    forced_print_is_right(after.prints[count - 1], after.prints[..count - 1], on_slab, whole, start)
  }
}

proof fn forced_print_is_right(
  next: Print,
  piece: [Print],
  on_slab: [Print],
  whole: Trail,
  start: Size,
) {
  require rules.is_finished(whole) and every print in whole.prints { on_slab.has(print) }
  require is_piece(piece, whole.prints, start)
  require following.is_forced(next, whole.animal, piece, on_slab)
  claim whole.prints.get(start + piece.size) == some(next)

  prove rules.could_walk(whole.animal, piece + [next])

  end = start + piece.size

  // The true trail can't end here, since its gait would then lead off the slab.
  prove end < whole.prints.size

  // So the print that really comes next fits too, and only one does.
  piece_can_be_walked(whole.animal, piece + [whole.prints[end]], whole.prints, start)
}
