// Compares hints with plain models of a trail's edges, and of which print is to blame.
import ./conflicts
import ./game { Game }
import ./quarry { SlabNumber }
import ./sample_games { act_on, ask }
import ./samples { extensions, traced }
import ./slab { Print, Slab, Step, Trail, step_between }
import ./solver
import ./tracing { End }
import ./wording

fn step_from(prints: [Print], at: Int) -> Step {
  step_between(prints[at], prints[at + 1]) else panic("no step leads to the next print")
}

// A plain model of the edges. Returns the first end that falls short of one, and its step.
fn short_end(trail: Trail) -> (Print, Step)? {
  Trail { animal, prints } = trail
  gait = List.filled_by(animal.gait.size, at => step_from(prints, at))
  (first, onto) = (prints[0], gait[gait.size - 1])
  if stays_on_slab(first, 4, onto.stride) { return (first, onto) }
  (last, next) = (prints[prints.size - 1], gait[(prints.size - 1) % gait.size])
  if stays_on_slab(last, next.turn, next.stride) { return (last, next) }
  none
}

fn stays_on_slab(from: Print, turn: Int, distance: Int) -> Bool {
  eighths = (Int(from.heading) + turn).floor_mod(8)
  column = from.spot.column + distance * [0, 1, 1, 1, 0, -1, -1, -1][eighths]
  row = from.spot.row + distance * [-1, -1, 0, 1, 1, 1, 0, -1][eighths]
  0 <= column < 12 and 0 <= row < 9
}

test "of all the trails with no conflict in a link, just those that go from edge to edge pass" (
  number: SlabNumber,
  chosen: u8,
) {
  jumble = quarry.dig(number)
  truth = solver.explanations(jumble)[0]
  whole = jumble.animals.flat_map(
    animal => extensions(Trail { animal }, jumble.prints, animal.print_count)
  )
  for trail in whole {
    expect tracing.is_finished(trail) == (short_end(trail) is none)
    expect tracing.is_finished(trail) or not truth.has(trail)

    var game = Game.new(1, traced(jumble, [trail]))
    game.act(:select_later(chosen))
    words = ask(edit game)
    if short_end(trail) is some((print, missing)) {
      expect game.print_at_cursor() == print and words.starts_with("Stride: ")
      expect words.contains(wording.name(trail)) and words.contains(wording.step_sign(missing))
      expect words.contains("first") == (print == trail.prints[0])
      expect words.contains("last") == (print != trail.prints[0])
    } else {
      expect game.hint is some(:finished | :not_begun)
    }
  }
}

// What a hint may say of a trail's first print. Each is listed only if it's true.
fn truths_of_first(trail: Trail) -> List<Text> {
  Trail { animal, prints } = trail
  (first, who, period) = (prints[0], animal.species.title, animal.gait.size)
  var truths = List<Text>()
  if first.shape != animal.species.shape {
    truths.push(
      "Foot: {who} has {animal.species.shape.name}, and this print has {first.shape.name}."
    )
  }

  if first.foot == prints[1].foot {
    truths.push("Foot: this print and the next make two {first.foot.name} feet in a row for {who}.")
  }

  if prints.any(later => later.spot == first.spot and later != first) and first.is_on_top {
    truths.push("Order: this print lies on top of one that {who} made later.")
  }

  taken = step_between(first, prints[1])
    else return truths + [
      "Stride: {who}'s next print isn't 1 to 3 spots from this one, pointing straight away from it.",
    ]

  sign = wording.step_sign(taken)
  if prints.size > period + 1 and step_from(prints, period) != taken {
    wanted = wording.step_sign(step_from(prints, period))
    truths.push(
      "Stride: {who} repeats every {period} steps, so the step from this print has to be {wanted}, and not {sign}."
    )
  }

  fits_notes = any shift in 0..period {
    every at in 0..prints.size - 1 {
      animal.gait[(at + shift) % period] is none
        or animal.gait[(at + shift) % period] == step_from(prints, at)
    }
  }

  if not fits_notes {
    truths.push(
      "Stride: the step from this print is {sign}, and {who}'s gait doesn't have that at this point in the trail."
    )
  }

  truths
}

// Links a wrong print at one end of a right piece of trail, and asks for a hint.
fn check_blame(jumble: Slab, piece: Trail, wrong: Print, end: End) {
  var game = Game.new(1, traced(jumble, [piece]))
  act_on(edit game, wrong, :link(end))
  trail = copy game.trail()
  (usual, _) = conflicts.first_conflict(trail.animal, trail.prints) else return
  words = ask(edit game)
  blamed = game.print_at_cursor() else panic("the hint went to bare rock")
  without_last = trail.prints[..trail.prints.size - 1]
  if end is :first and conflicts.first_conflict(trail.animal, without_last) is not none {
    expect blamed == wrong and truths_of_first(trail).has(words)
  } else {
    expect blamed == trail.prints[usual]
  }

  game.act(:move(if blamed.spot.column == 0 { :east } else { :west }))
  expect game.marked_print() == blamed
  if blamed == wrong or end is :last {
    act_on(edit game, blamed, :cut)
    expect game.trail() == piece
  }
}

fn check_blames(number: SlabNumber, from: Size, size: Size) {
  jumble = quarry.dig(number)
  for trail in solver.explanations(jumble)[0] {
    piece = Trail { ..trail, prints: copy trail.prints[from..].first_items(size) }
    for wrong in jumble.prints.filter(print => not piece.prints.has(print)) {
      for end in End.all { check_blame(jumble, piece, wrong, end) }
    }
  }
}

test "a wrong print at either end of right ones is blamed, wherever the trail can tell" {
  check_blames(each(1..=3), each(0, 2), each(1..=6))
}

test "so it is on any slab" (number: SlabNumber, from: u8, size: u8) {
  check_blames(number, from % 6, 1 + size % 12)
}
