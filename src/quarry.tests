import ./samples { traced }

// A plain model of the rules, which calls nothing of the program's. A move is the change of heading
// and the distance.
fn model_move(from: Print, to: Print) -> (Int, Int)? {
  for distance in 1..=3 {
    if to.spot.column - from.spot.column == to.heading.across * distance
        and to.spot.row - from.spot.row == to.heading.down * distance {
      return ((Int(to.heading) - Int(from.heading)).floor_mod(8), distance)
    }
  }

  none
}

fn model_has_gait(animal: Animal, prints: [Print]) -> Bool {
  size = animal.gait.size
  moves = List.filled_by(prints.size - 1, at => model_move(prints[at], prints[at + 1]))
  noted = animal.gait.map(step => step.map(known => (known.turn.floor_mod(8), Int(known.stride))))
  if any at in 0..moves.size { moves[at] != moves[at % size] } { return false }
  any shift in 0..size {
    every at in 0..size { noted[at] is none or noted[at] == moves[(at + shift) % size] }
  }
}

// Counts the ways to go on from a slab on which just the prints in `made` have been made, in that
// order, the last `walked` of them by the first of the waiting animals.
fn model_count(prints: [Print], waiting: [Animal], edit made: List<Print>, walked: Size) -> Int {
  animal = waiting[0]
  if walked == animal.print_count {
    if not model_has_gait(animal, made.last_items(walked)) { return 0 }
    return model_arrivals(prints, waiting[1..], edit made)
  }

  var count = 0
  for print in prints {
    if print.shape != animal.species.shape { continue }
    if walked > 0 and made.last() is some(last) {
      if last.foot == print.foot or model_move(last, print) is none { continue }
    }

    if made.has(print) or made.any(other => other.spot == print.spot) != print.is_on_top {
      continue
    }

    made.push(print)
    count += model_count(prints, waiting, edit made, walked + 1)
    _ = made.pop()
  }

  count
}

fn model_arrivals(prints: [Print], waiting: [Animal], edit made: List<Print>) -> Int {
  if waiting.is_empty() {
    return if made.size == prints.size { 1 } else { 0 }
  }

  var count = 0
  for next in 0..waiting.size {
    var queue = copy waiting
    queue.swap(0, next)
    count += model_count(prints, queue, edit made, 0)
  }

  count
}

fn check_slab(jumble: Slab) {
  var made = List<Print>()
  expect model_arrivals(jumble.prints, jumble.animals, edit made) == 1
  expect jumble.prints.size >= 24 and Set.of(jumble.prints).size == jumble.prints.size

  truth = solver.explanations(jumble)[0]
  expect traced(jumble, truth).is_explained()
  expect truth.map(trail => trail.animal) != jumble.animals
  expect 3 <= jumble.animals.size <= 5
  expect Set.of(jumble.animals.map(animal => animal.species)).size == jumble.animals.size
  for trail in truth { check_trail(trail) }
}

// The steps of its gait just before its first print and just after its last cross the slab's edge.
fn check_trail(trail: Trail) {
  Trail { animal, prints } = trail
  size = animal.gait.size
  steps = List.filled_by(prints.size - 1, at => {
    step_between(prints[at], prints[at + 1]) else panic("a true trail is made of steps")
  })

  expect steps.size >= 2 * size and steps.all(step => step.turn.abs() <= 2)
  expect prints[0].spot.ahead(prints[0].heading, -steps[size - 1].stride) is none
  expect prints[steps.size].after(steps[steps.size % size]) is none
}

test "each of the first slabs has dozens of prints and one explanation" {
  check_slab(dig(each(1..=8)))
}

test "so does a slab with any number" (number: SlabNumber) { check_slab(dig(number)) }

test "a number always gives the same slab, and the next gives another" {
  expect dig(5) == dig(5) and dig(5) != dig(6)
}

test "the first slab's notes are complete, and later ones are blank" {
  expect dig(1).animals.all(animal => not animal.gait.has(none))
  expect dig(4).animals.all(animal => animal.gait.all(step => step is none))
}
