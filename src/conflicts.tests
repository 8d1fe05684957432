import ./samples { step, walk }
import ./slab { Spot, Trail }

fn zigzag() -> Trail { walk(:dasher, (0, 8), :east, [step(-1, 2), step(1, 1)], 7) }

fn without_notes(animal: Animal) -> Animal { Animal { ..animal, gait: [none, none] } }

test "any piece of an animal's own trail has no conflict" {
  Trail { animal, prints } = zigzag()
  from = each(0..prints.size)
  expect first_conflict(animal, prints[from..]) is none
  expect first_conflict(without_notes(animal), prints[from..]) is none
  expect first_conflict(animal, prints[..from]) is none
}

test "feet have to alternate, and to be the animal's shape" {
  Trail { animal, prints } = zigzag()
  expect first_conflict(animal, [Print { ..prints[0], shape: :pads }]) == (0, :wrong_shape)
  expect first_conflict(animal, [prints[0], Print { ..prints[1], foot: :left }]) == (1, :same_foot)
}

test "a print that points the wrong way isn't a step" {
  Trail { animal, prints } = zigzag()
  expect first_conflict(animal, [prints[1], prints[0]]) == (1, :no_step)
}

test "a step has to repeat, even if the notes don't give it" {
  strayed = walk(:dasher, (0, 4), :east, [step(-1, 2), step(1, 1), step(1, 2)], 4).prints
  expect first_conflict(without_notes(zigzag().animal), strayed)
    == (3, :breaks_repeat(step(1, 2), step(-1, 2)))
}

test "steps have to come in the order that the notes give" {
  Trail { animal, prints } = walk(:dasher, (0, 4), :east, [step(0, 1), step(1, 1), step(0, 2)], 3)
  expect first_conflict(Animal { ..animal, gait: [step(1, 1), step(0, 1), step(0, 2)] }, prints)
    == (2, :off_notes(step(1, 1)))
  expect first_conflict(Animal { ..animal, gait: [step(1, 1), step(0, 2), none] }, prints) is none
}

test "an animal that comes full circle steps on top of its own print" {
  Trail { animal, prints } = walk(:dasher, (4, 4), :east, [step(2, 1), step(2, 2)], 5)
  expect prints[4].spot == Spot { column: 4, row: 4 }
  var on_top = copy prints, beneath = copy prints
  on_top[4].is_on_top = true
  beneath[0].is_on_top = true
  expect first_conflict(animal, on_top) is none
  expect first_conflict(animal, beneath) == (4, :under_own_print)
}

test "a first step that doesn't fit the notes is blamed, though that only shows later" {
  Trail { animal, prints } =
    walk(:dasher, (0, 4), :east, [step(0, 2), step(0, 1), step(1, 1), step(0, 2)], 5)
  noted = Animal { ..animal, gait: [step(0, 1), step(1, 1), step(0, 2), step(0, 3)] }
  expect blame(noted, prints) == (0, :first_off_notes(step(0, 2)))
}

test "a first print that covers a later one is blamed, unless that's the last" {
  var trail = walk(:dasher, (4, 4), :east, [step(2, 1), step(2, 2)], 6)
  trail.prints[0].is_on_top = true
  expect blame(trail.animal, trail.prints) == (0, :over_own_print)
  expect blame(trail.animal, trail.prints[..5]) == (4, :under_own_print)
}

test "a trail that's wrong at both ends is blamed where it first goes wrong" {
  Trail { animal, prints } = zigzag()
  expect blame(animal, [prints[0], prints[2], prints[3], prints[5]]) == (1, :same_foot)
}
