import ./samples { crossroads, stamped, step, walk }

test "an animal can't arrive before one that it treads on" {
  var trails = crossroads()
  expect misplaced(trails) is none
  trails.swap(1, 2)
  expect misplaced(trails) == Misplaced { earlier: 1, later: 2, top: trails[1].prints[3] }
}

test "trails that are only in the wrong order make no circle" {
  expect circle_from(crossroads().reversed(), each(0..3)) is none
}

test "two animals that tread on each other make a circle" {
  var trails = stamped([
    walk(:dasher, (0, 0), :east, [step(0, 1), step(0, 2)], 3),
    walk(:waddler, (3, 0), :west, [step(0, 3), step(0, 1)], 2),
  ])
  trails[0].prints[0].is_on_top = true
  trails[1].prints[1].is_on_top = false
  expect circle_from(trails, 0) == [0, 1, 0]
}

test "a circle can go through several animals" {
  var trails = crossroads()
  trails[0].prints.push(Print { ..trails[2].prints[0], is_on_top: true })
  expect circle_from(trails, 0) == [0, 2, 1, 0]
  expect circle_from(trails, 1) == [1, 0, 2, 1]
}
