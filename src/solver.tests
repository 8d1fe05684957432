import ./samples { crossroads, slab_of }

test "stamps that join every animal to the next leave one explanation" {
  expect explanations(slab_of(crossroads())) == [crossroads()]
}

test "animals that never cross can arrive in either order" {
  [dasher, _, _] = crossroads() else panic("there are three")
  tallneck = samples.walk(:tallneck, (8, 5), :west, [samples.step(0, 1), samples.step(0, 3)], 5)
  expect explanations(slab_of([dasher, tallneck])) == [[dasher, tallneck], [tallneck, dasher]]
}

test "animals that the notes don't tell apart can have each other's trails" {
  var jumble = slab_of(crossroads())
  for edit animal in jumble.animals { animal.gait = [none, none] }
  expect explanations(jumble).size == 1

  var trails = crossroads()
  trails[2].prints.truncate(4)
  for edit trail in trails[1..] {
    trail.animal = Animal { ..trail.animal, gait: [none, none], print_count: 4 }
  }

  expect explanations(slab_of(trails)).size == 2
}

test "a print that nobody could have made leaves no explanation" {
  var jumble = slab_of(crossroads())
  jumble.prints.push(Print { ..jumble.prints[0], is_on_top: true })
  expect explanations(jumble).is_empty()
}
