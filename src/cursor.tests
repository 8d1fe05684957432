import ./samples { crossroads, slab_of }

fn after(from: Cursor, headings: [Heading]) -> Cursor {
  jumble = slab_of(crossroads())
  var cursor = from
  for heading in headings { cursor = cursor.moved(jumble, heading) }
  cursor
}

test "the cursor stops on both prints of a stack, going down and going up" {
  trails = crossroads()
  jumble = slab_of(trails)
  above = Cursor { spot: Spot { column: 5, row: 1 } }
  expect above.print(jumble) is none
  expect after(above, [:south]).print(jumble) == trails[1].prints[1]
  expect after(above, [:south, :south]).print(jumble) == trails[0].prints[2]
  expect after(above, [:south, :south, :south, :north]).print(jumble) == trails[0].prints[2]
  expect after(above, [:south, :south, :south, :north, :north, :north]) == above
}

test "the cursor stays on the slab" {
  corner = Cursor { spot: Spot { column: 0, row: 0 } }
  expect after(corner, [:north, :west]) == corner
}
