fn print_at(column: Column, row: Row, heading: Heading) -> Print {
  Print { spot: Spot { column, row }, heading, foot: :left, shape: :claws }
}

test "a step is a turn and then a stride" {
  from = print_at(5, 5, :north)
  expect step_between(from, print_at(5, 2, :north)) == Step { turn: 0, stride: 3 }
  expect step_between(from, print_at(7, 3, :north_east)) == Step { turn: 1, stride: 2 }
  expect step_between(from, print_at(4, 5, :west)) == Step { turn: -2, stride: 1 }
  expect step_between(from, print_at(5, 6, :south)) == Step { turn: 4, stride: 1 }
}

test "no step ends out of line, too far away or on the same spot" {
  from = print_at(5, 5, :north)
  expect step_between(from, print_at(5, 3, :east)) is none
  expect step_between(from, print_at(5, 3, :south)) is none
  expect step_between(from, print_at(6, 3, :north_east)) is none
  expect step_between(from, print_at(5, 1, :north)) is none
  expect step_between(from, from) is none
}

test "a step that's taken can be measured again" (from: Print, step: Step) {
  if from.after(step) is some(to) {
    expect step_between(from, to) == step and to.foot != from.foot
  }
}

test "only the top print of a spot covers another" {
  beneath = print_at(1, 1, :east)
  top = Print { ..beneath, is_on_top: true }
  expect top.covers(beneath) and not beneath.covers(top) and not top.covers(top)
  expect not top.covers(print_at(2, 1, :east))
}
