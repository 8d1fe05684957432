with store

test "a slab is as it was left, when the player comes back to it" {
  var app = App.new(1)
  app.act(:link(:first))
  left = app.game().tracing
  app.turn_to(1)
  expect app.game().number == 2 and app.game().tracing.linked_count() == 0
  app.turn_to(-1)
  expect app.game().tracing == left
}

test "there's no slab before the first or after the last" {
  (number, offset) = each((1, -1), (Int.max_value(), 1))
  var app = App.new(number)
  app.turn_to(offset)
  expect app.game().number == number
}
