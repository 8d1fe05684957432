// What each kind of hint says, and where it takes the cursor, on slabs that are made by hand.
import ./game { Game }
import ./sample_games { act_on, ask, dasher_prints, small_game, with_dasher_traced }
import ./samples { crossroads, slab_of, step, traced, walk }
import ./tracing { Tracing }

test "a hint on a wrong link names its animal, and goes to that print" {
  var game = small_game()
  game.act(:select_later(1))
  for print in [crossroads()[1].prints[1], crossroads()[1].prints[3], dasher_prints()[0]] {
    act_on(edit game, print, :link(:last))
  }

  game.act(:select_later(1))
  expect ask(edit game) == "Foot: that makes two right feet in a row for Mudpup."
  expect game.print_at_cursor() == crossroads()[1].prints[3]
}

test "a hint on a wrong link describes that print, and not another of the trail" {
  var game = with_dasher_traced()
  act_on(edit game, crossroads()[1].prints[0], :link(:last))
  expect ask(edit game) == "Foot: Dasher has claws, and this print has pads."
}

test "a hint on a long trail gives both counts, and goes to its last print" {
  steps = [step(0, 1), step(0, 2)]
  var trail = walk(:mudpup, (0, 0), :east, steps, 5)
  trail.animal.print_count = 4
  trails = [crossroads()[0], trail]
  var game = Game.new(1, traced(slab_of(trails), trails))
  expect ask(edit game) == "Mudpup left only 4 prints, and its trail has 5."
  expect game.print_at_cursor() == trail.prints[4]
}

test "a hint on a circle names its animals, and goes to the first one's print on top" {
  steps = [step(0, 1), step(0, 2)]
  truth = samples.stamped([
    walk(:dasher, (0, 0), :east, steps, 4),
    walk(:waddler, (0, 0), :east, steps, 3),
  ])
  var game = Game.new(1, Tracing.new(slab_of(truth)))
  for print in [truth[0].prints[0], truth[1].prints[1]] { act_on(edit game, print, :link(:last)) }
  game.act(:select_later(1))
  for print in [truth[1].prints[0], truth[0].prints[1]] { act_on(edit game, print, :link(:last)) }
  expect ask(edit game)
    == "Order: Dasher treads on Waddler, who treads on Dasher; none can be first."
  expect game.print_at_cursor() == truth[1].prints[1]
}

test "a hint on the order names who treads on whom, and goes to the print on top" {
  [dasher, mudpup, tallneck] = crossroads() else panic("there are three")
  var game = Game.new(1, traced(slab_of(crossroads()), [dasher, tallneck, mudpup]))
  expect ask(edit game)
    .starts_with("Order: Tallneck treads on Mudpup's print here, so it arrived later.")
  expect game.print_at_cursor() == tallneck.prints[3]

  // Doing as it says explains the slab.
  game.act(:select_later(1))
  game.act(:arrive_later(1))
  expect game.tracing.is_explained()
}

test "with nothing wrong, a hint is about the selected animal" {
  var game = with_dasher_traced()
  expect ask(edit game).starts_with("Dasher's trail has all its prints, and no conflict.")
  game.act(:select_later(1))
  expect ask(edit game)
    .starts_with("Mudpup walked in over an edge. Begin its trail on a print with pads")
}

test "a hint counts the prints that are open and crossed out, and words each cross" {
  var game = small_game()
  game.act(:select_later(1))
  act_on(edit game, crossroads()[1].prints[0], :link(:last))
  expect ask(edit game) == """
    1 print could come next for Mudpup. Move onto an × to read its conflict.
    Ruled out: 9 for foot, 4 for stride, 0 for order.
    """
  act_on(edit game, dasher_prints()[1], :hint)
  expect ask(edit game) == "Foot: Mudpup has pads, and this print has claws."

  // The end of a trail that was begun too late leads nowhere.
  game.act(:unlink_last)
  act_on(edit game, crossroads()[1].prints[3], :link(:last))
  expect ask(edit game).starts_with("No free print can come next")
}
