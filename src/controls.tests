import server/scenarios
import ./game { Action }
import ./machine { on_new_machine, press, start }
import ./places { dasher_start, keys_to_link }
import ./player { Player }
import ./screen { Screen, message }

test "the arrows and w, a, s and d move the cursor" {
  var arrows = Player.new(1), letters = Player.new(1)
  start = arrows.game().cursor
  expect arrows.press("\x1b[B\x1b[B\x1b[C\x1b[C\x1b[A\x1b[D").runs()
    == letters.press("ssddwa").runs()
  expect arrows.game().cursor.spot == start.spot.ahead(:south_east, 1)
}

test "Tab and Shift-Tab choose an animal, and the brackets move it" {
  var player = Player.new(1)
  last = player.game().tracing.trails[2].animal
  _ = player.press("\t\x1b[Z\x1b[Z[[]")
  expect player.game().selected == 1 and player.game().trail().animal == last
}

test "each key for changing trails does what README.md says" {
  (key, action) = each(
    (" ", Action.link(:last)),
    ("\r", Action.link(:last)),
    ("b", Action.link(:first)),
    ("f", Action.follow),
    ("\x7f", Action.unlink_last),
    ("x", Action.cut),
    ("t", Action.take_trail),
    ("u", Action.undo),
  )
  var player = Player.new(1)
  truth = player.truth()
  _ = player.trace(truth[0], 3)
  _ = player.trace(truth[1], 3)
  _ = player.press("[]")

  // The cursor is on a print of another trail, or on a free one.
  _ = player.go_to(truth[each(0, 2)].prints[1])
  var expected = copy player.game()
  expected.act(action)
  _ = player.press(key)
  expect player.game() == expected
}

test "c starts over from the puzzle or the dance, and one u takes it all back" {
  var player = Player.new(1)
  fresh = player.game().tracing
  _ = if each(true, false) { player.solve() } else { player.press(" ]") }
  before = player.game().tracing
  expect Screen(player.press("c")).cards().map(card => (card.animal.species, card.linked))
    == [(:dasher, 0), (:hornface, 0), (:tallneck, 0)]
  expect player.game().tracing == fresh

  // Starting over twice is still one change.
  _ = player.press("cu")
  expect player.game().tracing == before
}

test "n and p go to the next slab and back" {
  var player = Player.new(1)
  first = player.press(" ")
  expect player.press("n").text().contains("No. 2")
  expect player.press("p").runs() == first.runs()
}

test "a message outlasts a look at the guide, the shelf and another slab" with scenarios {
  on_new_machine(() => {
    game = start("1")
    _ = press(game, " {keys_to_link(1, dasher_start)}")
    for (key, said) in [
      ("f", "Linked 5 prints. Dasher's trail has all its prints."),
      ("t", "That's its own trail already."),
      ("c", "The slab was started over. Until you quit, u takes that back."),
    ] {
      expect message(press(game, key)) == said
      for look in ["? ", "l\x1b", "np"] { expect message(press(game, look)) == said }
    }

    // Ctrl-C doesn't ask, though q would.
    game.type_text("\x03")
    expect game.wait_for_exit(1s) == 130 and not game.terminal_output().contains("Quit?")
  })
}
