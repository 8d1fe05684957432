import ./samples { crossroads, slab_of }

// The animals are Dasher, Mudpup and Tallneck, in that order.
fn small_game() -> Game {
  jumble = slab_of(crossroads())
  Game { number: 1, cursor: Cursor.on(jumble, jumble.prints[0]), tracing: Tracing.new(jumble) }
}

fn Game.act_on(edit self, print: Print, action: Action) {
  @cursor = Cursor.on(@tracing.slab, print)
  @act(action)
}

fn dasher_prints() -> List<Print> { crossroads()[0].prints }

fn with_dasher_traced() -> Game {
  var game = small_game()
  for print in dasher_prints() { game.act_on(print, :link(:last)) }
  game
}

test "the print at the cursor is linked to the selected animal" {
  var game = with_dasher_traced()
  game.act(:select_later(-1))
  game.act_on(crossroads()[2].prints[1], :link(:last))
  game.act_on(crossroads()[2].prints[0], :link(:first))
  expect game.tracing.trails.map(trail => trail.prints)
    == [dasher_prints(), [], copy crossroads()[2].prints[..2]]
}

test "a key that can't do anything says why, until the next key" {
  var game = with_dasher_traced()
  game.act(:take_trail)
  expect game.refusal == :own_trail
  game.act(:select_later(1))
  game.act(:link(:last))
  expect game.refusal == :taken(:dasher)
  game.act(:unlink_last)
  expect game.refusal == :empty_trail
  game.act(:move(:east))
  expect game.refusal is none
  game.act(each(Action.link(:last), Action.cut, Action.take_trail))
  expect game.refusal == :no_print and game.tracing == with_dasher_traced().tracing
}

test "unlinking takes the cursor back along the trail" {
  var game = with_dasher_traced()
  game.act(:unlink_last)
  expect game.trail().prints == dasher_prints()[..4]
    and game.print_at_cursor() == dasher_prints()[3]
}

test "a cut frees the rest of a trail, but a first print comes off alone" {
  var game = with_dasher_traced()
  game.act_on(dasher_prints()[3], :cut)
  game.act_on(dasher_prints()[0], :cut)
  expect game.trail().prints == dasher_prints()[1..3]
  game.act(:cut)
  expect game.refusal == :not_in_a_trail
}

test "an animal can take the trail at the cursor" {
  var game = with_dasher_traced()
  game.act(:select_later(1))
  game.act(:take_trail)
  expect game.trail().animal.species is :mudpup and game.trail().prints == dasher_prints()
}

test "the selection follows an animal through the order of arrival, as far as the end" {
  var game = small_game()
  for _ in 0..3 { game.act(:arrive_later(1)) }
  expect game.tracing.trails.map(trail => trail.animal.species) == [:mudpup, :tallneck, :dasher]
  expect game.selected == 2
}

const some_actions: List<Action> = [
  :move(:east),
  :move(:south),
  :move(:west),
  :move(:north),
  :select_later(1),
  :link(:last),
  :link(:first),
  :unlink_last,
  :cut,
  :take_trail,
  :arrive_later(1),
  :arrive_later(-1),
]

test "undo goes back through every change, one at a time" (choices: List<u8>) {
  var game = with_dasher_traced(), seen = List<Tracing>()
  game.past.clear()
  for choice in choices {
    before = game.tracing
    game.act(some_actions[choice % some_actions.size])
    if game.tracing != before { seen.push(before) }
  }

  for earlier in seen.reversed() {
    game.act(:undo)
    expect game.tracing == earlier
  }

  game.act(:undo)
  expect game.refusal == :nothing_to_undo
}
