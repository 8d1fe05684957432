import ./record { Found }
import ./sample_games { act_on, dasher_prints, small_game, with_dasher_traced }
import ./samples { all_actions, crossroads, plain_actions, slab_of, traced }
import ./visit { Visit }
import ./wording

test "the print at the cursor is linked to the selected animal" {
  var game = with_dasher_traced()
  game.act(:select_later(-1))
  act_on(edit game, crossroads()[2].prints[1], :link(:last))
  act_on(edit game, crossroads()[2].prints[0], :link(:first))
  expect game.tracing.trails.map(trail => trail.prints)
    == [dasher_prints(), [], copy crossroads()[2].prints[..2]]
}

test "unlinking takes the cursor back along the trail" {
  var game = with_dasher_traced()
  game.act(:unlink_last)
  expect game.trail().prints == dasher_prints()[..4]
    and game.print_at_cursor() == dasher_prints()[3]
}

test "a cut frees the rest of a trail, but a first print comes off alone" {
  var game = with_dasher_traced()
  act_on(edit game, dasher_prints()[3], :cut)
  act_on(edit game, dasher_prints()[0], :cut)
  expect game.trail().prints == dasher_prints()[1..3]
  game.act(:cut)
  expect game.notice == :refused(:not_in_a_trail)
}

test "an animal can take the trail at the cursor" {
  var game = with_dasher_traced()
  game.act(:select_later(1))
  game.act(:take_trail)
  expect game.trail().animal.species is :mudpup and game.trail().prints == dasher_prints()
}

test "the selection follows an animal through the order of arrival, as far as the end" {
  var game = small_game()
  for _ in 0..3 { game.act(:arrive_later(1)) }
  expect game.tracing.trails.map(trail => trail.animal.species) == [:mudpup, :tallneck, :dasher]
  expect game.selected == 2
}

test "following that links nothing leaves the cursor, and adds nothing to undo" {
  var game = if each(true, false) { small_game() } else { with_dasher_traced() }
  game.act(:move(:south))
  before = game
  game.act(:follow)
  expect game.notice is some(:followed(outcome)) and outcome.linked_count == 0
  expect Game { ..game, notice: none } == before
}

test "following stops short of another trail's print, with the cursor on the last one linked" {
  var game = small_game()
  for print in dasher_prints()[..3] { act_on(edit game, print, :link(:last)) }
  game.act(:select_later(1))
  act_on(edit game, dasher_prints()[4], :link(:last))
  game.act(:select_later(-1))
  game.act(:follow)
  expect wording.notice(game.notice else panic("it has just followed"), game.trail())
    == "Linked 1 print. The only print that fits is already in Mudpup's trail."
  expect game.print_at_cursor() == dasher_prints()[3]
  game.act(:move(:east))
  expect game.notice is none
}

test "undo goes back through every change, one at a time" (choices: List<u8>) {
  var game = with_dasher_traced(), seen = List<Tracing>()
  game.past.clear()
  for choice in choices {
    before = game.tracing
    game.act(plain_actions[choice % plain_actions.size])
    if game.tracing != before { seen.push(before) }
  }

  for earlier in seen.reversed() {
    game.act(:undo)
    expect game.tracing == earlier
  }

  game.act(:undo)
  expect game.notice == :refused(:nothing_to_undo)
}

test "undo selects the animal that was selected before the change" {
  var game = with_dasher_traced()
  game.act(:arrive_later(1))
  game.act(:select_later(1))
  game.act(:undo)
  expect game.trail().animal.species is :dasher
}

test "a key that can't do anything says why, until the next key" {
  var game = with_dasher_traced()
  game.act(:take_trail)
  expect game.notice == :refused(:own_trail)
  game.act(:select_later(1))
  game.act(:link(:last))
  expect game.notice == :refused(:taken(:dasher))
  game.act(:unlink_last)
  expect game.notice == :refused(:empty_trail)
  game.act(:move(:east))
  expect game.notice is none
  game.act(each(Action.link(:last), Action.cut, Action.take_trail))
  expect game.notice == :refused(:no_print) and game.tracing == with_dasher_traced().tracing
}

test "a hint stays while the cursor moves, and any other action ends it" {
  var game = with_dasher_traced()
  game.act(:unlink_last)
  act_on(edit game, each(dasher_prints()[1], dasher_prints()[4]), :hint)
  action = (plain_actions + [:undo])[each(0..=plain_actions.size)]
  game.act(action)
  expect (game.hint is not none) == (action is :move(_))
}

test "explaining a slab gives it a star, which nothing takes away" (choices: List<u8>) {
  [dasher, mudpup, tallneck] = crossroads() else panic("there are three")
  var game = Game.new(1, traced(slab_of(crossroads()), [mudpup, dasher, tallneck]))
  game.act(:hint)
  expect not game.has_star
  game.act(:arrive_later(1))
  expect game.has_star
  for choice in choices {
    game.act(all_actions[choice % all_actions.size])
    expect game.has_star
  }
}

test "a game comes back from its record, without its undo, hint, cursor or chosen animal" {
  var game = Visit.new(2, :nothing).game
  fresh = game
  for action in [Action.link(:last), :link(:first), :arrive_later(1), :move(:south), :hint] {
    game.act(action)
  }

  expect game.tracing.linked_count() == 1 and game.selected == 1
  expect Visit.new(2, :intact(game.to_record(Moment.epoch()))).game
    == Game { ..fresh, tracing: game.tracing }
}

test "a slab that can't be brought back opens fresh, and says why until the first action" {
  fresh = Visit.new(2, :nothing).game
  (found, reason): (Found, Loss) = each(
    (Found.damaged, Loss.damaged),
    (Found.unreadable, Loss.unreadable),
    (
      Found.intact(Record { ..with_dasher_traced().to_record(Moment.epoch()), number: 2 }),
      Loss.damaged,
    ),
  )
  var game = Visit.new(2, found).game
  expect fresh.notice is none and game == Game { ..fresh, notice: :lost(reason) }
  game.act(:move(:south))
  expect game.notice is none
}
