import random
import extra/tui
import ./order { Misplaced }
import ./player { Player }
import ./quarry { SlabNumber }
import ./samples { crossroads, step }
import ./screen { message }
import ./slab { Animal, Species }
import ./visit { Visit }

fn words(objection: Objection) -> Text {
  trails = crossroads()
  objection_words(objection, trails, 1, trails[0].prints[0])
}

test "every objection names its conflict: foot, stride or order" {
  expect words(:in_trail(:wrong_shape)) == "Foot: Mudpup has pads, and this print has claws."
  expect words(:in_trail(:same_foot)) == "Foot: that makes two left feet in a row for Mudpup."
  expect words(:in_trail(:no_step))
    .starts_with("Stride: this print isn't 1 to 3 spots from Mudpup's")
  expect words(:in_trail(:breaks_repeat(step(-2, 1), step(1, 3))))
    == "Stride: Mudpup repeats every 2 steps, so this one has to be ›3 (veer right, 3 spots), and not «1 (sharp left, 1 spot)."
  expect words(:in_trail(:off_notes(step(0, 2))))
    == "Stride: Mudpup's gait doesn't have ^2 (straight on, 2 spots) at this point in the trail."
  expect words(:in_trail(:under_own_print))
    == "Order: this print lies beneath one that Mudpup had already made."
  expect words(:in_trail(:over_own_print))
    == "Order: this print lies on top of one that Mudpup made later."
  expect words(:circle([1, 0, 2, 1]))
    == "Order: Mudpup treads on Dasher, who treads on Tallneck, who treads on Mudpup; none can be first."
}

test "every step has a sign of its own, and words that agree with it" {
  taken = step(each(-3..=4), each(1..=3))
  words = step_words(taken)
  expect screen.read_step(step_sign(taken)) == taken and words.starts_with(step_sign(taken))
  expect words.contains("left") == (taken.turn < 0)
  expect words.contains("right") == (0 < taken.turn < 4)
  expect words.contains("veer") == (taken.turn.abs() == 1)
  expect words.contains("sharp") == (taken.turn.abs() == 2)
  expect words.contains(", {taken.stride} spot")
}

test "a trail that's too long to follow is told by how much" {
  var trail = copy crossroads()[2]
  trail.animal.print_count = 4
  expect followed(trail, Outcome { linked_count: 0, stop: :too_long })
    == "Tallneck's trail has all its prints, and 2 too many."
}

test "the message says what's at the cursor, and whose it is" {
  var player = Player.new(1)
  _ = player.trace(player.truth()[0], 3)
  prints = player.game().tracing.slab.prints
  trail = copy player.game().trail()
  for print in prints {
    shares_spot = prints.count(other => other.spot == print.spot) == 2
    layer = if print.is_on_top { ", on top of another" } else { ", beneath another" }
    what = "A {print.foot.name} foot with {print.shape.name}{if shares_spot { layer } else { "" }}."
    who = trail.animal.species.title
    said = message(player.go_to(print))
    if trail.prints.find(print) is some(at) {
      expect said == "{what} It's print {at + 1} of {who}'s trail."
    } else if step_between(trail.prints[2], print) is some(taken) {
      expect said.starts_with("{what} From {who}'s last print, it's {step_sign(taken)} (")
    } else {
      expect said == what
    }
  }
}

// At 80 by 24, a message has two rows of 78 columns. Where it wraps depends on each word, so the
// longest wording needn't be the one that overflows.
fn check_fits(text: Str) { expect tui.wrap([tui.Run { text }], 78).size <= 2 }

fn bare_trail(species: Species) -> Trail {
  Trail { animal: Animal { species, gait: [none, none], print_count: 7 } }
}

// Tries every circle that begins with these places, of up to a slab's five animals.
fn check_circles(places: [Size]) {
  trails = Species.all.map(bare_trail)
  if places.size >= 2 {
    check_fits(objection_words(:circle(places + [places[0]]), trails, 0, crossroads()[0].prints[0]))
  }

  for next in 0..trails.size {
    if places.size < 5 and not places.has(next) { check_circles(places + [next]) }
  }
}

test "every circle of any animals fits" { check_circles([]) }

fn check_conflict(conflict: Conflict, print: Print) {
  for species in Species.all {
    text = objection_words(:in_trail(conflict), [bare_trail(species)], 0, print)
    check_fits(text)
    check_fits(at_the_mark(text))
  }
}

test "any conflict fits, with or without its mark" (conflict: Conflict, print: Print) {
  check_conflict(conflict, print)
}

test "every conflict that names steps fits, whichever they are" {
  steps = List.filled_by(24, at => step(at / 3 - 3, at % 3 + 1))
  print = crossroads()[0].prints[0]
  for taken in steps {
    check_conflict(:off_notes(taken), print)
    check_conflict(:first_off_notes(taken), print)
    check_conflict(:begins_on_slab(taken), print)
    check_conflict(:ends_on_slab(taken), print)
    for other in steps {
      check_conflict(:breaks_repeat(taken, other), print)
      check_conflict(:first_breaks_repeat(taken, other), print)
    }
  }
}

// Slab 38 has a name of each length, and all three of the longest.
test "every other hint fits, whichever animals and counts it has" {
  var game = Visit.new(38, :nothing).game
  game.act(:select_later(each(0..5)))
  game.act(:move(:south))
  prints = game.tracing.slab.prints
  for given in [Hint.not_begun, :finished, :too_long(game.selected)] {
    check_fits(hint(game, given))
  }

  for later in 0..5 {
    for top in prints {
      check_fits(hint(game, :misplaced(Misplaced { earlier: game.selected, later, top })))
    }
  }

  out = RuledOut { print: prints[0], objection: :in_trail(:no_step) }
  for count in 0..=prints.size { check_fits(hint(game, :next_print(List.filled(count, out)))) }
}

test "every reason to stop following fits, whichever animals and count it has" {
  stops: List<following.Stop> = [
    :gait_not_shown,
    :has_conflict,
    :has_all_prints,
    :too_long,
    :none_fits,
    :two_fit(crossroads()[2].prints[0]),
  ]
  for stop in stops + Species.all.map(owner => following.Stop.taken(owner)) {
    for trail in Species.all.map(bare_trail) + crossroads() {
      for linked_count in 0..=255 { check_fits(followed(trail, Outcome { linked_count, stop })) }
    }
  }
}

test "any other message fits" (reason: Refusal, digit_count: u8) {
  check_fits(refusal(reason))
  check_fits(typed_number("9".repeat(digit_count)))
  for why in Loss.all { check_fits(loss(why)) }
  for figure in Figure.all { check_fits(caption(figure)) }
  for is_saved in [true, false] {
    for is_started_over in [true, false] { check_fits(quit_question(is_saved, is_started_over)) }
  }

  check_fits(no_such_slab)
  check_fits(not_explained)
  check_fits(notice(:started_over, crossroads()[0]))
}

test "any keys can be pressed, and the hints always fit their rows" (
  number: SlabNumber,
  seed: Int,
) {
  var player = Player.new(number), rng = random.new(seed)
  keys = [
    "w", "a", "s", "d", "dd", "ss", " ", " ", " ", "b", "\x7f", "x", "t", "\t", "[", "]", "u", "h",
    "h", "f", "?",
  ]
  for _ in 0..60 {
    _ = player.press(keys[rng.below(keys.size)])
    check_fits(cursor(player.game()))
    if player.game().hint is some(given) { check_fits(hint(player.game(), given)) }
  }
}
