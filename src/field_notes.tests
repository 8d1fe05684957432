import random
import ./game { Game }
import ./player { Player }
import ./quarry { SlabNumber }
import ./screen { Card, Screen }
import ./solver

fn check_cards(shown: Screen, game: Game) {
  trails = game.tracing.trails
  expect shown.cards() == List.filled_by(trails.size, place => {
    Trail { animal, prints } = trails[place]
    var steps = List<Step?>()
    for at in 1..max(prints.size, 1) { steps.push(step_between(prints[at - 1], prints[at])) }
    Card {
      number: place + 1,
      animal,
      linked: prints.size,
      steps: copy steps.last_items(5),
      is_cut_short: steps.size > 5,
      is_selected: place == game.selected,
      is_checked: tracing.is_finished(trails[place]),
    }
  })
}

test "a card counts its trail's prints, and is checked when the trail is whole" {
  var player = Player.new(1)
  trail = player.truth()[0]
  size = trail.prints.size
  expect not player.trace(trail, size - 1).text().contains("✓")
  _ = player.go_to(trail.prints[size - 1])
  expect player.press(" ").text().contains("{size}/{size} ✓")
  expect player.press(" ").text().contains("That print is in {wording.name(trail)}'s trail.")
}

test "the step to the print at the cursor is measured, and goes on the card once it's linked" {
  var player = Player.new(4)
  trail = player.truth()[0]
  sign =
    wording.step_sign(slab.step_between(trail.prints[0], trail.prints[1]) else panic("it's a step"))
  expect player.trace(trail, 1).text().contains("gait  ?? ??")
  expect player.go_to(trail.prints[1]).text().contains("last print, it's {sign} (")
  expect player.press(" ").text().contains("yours {sign}")
}

test "whatever is played, the cards show each animal, its place and its trail's steps" (
  number: SlabNumber,
  seed: Int,
) {
  var player = Player.new(number), rng = random.new(seed)
  player.session.resize(screen.sizes[rng.below(screen.sizes.size)])
  for _ in 0..20 { check_cards(Screen(player.wander(edit rng)), player.game()) }
}

test "the cards of whole trails show their latest steps, and only right ones are checked" {
  var player = Player.new(each(1, 7))
  shown = Screen(player.trace_all())
  check_cards(shown, player.game())
  expect shown.cards().all(card => card.is_checked)

  // Its last print goes before its first, so it still has the right number.
  last = player.game().trail().prints.last() else panic("it's whole")
  _ = player.press("\x7f")
  _ = player.go_to(last)
  expect Screen(player.press("b")).cards().all(card => card.is_checked != card.is_selected)
}

test "the screen alone is enough to solve a slab" {
  var player = Player.new(each(1..=7))
  shown = Screen(player.press(""))
  seen = slab.Slab {
    prints: shown.marks().map(mark => mark.print),
    animals: shown.cards().map(card => card.animal),
  }

  expect solver.explanations(seen) == [player.truth()]
}
