// What the cards and the hints say about the two ends of a trail, played by keys.
import ./places { Place }
import ./player { Player }
import ./screen { Screen, chosen_card, message }
import ./slab { Species }

// Links these prints on a fresh slab.
fn playing(number: Int, species: Species, trail: [Place]) -> Player {
  var player = Player.new(number)
  player.link(species, trail)
  player
}

// Asks for a hint, and returns where the cursor goes and what's said.
fn Player.ask(edit self) -> (Place, Text) {
  words = message(@press("h"))
  (@cursor(), words)
}

test "a trail that stops in the middle of the slab has no ✓, and a hint goes to its last print" {
  var player = playing(5, :mudpup, [
    :at(11, 3),
    :at(9, 3),
    :top(9, 4),
    :at(7, 6),
    :top(5, 6),
    :at(5, 7),
    :at(3, 9),
  ])
  expect chosen_card(player.press("")) == "Mudpup 7/7"
  expect player.ask()
    == (
      :at(3, 9),
      "Stride: this print is Mudpup's last, but its next step, ›2, would land on the slab.",
    )

  // A shorter trail isn't judged by its ends, and nor is the link that would make it whole.
  last = player.game().print_at_cursor() else panic("the hint went to a print")
  expect message(player.press("\x7fh")).contains("could come next for Mudpup")
  expect player.game().objection_to(last) is none
}

test "a trail that begins in the middle is faulted at its first print, whichever animal is chosen" {
  var player = playing(5, :mudpup, [
    :at(9, 3),
    :top(9, 4),
    :at(7, 6),
    :top(5, 6),
    :at(5, 7),
    :at(3, 9),
    :at(1, 9),
  ])
  expect chosen_card(player.press("")) == "Mudpup 7/7"
  player.choose(:sailback)
  expect player.ask()
    == (
      :at(9, 3),
      "Stride: this print is the trail's first, but Mudpup's step onto it, ›2, would have begun on the slab.",
    )
}

test "ends that lie along the edges can both fail, and then a hint takes the first" {
  var player = playing(7, :mudpup, [
    :at(12, 3),
    :at(11, 3),
    :at(10, 4),
    :at(7, 1),
    :at(6, 2),
    :beneath(6, 3),
    :at(3, 3),
    :beneath(3, 4),
    :at(4, 5),
    :at(1, 8),
    :beneath(2, 9),
  ])
  expect chosen_card(player.press("")) == "Mudpup 11/11"
  expect player.ask()
    == (
      :at(12, 3),
      "Stride: this print is the trail's first, but Mudpup's step onto it, »3, would have begun on the slab.",
    )
}

test "README.md's example of a wrong trail still gets a ✓" {
  var player = Player.new(1)
  trail = player.truth().first_where(it => it.animal.species is :tallneck) else panic("it's there")
  _ = player.trace(trail, trail.prints.size - 1)
  player.press_on(:top(12, 3), " ")
  expect chosen_card(player.press("")) == "Tallneck 12/12 ✓"
    and player.place_of(trail.prints[11]) == :beneath(12, 3)
  expect player.ask().1.starts_with("Tallneck's trail has all its prints, and no conflict.")
}

test "a true trail gets its ✓ though neither end lies along an edge" {
  var player = playing(8, :dasher, [
    :at(6, 7),
    :top(9, 4),
    :at(12, 4),
    :at(12, 6),
    :at(9, 6),
    :at(6, 6),
    :at(3, 3),
    :at(5, 1),
    :at(8, 4),
    :beneath(11, 7),
  ])
  expect chosen_card(player.press("")) == "Dasher 10/10 ✓"
  expect player.ask().1.starts_with("Dasher's trail has all its prints, and no conflict.")
}

const tallneck_middle: List<Place> = [:at(4, 8), :at(4, 7), :at(6, 7), :at(6, 6)]

test "after a wrong b, a hint goes to the wrong print, where x keeps the right ones" {
  var player = playing(1, :tallneck, tallneck_middle)
  player.press_on(:at(2, 9), "b")
  expect player.ask()
    == (:at(2, 9), "Foot: this print and the next make two right feet in a row for Tallneck.")

  _ = player.press("x")
  expect player.trail() == tallneck_middle
  expect player.press("").text().contains(" 4/12")
}

test "a wrong first step is blamed on the first print, and not on the one that repeats it" {
  var player = playing(24, :mudpup, [:at(5, 6), :at(5, 3), :beneath(6, 3), :at(8, 5), :at(11, 5)])
  player.press_on(:at(2, 9), "b")
  expect player.ask()
    == (
      :at(2, 9),
      "Stride: Mudpup repeats every 3 steps, so the step from this print has to be ›2, and not ›3.",
    )
}

test "a wrong last print is blamed itself" {
  var player = playing(1, :tallneck, tallneck_middle)
  player.press_on(:at(9, 7), " ")
  expect player.ask().0 == :at(9, 7)
}

test "if freeing either end would do, a hint goes to the later print" {
  var player = playing(1, :tallneck, [:at(4, 8)])
  player.press_on(:at(2, 9), "b")
  expect player.ask() == (:at(4, 8), "Foot: that makes two right feet in a row for Tallneck.")
}

test "a hint about an end marks that print once the cursor has left" {
  var player =
    playing(5, :mudpup, [:at(9, 3), :top(9, 4), :at(7, 6), :top(5, 6), :at(5, 7), :at(3, 9)])
  (key, added) = each(("b", Place.at(11, 3)), (" ", Place.at(1, 9)), ("b", Place.at(2, 4)))
  player.press_on(added, key)
  (place, words) = player.ask()
  away = player.press("d")
  expect Screen(away)
      .marks()
      .filter(mark => mark.tag == '!')
      .map(mark => player.place_of(mark.print))
    == [place]
  expect message(away) == words.replace(":", ", at the !:")
}
