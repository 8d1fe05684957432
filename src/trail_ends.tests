// What the cards and the hints say about the two ends of a trail, played by keys.
import ./player { Player, message }
import ./screen { Card, Screen }
import ./slab { Print, Species }

// A print, by its column and row from (1, 1) at the top left.
data Site { column: Int, row: Int, is_on_top: Bool }

// The only print on this spot, or the one beneath.
fn on(column: Int, row: Int) -> Site { Site { column, row, is_on_top: false } }

fn atop(column: Int, row: Int) -> Site { Site { column, row, is_on_top: true } }

fn site_of(print: Print) -> Site {
  Site { column: print.spot.column + 1, row: print.spot.row + 1, is_on_top: print.is_on_top }
}

fn Player.press_on(edit self, site: Site, key: Str) {
  prints = @game().tracing.slab.prints
  _ = @go_to(prints.first_where(print => site_of(print) == site) else panic("no print at {site}"))
  _ = @press(key)
}

// Links these prints on a fresh slab.
fn playing(number: Int, species: Species, sites: [Site]) -> Player {
  var player = Player.new(number)
  player.choose(species)
  for site in sites { player.press_on(site, " ") }
  player
}

fn Player.card(edit self) -> Card {
  Screen(@press("")).cards().first_where(card => card.is_selected) else panic("none is selected")
}

// Asks for a hint, and returns where the cursor goes and what's said.
fn Player.ask(edit self) -> (Site, Text) {
  words = message(@press("h"))
  (site_of(@game().print_at_cursor() else panic("the cursor is on bare rock")), words)
}

test "a trail that stops in the middle of the slab has no ✓, and a hint goes to its last print" {
  var player =
    playing(5, :mudpup, [on(11, 3), on(9, 3), atop(9, 4), on(7, 6), atop(5, 6), on(5, 7), on(3, 9)])
  card = player.card()
  expect card.linked == 7 and card.animal.print_count == 7 and not card.is_checked
  expect player.ask()
    == (
      on(3, 9),
      "Stride: this print is Mudpup's last, but its next step, ›2, would land on the slab.",
    )

  // A shorter trail isn't judged by its ends, and nor is the link that would make it whole.
  last = player.game().print_at_cursor() else panic("the hint went to a print")
  expect message(player.press("\x7fh")).contains("could come next for Mudpup")
  expect player.game().objection_to(last) is none
}

test "a trail that begins in the middle is faulted at its first print, whichever animal is chosen" {
  var player =
    playing(5, :mudpup, [on(9, 3), atop(9, 4), on(7, 6), atop(5, 6), on(5, 7), on(3, 9), on(1, 9)])
  expect not player.card().is_checked
  player.choose(:sailback)
  expect player.ask()
    == (
      on(9, 3),
      "Stride: this print is the trail's first, but Mudpup's step onto it, ›2, would have begun on the slab.",
    )
}

test "ends that lie along the edges can both fail, and then a hint takes the first" {
  var player = playing(7, :mudpup, [
    on(12, 3),
    on(11, 3),
    on(10, 4),
    on(7, 1),
    on(6, 2),
    on(6, 3),
    on(3, 3),
    on(3, 4),
    on(4, 5),
    on(1, 8),
    on(2, 9),
  ])
  expect not player.card().is_checked
  expect player.ask()
    == (
      on(12, 3),
      "Stride: this print is the trail's first, but Mudpup's step onto it, »3, would have begun on the slab.",
    )
}

test "README.md's example of a wrong trail still gets a ✓" {
  var player = Player.new(1)
  trail = player.truth().first_where(it => it.animal.species is :tallneck) else panic("it's there")
  _ = player.trace(trail, trail.prints.size - 1)
  player.press_on(atop(12, 3), " ")
  expect player.card().is_checked and site_of(trail.prints[11]) == on(12, 3)
  expect player.ask().1.starts_with("Tallneck's trail has all its prints, and no conflict.")
}

test "a true trail gets its ✓ though neither end lies along an edge" {
  var player = playing(8, :dasher, [
    on(6, 7),
    atop(9, 4),
    on(12, 4),
    on(12, 6),
    on(9, 6),
    on(6, 6),
    on(3, 3),
    on(5, 1),
    on(8, 4),
    on(11, 7),
  ])
  expect player.card().is_checked
  expect player.ask().1.starts_with("Dasher's trail has all its prints, and no conflict.")
}

const tallneck_begun = [on(4, 8), on(4, 7), on(6, 7), on(6, 6)]

test "after a wrong b, a hint goes to the wrong print, where x keeps the right ones" {
  var player = playing(1, :tallneck, tallneck_begun)
  player.press_on(on(2, 9), "b")
  expect player.ask()
    == (on(2, 9), "Foot: this print and the next make two right feet in a row for Tallneck.")

  _ = player.press("x")
  expect player.game().trail().prints.map(print => site_of(print)) == tallneck_begun
  expect player.press("").text().contains(" 4/12")
}

test "a wrong first step is blamed on the first print, and not on the one that repeats it" {
  var player = playing(24, :mudpup, [on(5, 6), on(5, 3), on(6, 3), on(8, 5), on(11, 5)])
  player.press_on(on(2, 9), "b")
  expect player.ask()
    == (
      on(2, 9),
      "Stride: Mudpup repeats every 3 steps, so the step from this print has to be ›2, and not ›3.",
    )
}

test "a wrong last print is blamed itself" {
  var player = playing(1, :tallneck, tallneck_begun)
  player.press_on(on(9, 7), " ")
  expect player.ask().0 == on(9, 7)
}

test "if freeing either end would do, a hint goes to the later print" {
  var player = playing(1, :tallneck, [on(4, 8)])
  player.press_on(on(2, 9), "b")
  expect player.ask() == (on(4, 8), "Foot: that makes two right feet in a row for Tallneck.")
}

test "a hint about an end marks that print once the cursor has left" {
  var player = playing(5, :mudpup, [on(9, 3), atop(9, 4), on(7, 6), atop(5, 6), on(5, 7), on(3, 9)])
  (key, added) = each(("b", on(11, 3)), (" ", on(1, 9)), ("b", on(2, 4)))
  player.press_on(added, key)
  (site, words) = player.ask()
  away = player.press("d")
  expect Screen(away).marks().filter(mark => mark.tag == '!').map(mark => site_of(mark.print))
    == [site]
  expect message(away) == words.replace(":", ", at the !:")
}

test "a hint about a trail that's too long goes to its last print, but doesn't mark it" {
  var player = playing(5, :mudpup, [
    on(11, 3),
    on(9, 3),
    atop(9, 4),
    on(7, 6),
    atop(5, 6),
    on(5, 7),
    on(3, 9),
    on(1, 9),
  ])
  words = "Mudpup left only 7 prints, and its trail has 8."
  _ = player.press("w")
  expect player.ask() == (on(1, 9), words)
  away = player.press("w")
  expect message(away) == words and Screen(away).marks().all(mark => mark.tag != '!')
}
