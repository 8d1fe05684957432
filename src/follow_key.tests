// Follows gaits with f on real slabs, by keys, and reads the screen.
import server/scenarios
import ./machine { on_new_machine, press, start }
import ./places { dasher_start, tallneck_start }
import ./player { Player }
import ./screen { chosen_card, message, shelf_lines }

test "f finishes a trail, and one u takes it all back, even after a second f" {
  var player = Player.new(1)
  player.link(:dasher, dasher_start)
  shown = player.press("f")
  expect player.trail()[3..] == [:at(7, 5), :at(6, 4), :at(4, 4), :at(4, 3), :at(2, 1)]
  expect message(shown) == "Linked 5 prints. Dasher's trail has all its prints."
  expect chosen_card(shown) == "Dasher 8/8 ✓" and player.cursor() == :at(2, 1)
  expect message(player.press("f")) == "Dasher's trail has all its prints."
  expect chosen_card(player.press("u")) == "Dasher 3/8"
}

test "f stops where two prints fit, and what it linked is saved" {
  var player = Player.new(1)
  player.link(:tallneck, tallneck_start)
  shown = player.press("f")
  expect player.trail().size == 11 and player.trail().last() == :beneath(12, 4)
  expect message(shown)
    == "Linked 8 prints. Two prints fit Tallneck's next step: this one, and the one beneath it."
  expect player.cursor() == :top(12, 3)

  // It's saved whether or not the player quits.
  _ = player.press(each("q", ""))
  linked = player.trail()
  var later = Player.start(player.disk, 1)
  later.choose(:tallneck)
  expect later.trail() == linked and chosen_card(later.press("")) == "Tallneck 11/12"
}

test "f links nothing until the gait shows, or after a conflict" {
  var player = Player.new(1)
  too_short = "Tallneck's trail doesn't show the whole gait yet. That takes 3 prints."
  player.choose(:tallneck)
  expect message(player.press("f")) == too_short and player.trail().is_empty()
  player.link(:tallneck, tallneck_start[..2])
  expect message(player.press("f")) == too_short and player.trail().size == 2
  player.link(:tallneck, [:at(4, 7)])
  expect message(player.press("f")) == "Tallneck's trail has a conflict. Press h for a hint."
  expect player.trail().size == 3
  _ = player.press("u")
  expect player.trail() == tallneck_start[..2]
}

test "f stops where no print fits" {
  var player = Player.new(1)
  player.link(:hornface, [:beneath(9, 3), :at(9, 4), :at(8, 4), :at(8, 7)])
  shown = player.press("f")
  expect player.trail()[4..] == [:at(9, 7), :at(9, 8), :at(12, 8), :at(12, 7)]
  expect message(shown) == "Linked 4 prints. No print fits Hornface's next step."
  expect chosen_card(shown) == "Hornface 8/10" and player.cursor() == :at(12, 7)
}

test "f follows another animal's prints, as far as the card's count" {
  var player = Player.new(5)
  player.link(:mudpup, [:at(11, 3), :at(9, 3), :top(9, 4), :at(7, 6)])
  shown = player.press("f")
  expect player.trail()[4..] == [:top(5, 6), :at(5, 7), :at(3, 9)]
  expect message(shown) == "Linked 3 prints. Mudpup's trail has all its prints."
  expect chosen_card(shown) == "Mudpup 7/7"
}

test "f ends a hint, and goes to two prints that fit though it links nothing" {
  var player = Player.new(5)
  player.link(:tallneck, [:beneath(11, 8), :at(11, 7), :at(9, 5)])
  expect player.press("h").text().contains("×")
  shown = player.press("f")
  expect not shown.text().contains("×") and player.trail().size == 3
  expect message(shown) == "Two prints fit Tallneck's next step: this one, and the one beneath it."
  expect player.cursor() == :top(8, 4)
}

test "f can begin the dance and earn the star" {
  var player = Player.new(1)
  _ = player.press("]]\t]")
  expect player.game().tracing.trails.map(it => it.animal.species)
    == [:tallneck, :hornface, :dasher]
  player.link(:tallneck, tallneck_start)
  _ = player.press("f")
  player.link(:tallneck, [:beneath(12, 3)])
  player.link(:hornface, [:top(12, 4), :top(12, 3), :beneath(9, 3), :at(9, 4)])
  expect message(player.press("f")).starts_with("Linked 6 prints.")
  player.link(:dasher, dasher_start)
  expect message(player.press("f")).starts_with("The slab is explained!")
  expect chosen_card(player.press("u")) == "Dasher 3/8"
  expect shelf_lines(player.press("l")) == ["The shelf: 1 star", "▶ Slab 1 25/30 ★"]
}

test "f says what it linked, even if that was the last free print" {
  var player = Player.new(1)
  _ = player.trace_all()
  expect message(player.press("\x7ff")) == "Linked 1 print. Dasher's trail has all its prints."
  expect message(player.press("s")).contains("isn't explained yet")
}

test "f does nothing in the dance or on the shelf" {
  var player = Player.new(1)
  _ = player.solve()
  _ = player.press(each("", "u\x7fl"))
  shown = player.watch(30)
  before = player.app
  expect player.press("f").runs() == shown.runs() and player.app == before
}

test "README.md's keys lead to a first ✓" with scenarios {
  on_new_machine(() => {
    shown = press(start(""), " dddddddd ss a f")
    expect message(shown) == "Linked 5 prints. Dasher's trail has all its prints."
    expect chosen_card(shown) == "Dasher 8/8 ✓"
  })
}
