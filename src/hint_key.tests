// Asks for hints with h on real slabs, and reads the screen.
import ./player { Player }
import ./screen { Screen, message }
import ./wording

test "a hint crosses out prints, and each one states its conflict" {
  var player = Player.new(each(1, 4, 7))
  trail = player.truth()[1]
  _ = player.trace(trail, 2)
  expect message(player.press("h")).contains("could come next for {wording.name(trail)}")
  crossed =
    player.game().tracing.slab.prints.filter(print => player.game().objection_to(print) is not none)
  expect crossed.size > 12 and not crossed.has(trail.prints[2])
  expect player.press("").text().lines()[..21].join("").count("×") == crossed.size
  for print in crossed {
    (topic, _) = message(player.go_to(print)).cut(':')
    expect topic == "Foot" or topic == "Stride" or topic == "Order"
  }

  expect not player.press("\t").text().contains("×")
}

test "a hint takes the cursor to a wrong link, where x undoes it" {
  var player = Player.new(1)
  trail = player.truth()[0]
  _ = player.trace(trail, 2)
  _ = player.go_to(trail.prints[3])
  expect message(player.press(" wwaah")).starts_with("Foot: that makes two")
  _ = player.press("x")
  expect player.game().trail().prints == trail.prints[..2]
}

test "a hint about one print marks it once the cursor has left, and says so" {
  var player = Player.new(1)
  if each(true, false) {
    _ = player.trace_all()
  } else {
    trail = player.truth()[0]
    _ = player.trace(trail, 2)
    _ = player.go_to(trail.prints[3])
    _ = player.press(" ")
  }

  at_print = player.press("h")
  subject = player.game().print_at_cursor() else panic("the hint went to a print")
  other = player.truth()[0].prints.first_where(print => print != subject) else panic("it has many")
  away = player.go_to(other)
  expect Screen(away).marks().filter(mark => mark.tag == '!').map(mark => mark.print) == [subject]
  expect message(away) == message(at_print).replace(":", ", at the !:")
  expect player.go_to(subject).runs() == at_print.runs() and not at_print.text().contains("!")
}

test "a hint goes round a circle of five animals, and shows its last word" {
  var player = Player.new(38)
  player.link(:tallneck, [:beneath(3, 5), :at(4, 5), :top(4, 3)])
  player.link(:mudpup, [:beneath(4, 3), :top(5, 2)])
  player.link(:waddler, [:beneath(5, 2), :top(2, 2)])
  player.link(:sailback, [:top(8, 6), :at(7, 6), :at(6, 5), :at(3, 2), :beneath(2, 2)])
  player.link(:hornface, [:top(3, 5), :at(4, 4), :at(6, 6), :beneath(8, 6)])
  hint = message(player.press("h"))
  for trail in player.game().tracing.trails {
    expect hint.contains("treads on {wording.name(trail)}")
  }

  expect hint.ends_with("none can be first.")
}

test "a hint about a trail that's too long goes to its last print, but doesn't mark it" {
  var player = Player.new(5)
  player.link(:mudpup, [
    :at(11, 3),
    :at(9, 3),
    :top(9, 4),
    :at(7, 6),
    :top(5, 6),
    :at(5, 7),
    :at(3, 9),
    :at(1, 9),
  ])
  words = "Mudpup left only 7 prints, and its trail has 8."
  expect message(player.press("wh")) == words and player.cursor() == :at(1, 9)
  away = player.press("w")
  expect message(away) == words and Screen(away).marks().all(mark => mark.tag != '!')
}
