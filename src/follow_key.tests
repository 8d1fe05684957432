// Follows gaits with f on real slabs, by keys, and reads the screen.
import extra/tui { Frame }
import ./player { Place, Player, link, message, place_of }
import ./screen { Screen, shelf_lines }

fn trail(player: Player) -> List<Place> {
  player.game().trail().prints.map(print => place_of(player, print))
}

fn cursor(player: Player, frame: Frame) -> Place? {
  marks = Screen(frame).marks()
  place_of(player, (try marks.first_where(mark => mark.style.reverse)).print)
}

fn chosen_card(frame: Frame) -> Text {
  cards = Screen(frame).cards()
  card = cards.first_where(it => it.is_selected) else panic("no card is chosen")
  check = if card.is_checked { " ✓" } else { "" }
  "{card.animal.species.title} {card.linked}/{card.animal.print_count}{check}"
}

const dasher_start: List<Place> = [:at(10, 1), :at(10, 3), :top(9, 3)]
const tallneck_start: List<Place> = [:at(2, 9), :at(2, 8), :at(4, 8)]

test "f finishes a trail, and one u takes it all back, even after a second f" {
  var player = Player.new(1)
  link(edit player, :dasher, dasher_start)
  shown = player.press("f")
  expect trail(player)[3..] == [:at(7, 5), :at(6, 4), :at(4, 4), :at(4, 3), :at(2, 1)]
  expect message(shown) == "Linked 5 prints. Dasher's trail has all its prints."
  expect chosen_card(shown) == "Dasher 8/8 ✓" and cursor(player, shown) == :at(2, 1)
  expect message(player.press("f")) == "Dasher's trail has all its prints."
  expect chosen_card(player.press("u")) == "Dasher 3/8"
}

test "f stops where two prints fit, and what it linked is saved" {
  var player = Player.new(1)
  link(edit player, :tallneck, tallneck_start)
  shown = player.press("f")
  expect trail(player).size == 11 and trail(player).last() == :beneath(12, 4)
  expect message(shown)
    == "Linked 8 prints. Two prints fit Tallneck's next step: this one, and the one beneath it."
  expect cursor(player, shown) == :top(12, 3)

  // It's saved whether or not the player quits.
  _ = player.press(each("q", ""))
  linked = trail(player)
  var later = Player.start(player.disk, 1)
  later.choose(:tallneck)
  expect trail(later) == linked and chosen_card(later.press("")) == "Tallneck 11/12"
}

test "f links nothing until the gait shows, or after a conflict" {
  var player = Player.new(1)
  too_short = "Tallneck's trail doesn't show the whole gait yet. That takes 3 prints."
  player.choose(:tallneck)
  expect message(player.press("f")) == too_short and trail(player).is_empty()
  link(edit player, :tallneck, tallneck_start[..2])
  expect message(player.press("f")) == too_short and trail(player).size == 2
  link(edit player, :tallneck, [:at(4, 7)])
  expect message(player.press("f")) == "Tallneck's trail has a conflict. Press h for a hint."
  expect trail(player).size == 3
  _ = player.press("u")
  expect trail(player) == tallneck_start[..2]
}

test "f stops where no print fits" {
  var player = Player.new(1)
  link(edit player, :hornface, [:beneath(9, 3), :at(9, 4), :at(8, 4), :at(8, 7)])
  shown = player.press("f")
  expect trail(player)[4..] == [:at(9, 7), :at(9, 8), :at(12, 8), :at(12, 7)]
  expect message(shown) == "Linked 4 prints. No print fits Hornface's next step."
  expect chosen_card(shown) == "Hornface 8/10" and cursor(player, shown) == :at(12, 7)
}

test "f follows another animal's prints, as far as the card's count" {
  var player = Player.new(5)
  link(edit player, :mudpup, [:at(11, 3), :at(9, 3), :top(9, 4), :at(7, 6)])
  shown = player.press("f")
  expect trail(player)[4..] == [:top(5, 6), :at(5, 7), :at(3, 9)]
  expect message(shown) == "Linked 3 prints. Mudpup's trail has all its prints."
  expect chosen_card(shown) == "Mudpup 7/7"
}

test "f ends a hint, and goes to two prints that fit though it links nothing" {
  var player = Player.new(5)
  link(edit player, :tallneck, [:beneath(11, 8), :at(11, 7), :at(9, 5)])
  expect player.press("h").text().contains("×")
  shown = player.press("f")
  expect not shown.text().contains("×") and trail(player).size == 3
  expect message(shown) == "Two prints fit Tallneck's next step: this one, and the one beneath it."
  expect cursor(player, shown) == :top(8, 4)
}

test "f can begin the dance and earn the star" {
  var player = Player.new(1)
  _ = player.press("]]\t]")
  expect player.game().tracing.trails.map(it => it.animal.species)
    == [:tallneck, :hornface, :dasher]
  link(edit player, :tallneck, tallneck_start)
  _ = player.press("f")
  link(edit player, :tallneck, [:beneath(12, 3)])
  link(edit player, :hornface, [:top(12, 4), :top(12, 3), :beneath(9, 3), :at(9, 4)])
  expect message(player.press("f")).starts_with("Linked 6 prints.")
  link(edit player, :dasher, dasher_start)
  expect message(player.press("f")).starts_with("The slab is explained!")
  expect chosen_card(player.press("u")) == "Dasher 3/8"
  expect shelf_lines(player.press("l")) == ["The shelf: 1 star", "▶ Slab 1 25/30 ★"]
}
