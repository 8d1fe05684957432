// When the dance begins, and what its keys do. stage.tests watches the dancers.
import ./dance
import ./player { Player }
import ./screen { message }
import ./stage
import ./wording

test "the right trails in the wrong order don't start the dance" {
  var player = Player.new(1)
  expect message(player.trace_all()).contains("isn't explained yet")
  expect message(player.press("h")).starts_with("Order: ")
}

test "a slab can be solved by keys, and the dance goes through its figures and round again" {
  var player = Player.new(each(1, 2, 3, 4, 7)), captions = List<Text>()
  opening = player.solve()
  beats = dance.choreograph(player.game().tracing.trails).size
  for _ in 0..beats { captions.push(message(player.watch(stage.ticks_per_beat))) }
  captions.dedup()
  expect captions == [dance.Figure.arrivals, :together, :curtain_call, :arrivals].map(
    figure => "{wording.caption(figure)}"
  )
  expect player.press("").runs() == opening.runs()
}

test "the dance can be restarted, or left by undoing the last move" {
  var player = Player.new(1)
  opening = player.solve()
  expect player.watch(30).runs() != opening.runs()
  expect player.press(" x[r").runs() == opening.runs()
  expect message(player.press("u")).contains("isn't explained yet")
}

test "the dance offers c and u" {
  var player = Player.new(1)
  expect player.solve().text().lines()[23].trim()
    == "n next slab   r from the top   c start over   u back to the slab   q quit"
}

test "a slab that was left explained dances, and u does nothing there" {
  var player = Player.new(2)
  _ = player.solve()
  var later = Player.start(player.disk, 2)
  expect message(later.press("")).starts_with("The slab is explained!")
  dancing = later.watch(30)
  expect dancing.text().lines()[23].trim() == "n next slab   r from the top   c start over   q quit"
  expect later.press("u").runs() == dancing.runs()
}
