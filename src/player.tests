// Plays the game by keys, for the tests of several modules. A Session runs the view with no
// terminal.
import random { Rng }
import system { FakeDisk, FakeEnv }
import extra/term_ui as ui
import extra/tui { Frame }
import ./app { App }
import ./cursor
import ./game { Game }
import ./quarry { SlabNumber }
import ./slab
import ./solver
import ./stage
import ./view

// Each player has a disk of its own, which begins with nothing kept.
pub data Player { app: App, session: ui.Session, disk: FakeDisk }

fn environment() -> FakeEnv {
  FakeEnv { vars: Map.of_pairs([("XDG_STATE_HOME", "state")]) }
}

pub fn Player.start(take disk: FakeDisk, number: SlabNumber) -> Player {
  app = with Env = environment(), Fs, Disk, FileInfo, FileControl = edit disk { App.new(number) }
  Player { app, session: ui.Session.new((80, 24)), disk }
}

// Begins with the guide closed.
pub fn Player.new(number: SlabNumber) -> Player {
  var player = Player.start(FakeDisk.new(), number)
  player.app.is_guide_open = false
  player
}

// Returns a player whose game can't save.
pub fn Player.with_full_disk(number: SlabNumber) -> Player {
  var player = Player.new(number)
  player.disk.free_bytes = 0
  player
}

pub fn Player.game(self) -> read Game { @app.game() }

// Returns the frame that's shown after these keys.
pub fn Player.press(edit self, keys: Str) -> Frame {
  @session.send_keys(keys)
  with Env = environment(), Fs, Disk, FileInfo, FileControl = edit @disk {
    @session.render((edit provider) => with ui.View = edit provider { view.show(edit @app) })
  }
}

// Walks the cursor to a print, by keys.
pub fn Player.go_to(edit self, print: slab.Print) -> Frame {
  target = cursor.Cursor.on(@game().tracing.slab, print)
  while @game().cursor.spot.column < target.spot.column { _ = @press("d") }
  while @game().cursor.spot.column > target.spot.column { _ = @press("a") }
  while @game().cursor != target {
    is_above =
      (@game().cursor.spot.row, @game().cursor.is_beneath) < (target.spot.row, target.is_beneath)
    _ = @press(if is_above { "s" } else { "w" })
  }

  @press("")
}

// Goes to some print, presses a few keys at random, and returns what's shown then.
pub fn Player.wander(edit self, edit rng: Rng) -> Frame {
  prints = @game().tracing.slab.prints
  _ = @go_to(prints[rng.below(prints.size)])
  keys = [" ", " ", " ", "b", "f", "\x7f", "x", "t", "\t", "[", "]", "u", "h", "h", "w", "d"]
  for _ in 0..rng.between(1, 3) { _ = @press(keys[rng.below(keys.size)]) }
  @press("")
}

pub fn Player.truth(self) -> List<slab.Trail> { solver.explanations(@game().tracing.slab)[0] }

pub fn Player.choose(edit self, species: slab.Species) {
  while @game().trail().animal.species != species { _ = @press("\t") }
}

// Selects a trail's animal, and links the first prints of that trail.
pub fn Player.trace(edit self, trail: slab.Trail, count: Size) -> Frame {
  @choose(trail.animal.species)
  for print in trail.prints[..count] {
    _ = @go_to(print)
    _ = @press(" ")
  }

  @press("")
}

pub fn Player.trace_all(edit self) -> Frame {
  for trail in @truth() { _ = @trace(trail, trail.prints.size) }
  @press("")
}

// Traces every trail, and then sorts the animals.
pub fn Player.solve(edit self) -> Frame {
  _ = @trace_all()
  for place, trail in @truth() {
    if @game().tracing.trails[place].animal == trail.animal { continue }
    @choose(trail.animal.species)
    while @game().selected > place { _ = @press("[") }
  }

  @press("")
}

pub fn Player.watch(edit self, ticks: Int) -> Frame {
  for _ in 0..ticks {
    @session.advance(stage.tick)
    _ = @press("")
  }

  @press("")
}

// A column and a row, with (1, 1) at the top left.
pub type Place = at(Int, Int) | top(Int, Int) | beneath(Int, Int)

pub fn place_of(player: Player, print: slab.Print) -> Place {
  (column, row) = (print.spot.column + 1, print.spot.row + 1)
  if print.is_on_top { return :top(column, row) }
  if player.game().tracing.slab.is_stacked(print.spot) { return :beneath(column, row) }
  :at(column, row)
}

pub fn link(edit player: Player, species: slab.Species, places: [Place]) {
  player.choose(species)
  prints = player.game().tracing.slab.prints
  for place in places {
    print = prints.first_where(it => place_of(player, it) == place) else panic("no print is there")
    _ = player.go_to(print)
    _ = player.press(" ")
  }
}

pub fn message(frame: Frame) -> Text {
  frame.text().lines()[21..23].map(line => line.trim()).join(" ").trim()
}
