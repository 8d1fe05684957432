// Plays the game by keys, for the tests of several modules. A Session runs the view with no
// terminal.
import random { Rng }
import system { FakeDisk, FakeEnv }
import extra/term_ui as ui
import extra/tui { Frame }
import ./app { App }
import ./game { Game }
import ./places { Place }
import ./quarry { SlabNumber }
import ./screen { Screen }
import ./slab
import ./solver
import ./stage
import ./view

// Each player has a disk of its own, which begins with nothing kept.
pub data Player { app: App, session: ui.Session, disk: FakeDisk }

fn environment() -> FakeEnv {
  FakeEnv { vars: Map.of_pairs([("XDG_STATE_HOME", "state")]) }
}

pub fn Player.start(take disk: FakeDisk, number: SlabNumber) -> Player {
  app = with Env = environment(), Fs, Disk, FileInfo, FileControl = edit disk { App.new(number) }
  Player { app, session: ui.Session.new((80, 24)), disk }
}

// Begins with the guide closed.
pub fn Player.new(number: SlabNumber) -> Player {
  var player = Player.start(FakeDisk.new(), number)
  player.app.is_guide_open = false
  player
}

// Returns a player whose game can't save.
pub fn Player.with_full_disk(number: SlabNumber) -> Player {
  var player = Player.new(number)
  player.disk.free_bytes = 0
  player
}

pub fn Player.game(self) -> read Game { @app.game() }

// Returns the frame that's shown after these keys.
pub fn Player.press(edit self, keys: Str) -> Frame {
  @session.send_keys(keys)
  with Env = environment(), Fs, Disk, FileInfo, FileControl = edit @disk {
    @session.render((edit provider) => with ui.View = edit provider { view.show(edit @app) })
  }
}

// Walks the cursor to a print, by keys.
pub fn Player.go_to(edit self, print: slab.Print) -> Frame {
  @press(places.route(@game().tracing.slab, @game().cursor, print).map(places.move_key).join(""))
}

// Goes to some print, presses a few keys at random, and returns what's shown then.
pub fn Player.wander(edit self, edit rng: Rng) -> Frame {
  prints = @game().tracing.slab.prints
  _ = @go_to(prints[rng.below(prints.size)])
  keys = [" ", " ", " ", "b", "f", "\x7f", "x", "t", "\t", "[", "]", "u", "h", "h", "w", "d"]
  for _ in 0..rng.between(1, 3) { _ = @press(keys[rng.below(keys.size)]) }
  @press("")
}

pub fn Player.truth(self) -> List<slab.Trail> { solver.explanations(@game().tracing.slab)[0] }

pub fn Player.choose(edit self, species: slab.Species) {
  while @game().trail().animal.species != species { _ = @press("\t") }
}

pub fn Player.press_on(edit self, place: Place, key: Str) {
  _ = @go_to(place.print(@game().tracing.slab))
  _ = @press(key)
}

pub fn Player.link(edit self, species: slab.Species, trail: [Place]) {
  @choose(species)
  for place in trail { @press_on(place, " ") }
}

pub fn Player.place_of(self, print: slab.Print) -> Place { Place.of(@game().tracing.slab, print) }

// Returns the chosen animal's trail.
pub fn Player.trail(self) -> List<Place> { @game().trail().prints.map(print => @place_of(print)) }

// Returns the print that the screen shows the cursor on.
pub fn Player.cursor(edit self) -> Place {
  marks = Screen(@press("")).marks()
  mark = marks.first_where(it => it.style.reverse) else panic("the cursor is on bare rock")
  @place_of(mark.print)
}

// Selects a trail's animal, and links the first prints of that trail.
pub fn Player.trace(edit self, trail: slab.Trail, count: Size) -> Frame {
  @choose(trail.animal.species)
  for print in trail.prints[..count] {
    _ = @go_to(print)
    _ = @press(" ")
  }

  @press("")
}

pub fn Player.trace_all(edit self) -> Frame {
  for trail in @truth() { _ = @trace(trail, trail.prints.size) }
  @press("")
}

// Traces every trail, and then sorts the animals.
pub fn Player.solve(edit self) -> Frame {
  _ = @trace_all()
  for place, trail in @truth() {
    if @game().tracing.trails[place].animal == trail.animal { continue }
    @choose(trail.animal.species)
    while @game().selected > place { _ = @press("[") }
  }

  @press("")
}

pub fn Player.watch(edit self, ticks: Int) -> Frame {
  for _ in 0..ticks {
    @session.advance(stage.tick)
    _ = @press("")
  }

  @press("")
}
