// Runs the real main, one or several at a time, on terminals that share a simulated disk. A test
// that uses this is declared `with scenarios`.
import extra/tui { Frame }
import server/scenarios { HostProcess, main_host, start_command, wait }
import ./main as program
import ./places { keys_to_link, tallneck_start }
import ./screen { cards, chosen_card }
import ./slab { Species }

pub fn on_new_machine(scene: fn()) {
  scenarios.run(program.main, autostart: false, settings: ["XDG_STATE_HOME=state"], scene)
}

pub fn start(arguments: Str) -> HostProcess { start_command(arguments, has_terminal: true) }

// Returns what the terminal shows soon after these keys. Each link waits for its save, which
// takes the fake disk some thirty calls of 2 ms.
pub fn press(game: HostProcess, keys: Str) -> Frame {
  game.type_text(keys)
  wait(300ms + 100ms * keys.count(" "))
  var pane = tui.Pane.new(80, 24, 0)
  _ = pane.push(game.terminal_output().bytes)
  pane.frame(0)
}

pub fn shows(game: HostProcess, keys: Str, text: Str) -> Bool {
  press(game, keys).text().contains(text)
}

pub fn choose(game: HostProcess, species: Species) {
  while not chosen_card(press(game, "\t")).starts_with(species.title) {}
}

// There's no question, and no parting line.
pub fn quit(game: HostProcess) {
  game.type_text("q")
  expect game.wait_for_exit(1s) == 0 and not game.terminal_output().contains("To come back")
}

// Closes the guide first.
pub const explain_first_slab = [
  " \t\t[[ssssssss w dd w dd w dd w dd w dds ww ",
  "\t\t[s ww aaas s a sss d s ddd w ",
  "\taawwwwww ss a aass aw aa w aaww ",
].join("")

// A whole sitting on slab 1, which gives Tallneck 11 of its 12 prints.
pub fn lay_tallneck(then_press: Str = "") {
  game = start("1")
  if shows(game, "", "Long ago") { _ = press(game, " ") }
  expect shows(game, "\t\t{keys_to_link(1, tallneck_start)}f{then_press}", "11/12")
  quit(game)
}

// Returns slab 1's cards, as a new sitting shows them.
pub fn kept_cards() -> List<Text> {
  game = start("1")
  shown = cards(press(game, ""))
  quit(game)
  shown
}

pub fn kept_files() -> Map<Text, List<u8>> {
  var files = Map<Text, List<u8>>()
  main_host().edit_disk(disk => { files = disk.files })
  files.retain((path, _) => path.starts_with("state/footprints/"))
  files
}
