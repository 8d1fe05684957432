// Plays the built program, PROGRAM, on a terminal of its own: the first slab, the slab that has the
// largest number, links that lead nowhere, and a shelf of a thousand.
import exec
import file_details
import io
import net
import settings
import tasks
import extra/tui
import ../src/quarry
import ../src/record { Record }
import ../src/solver

// Plays the program's output on `screen`, which is a terminal emulator, until that shows `text`.
fn wait_for(terminal: net.Conn, edit screen: tui.Pane, text: Str) {
  while not screen.frame(0).text().contains(text) {
    output = tasks.limit_waits(10s, () => terminal.next()) catch _ { none }
    _ = screen.push(output else panic("it didn't show {text}, but {screen.frame(0).text()}"))
  }
}

// Sends each group of keys, waits for the text that goes with it, and then quits. Returns how
// long the slowest group took. The first one's time includes starting the program.
fn play(slab: Int, turns: [(Str, Str)], quit_keys: Str = "q") -> Duration {
  program = settings.program("PROGRAM") else panic("PROGRAM isn't set")
  options = exec.Start {
    input: :terminal,
    output: :terminal,
    rows: 24,
    columns: 80,
    input_permit: exec.any_input(),
    // A script starts in an empty folder, so this begins with nothing kept.
    settings: [exec.EnvVar { name: "XDG_STATE_HOME", value: "state" }],
  }

  var since = Clock.monotonic(), slowest = 0s
  :started(child) = exec.start("{program} {slab}", options) else panic("it didn't start")
  terminal = Exec.stream(child, :input) else panic("it has no terminal")
  var screen = tui.Pane.new(80, 24, 0)
  for (keys, text) in turns {
    terminal.add(keys.bytes)
    wait_for(terminal, edit screen, text)
    slowest = max(slowest, Clock.monotonic() - since)
    since = Clock.monotonic()
  }

  terminal.add(quit_keys.bytes)

  // Read to the end, since it can't end while the terminal's buffer is full.
  while tasks.limit_waits(10s, () => terminal.next()) is not none {}
  if not exec.wait_for_end(child) is :exited(0) { panic("it didn't end cleanly") }
  slowest
}

// Gives slabs 2 to 1,001 a full record each. They're all slab 5's, since digging each would be
// slow, and the shelf doesn't check that a record fits.
fn fill_shelf() {
  jumble = quarry.dig(5)
  trails = solver.explanations(jumble)[0]
  for number in 2..=1001 {
    kept = Record {
      number,
      print_count: jumble.prints.size,
      trails,
      has_star: true,
      changed_at: Clock.now(),
    }

    io.save("state/footprints/slab-{number}", kept.encode(), durable: false)
  }
}

// The built program has limits on where it may look, which a fake disk doesn't.
fn play_behind_broken_link(path: Path) {
  io.rename(path, "away")
  file_details.make_symlink("nowhere", path)
  _ = play(1, [("", "couldn't be read")], quit_keys: "qy")
  io.remove(path)
  io.rename("away", path)
}

fn main() {
  _ = play(1, [
    ("", "Long ago"),
    (" ", "In order of arrival"),
    ("\t\t[[ssssssss h", "could come next for Tallneck"),
    ("w dd w dd w dd w dd w dds ww ", "12/12 ✓"),
    ("\t\t[s ww aaas s a sss d s ddd w ", "10/10 ✓"),
    ("\taawwwwww ss a aass aw aa w aaww ", "The slab is explained!"),
    ("", "♪"),
    ("n", "No. 2"),
  ])
  _ = play(Int.max_value(), [("", "No. 9223372036854775807"), (" l", "Slab 9223372036854775807")])

  play_behind_broken_link("state")
  play_behind_broken_link("state/footprints")
  fill_shelf()

  // Slab 1 is the slowest to start at, since it looks at every slab to decide about the guide.
  slowest = play(1, [
    ("", "The slab is explained!"),
    ("c\t\tssssssss w dd f", "Linked 8 prints."),
    ("l", "The shelf: 1,001 stars"),
  ])
  if slowest >= 1s {
    panic("with a thousand slabs, starting, following or the shelf took {slowest}")
  }
}
