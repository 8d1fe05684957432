// Plays the first slab in the built program, PROGRAM, on a terminal of its own, and then opens the
// slab that has the largest number.
import exec
import net
import settings
import tasks
import extra/tui

// Plays the program's output on `screen`, which is a terminal emulator, until that shows `text`.
fn wait_for(terminal: net.Conn, edit screen: tui.Pane, text: Str) {
  while not screen.frame(0).text().contains(text) {
    output = tasks.limit_waits(10s, () => terminal.next()) catch _ { none }
    _ = screen.push(output else panic("it didn't show {text}, but {screen.frame(0).text()}"))
  }
}

// Sends each group of keys, waits for the text that goes with it, and then quits.
fn play(slab: Int, turns: [(Str, Str)]) {
  program = settings.program("PROGRAM") else panic("PROGRAM isn't set")
  options = exec.Start {
    input: :terminal,
    output: :terminal,
    rows: 24,
    columns: 80,
    input_permit: exec.any_input(),
    // A script starts in an empty folder, so this begins with nothing kept.
    settings: [exec.EnvVar { name: "XDG_STATE_HOME", value: "state" }],
  }

  :started(child) = exec.start("{program} {slab}", options) else panic("it didn't start")
  terminal = Exec.stream(child, :input) else panic("it has no terminal")
  var screen = tui.Pane.new(80, 24, 0)
  for (keys, text) in turns {
    terminal.add(keys.bytes)
    wait_for(terminal, edit screen, text)
  }

  terminal.add("q".bytes)

  // Read to the end, since it can't end while the terminal's buffer is full.
  while tasks.limit_waits(10s, () => terminal.next()) is not none {}
  if not exec.wait_for_end(child) is :exited(0) { panic("it didn't end cleanly") }
}

fn main() {
  play(1, [
    ("", "Long ago"),
    (" ", "In order of arrival"),
    ("\t\t[[ssssssss h", "could come next for Tallneck"),
    ("w dd w dd w dd w dd w dds ww ", "12/12 ✓"),
    ("\t\t[s ww aaas s a sss d s ddd w ", "10/10 ✓"),
    ("\taawwwwww ss a aass aw aa w aaww ", "The slab is explained!"),
    ("", "♪"),
    ("n", "No. 2"),
  ])
  play(Int.max_value(), [("", "No. 9223372036854775807")])
}
