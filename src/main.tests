// These tests run the real main on a fake terminal. Time is simulated, so waiting takes no time.
import sockets { FakeSignals }
import system { FakeDisk, FakeEnv, FakeLog, FakeStdin, FakeStdout }
import tasks
import unix { FakeTerminal }

with Env = FakeEnv { vars: Map.of_pairs([("XDG_STATE_HOME", "state")]) },
  Fs, Disk, FileInfo, FileControl = FakeDisk.new(),
  Log = FakeLog.new(),
  Signals = FakeSignals.new(),
  Stdin = FakeStdin { input: [], stays_open: true },
  Stdout, Console = FakeStdout.new(),
  Terminal = FakeTerminal.new()

test "q quits, and the terminal is put back" {
  // If the q were lost, the program would rightly keep running.
  run_as_written()
  Stdin.after(1s, "d")
  Stdin.after(2s, "q")
  expect main() == 0 and Terminal.mode is :normal
  expect Stdout.out.contains("Footprints in the Slab")
}

test "Ctrl-C isn't a success" {
  run_as_written()
  Stdin.after(1s, "\x03")
  expect main() == 130
}

test "the terminal is put back after SIGTERM" {
  run_as_written()  // If the signal were lost, the program would rightly keep running.
  Signals.after(1s, :term)
  _ = main()
  expect Terminal.mode is :normal and Signals.exit_signal == :term
}

test "it says so if there's no terminal" {
  Terminal.attached = false
  expect main() == 1 and Log.lines.any(line => line.contains("can't use the terminal"))
  expect Fs.files.is_empty() and not Fs.is_folder("state")
}

test "it begins at the slab that's named, and says how to come back if it couldn't save" {
  run_as_written()
  is_full = each(true, false)
  if is_full { Fs.free_bytes = 0 }
  Env.arguments = ["12"]
  Stdin.after(1s, " nqy")
  expect main() == 0
  expect Stdout.out.contains("No. 12") and Stdout.out.contains("run: footprints 13") == is_full
}

test "a save that failed is tried again, however the game is ended" {
  run_as_written()
  Env.arguments = ["2"]
  Fs.free_bytes = 0
  Stdin.after(1s, " ")
  match each(0..4) {
    0 => Stdin.after(3s, "q")
    1 => Stdin.after(3s, "\x03")
    2 => Signals.after(3s, :hup)
    else => Signals.after(3s, :term)
  }

  _ = tasks.all(
    () => main(),
    () => {
      _ = tasks.sleep(2s)
      Fs.free_bytes = 1_000_000
    },
  )
  expect Stdout.out.contains("not saved") and not Stdout.out.contains("To come back")
  expect App.new(2).game().tracing.linked_count() == 1
}

test "with no number, it begins at the slab that was opened last" {
  run_as_written()
  (keys, last) = each(("q", 12), ("nq", 13), ("npp\x03", 11))
  Env.arguments = ["12"]
  Stdin.after(1s, keys)
  _ = main()

  Stdout.out.clear()
  Env.arguments = []
  Stdin.after(1s, "q")
  expect main() == 0 and Stdout.out.contains("No. {last}")
}

test "a slab's number has to be 1 or more" {
  Env.arguments = [each("0", "-1", "two", "99999999999999999999")]
  expect main() == 2
}

test "colors are used only if the terminal has enough of them" {
  run_as_written()
  name = each("xterm", "xterm-256color")
  Env.vars["TERM"] = name
  Stdin.after(1s, " q")
  expect main() == 0
  expect Stdout.out.contains("48;5;") == (name != "xterm") and not Stdout.out.contains("41m")
}

test "Backspace unlinks on a terminal that sends it as Ctrl-H" {
  run_as_written()
  Stdin.after(1s, "  ")
  Stdin.after(2s, "\x08")
  Stdin.after(3s, "q")
  expect main() == 0
  (_, some(after_link)) = Stdout.out.cut_bytes("1/8") else panic("nothing was linked")
  expect after_link.contains("0/8")
}

test "Shift-Tab chooses the previous animal on the Linux console, which sends it as Esc and Tab" {
  run_as_written()
  Stdin.after(1s, " ")
  Stdin.after(2s, "\x1b\t")
  Stdin.after(3s, "q")
  expect main() == 0
  expect Stdout.out.contains("▶ 3") and not Stdout.out.contains("▶ 2")
}

// Returns all that's drawn when this key is pressed on the first slab, with a trail begun.
fn drawn_with(key: Str) -> List<u8> {
  Stdout.out.clear()
  Fs.files.clear()
  Stdin.after(1s, "  sss")
  Stdin.after(2s, key)
  Stdin.after(3s, "\x03")
  _ = main()
  Stdout.out
}

// The forms are those of terminfo's xterm, vt100 and linux, and tmux's for the keypad's Enter.
test "a key does the same, in whichever form the terminal sends it" {
  run_as_written()
  (usual, other) = each(
    ("\x1b[A", "\x1bOA"),
    ("\x1b[B", "\x1bOB"),
    ("\x1b[C", "\x1bOC"),
    ("\x1b[D", "\x1bOD"),
    ("\r", "\x1bOM"),
    ("\r", "\n"),
    ("\x7f", "\x08"),
    ("\x1b[Z", "\x1b\t"),
  )
  expected = drawn_with(usual)
  expect expected != drawn_with("z")
  is_same = drawn_with(other) == expected
  expect is_same
}
