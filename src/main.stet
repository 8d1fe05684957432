// footprints [SLAB]
//
// Runs the puzzle on the terminal until the player quits.
import cli
import io
import screen_io { ScreenIo }
import terminal
import extra/term_ui as ui
import ./app { App }
import ./quarry { SlabNumber }
import ./store
import ./view

// Divide fossil footprints among the animals that made them, and then watch them dance.
data Options {
  slab: SlabNumber?,  // the slab to begin with, if not the one that was opened last
}

Options is cli.Cli { slab as "SLAB" }

// How long the program has to finish after a signal such as SIGTERM.
const time_to_stop = 5s

// Among 16 colors, the mud and several things on it are all the same red, so none are used.
fn screen_options() -> ui.Options {
  palette = ScreenIo.palette()
  ui.Options { uses_mouse: false, palette: if palette is :ansi16 { :no_color } else { palette } }
}

// How a sitting ended, and on which slab.
data Parting { ending: ui.Ending, number: SlabNumber, is_saved: Bool }

// Takes over the terminal, runs the view until it ends, and then puts the terminal back.
fn run_on_screen(number: SlabNumber) -> Parting {
  (parting, received) = terminal.full_screen(time_to_stop, screen => with ScreenIo = screen.io() {
    // This waits until now, since a game that gets no terminal has opened nothing.
    var app = App.new(number)
    app.mark_opened()
    ending = ui.run(
      edit app,
      screen_options(),
      (edit draft, edit provider) => with ui.View = edit provider { view.show(edit draft) },
    )

    // A signal cancels this task, and a save then works only as a cleanup.
    as_cleanup(() => app.save())
    Parting { ending, number: app.game().number, is_saved: app.is_saved() }
  })

  // If a signal stopped the program, it exits by that signal once main has returned.
  if received is some(signal) { Signals.exit_with_signal(signal) }
  parting
}

fn main() -> u8 {
  options = cli.read<Options>("footprints") catch e { return cli.report(e) }
  parting = run_on_screen(options.slab else store.last_opened() else 1) catch e {
    return io.report(1, "footprints: can't use the terminal: {e}")
  }

  if not parting.is_saved {
    Console.print("To come back to this slab, run: footprints {parting.number}")
  }

  match parting.ending {
    :quit => 0
    :interrupted => 130  // as a shell reports Ctrl-C
  }
}
