// footprints [SLAB]
//
// Runs the puzzle on the terminal until the player quits.
import cli
import io
import screen_io { ScreenIo }
import terminal
import extra/term_ui as ui
import ./app { App }
import ./quarry { SlabNumber }
import ./store
import ./view

// Divide fossil footprints among the animals that made them, and then watch them dance.
data Options {
  slab: SlabNumber?,  // the slab to begin with, if not the one that was opened last
}

Options is cli.Cli { slab as "SLAB" }

// How long the program has to finish after a signal such as SIGTERM.
const time_to_stop = 5s

// Among 16 colors, the mud and several things on it are all the same red, so none are used.
fn screen_options() -> ui.Options {
  palette = ScreenIo.palette()
  ui.Options { uses_mouse: false, palette: if palette is :ansi16 { :no_color } else { palette } }
}

// Takes over the terminal, runs the view until it ends, and then puts the terminal back.
fn run_on_screen(edit app: App) -> ui.Ending {
  (ending, received) = terminal.full_screen(time_to_stop, screen => with ScreenIo = screen.io() {
    // This waits until now, since a game that gets no terminal has opened nothing.
    app.mark_opened()
    reason = ui.run(
      edit app,
      screen_options(),
      (edit draft, edit provider) => with ui.View = edit provider { view.show(edit draft) },
    )

    // A signal cancels this task, and a save then works only as a cleanup.
    as_cleanup(() => app.save())
    reason
  })

  // If a signal stopped the program, it exits by that signal once main has returned.
  if received is some(signal) { Signals.exit_with_signal(signal) }
  ending
}

fn main() -> u8 {
  options = cli.read<Options>("footprints") catch e { return cli.report(e) }
  var app = App.new(options.slab else store.last_opened() else 1)
  ending = run_on_screen(edit app) catch e {
    return io.report(1, "footprints: can't use the terminal: {e}")
  }

  if not app.is_saved() {
    Console.print("To come back to this slab, run: footprints {app.game.number}")
  }

  match ending {
    :quit => 0
    :interrupted => 130  // as a shell reports Ctrl-C
  }
}
