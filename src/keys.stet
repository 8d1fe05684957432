// Which key was pressed, in whichever form the terminal sends it.
import bytes
import extra/term_ui as ui

pub fn is_typed(key: Char) -> Bool { ui.is_pressed(:char(key)) }

// Ctrl-J is a line feed, which tmux sends for the keypad's Enter.
pub fn is_enter_pressed() -> Bool {
  ui.is_pressed(:enter) or ui.is_pressed(:char('j'), mods: :ctrl)
}

// Some terminals send both for one Enter. Call this before any key is read.
pub fn drop_line_feed_after_return() {
  // The two keys come in separate passes, so the first has to be remembered. That's the terminal's
  // business and not App's, so term_ui keeps it, and it keeps a view's own state only as bytes.
  ui.with_state(
    "keys",
    "after return",
    false,
    bytes.try_decode<Bool>,
    bytes.encode_to<Bool>,
    (edit is_after_return) => {
      ui.intercept_keys(event => {
        is_dropped = is_after_return and event is :key(:char('j'), :ctrl)
        is_after_return = event is :key(:enter, _)
        is_dropped
      })
    },
  )
}

// Some terminals send Ctrl-H for this.
pub fn is_backspace_pressed() -> Bool {
  ui.is_pressed(:backspace) or ui.is_pressed(:char('h'), mods: :ctrl)
}

// The Linux console sends Alt-Tab for this.
pub fn is_shift_tab_pressed() -> Bool {
  ui.is_pressed(:tab, mods: :shift) or ui.is_pressed(:tab, mods: :alt)
}

// Ctrl-C, Ctrl-L and Ctrl-Z don't count, so that they still quit, redraw and suspend.
pub fn is_any_key_pressed() -> Bool {
  var is_pressed = false
  ui.on_event(event => {
    is_pressed = event is :key(_, _) and event is not :key(:char('c' | 'l' | 'z'), :ctrl)
    is_pressed
  })

  is_pressed
}
