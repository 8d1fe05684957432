// What the screen shows, and what each key does.
import bytes
import extra/term_ui as ui
import extra/tui { Frame, Style }
import ./app { App }
import ./board
import ./field_notes
import ./game { Game }
import ./guide
import ./layout { Layout }
import ./palette
import ./rules
import ./shelf { Shelf }
import ./shelf_page
import ./stage
import ./wording

pub fn show(edit app: App) {
  drop_line_feed_after_return()
  ui.with_size((columns, rows) => {
    respond(edit app, has_room: Layout.fit(columns, rows) is not none)
    ui.canvas((edit frame) => draw(edit frame, app))
  })
}

// While there's no room to draw the game, it waits, and all that the player can do is quit.
fn respond(edit app: App, has_room: Bool) {
  if app.is_confirming_quit {
    if is_typed('y') { ui.quit() }
    if is_any_key_pressed() { app.is_confirming_quit = false }
    return
  }

  if is_typed('q') { ask_to_quit(edit app) }
  if not has_room { return }

  if app.is_guide_open {
    if is_any_key_pressed() { app.is_guide_open = false }
    return
  }

  if app.shelf is not none {
    read_shelf_keys(edit app)
    return
  }

  if app.game().tracing.is_explained() { run_dance(edit app) } else { read_keys(edit app) }

  if is_typed('c') { app.act(:start_over) }
  if is_typed('n') { app.turn_to(1) }
  if is_typed('p') { app.turn_to(-1) }
  if is_typed('l') { app.show_shelf() }
  if is_typed('?') { app.is_guide_open = true }
}

fn ask_to_quit(edit app: App) {
  app.save()
  if app.is_saved() and not app.game().is_started_over() {
    ui.quit()
  } else {
    app.is_confirming_quit = true
  }
}

fn read_keys(edit app: App) {
  if ui.is_pressed(:up) or is_typed('w') { app.act(:move(:north)) }
  if ui.is_pressed(:left) or is_typed('a') { app.act(:move(:west)) }
  if ui.is_pressed(:down) or is_typed('s') { app.act(:move(:south)) }
  if ui.is_pressed(:right) or is_typed('d') { app.act(:move(:east)) }
  if ui.is_pressed(:tab) { app.act(:select_later(1)) }
  if is_shift_tab_pressed() { app.act(:select_later(-1)) }
  if is_typed(' ') or is_enter_pressed() { app.act(:link(:last)) }
  if is_typed('b') { app.act(:link(:first)) }
  if is_typed('f') { app.act(:follow) }
  if is_backspace_pressed() { app.act(:unlink_last) }
  if is_typed('x') { app.act(:cut) }
  if is_typed('t') { app.act(:take_trail) }
  if is_typed('[') { app.act(:arrive_later(-1)) }
  if is_typed(']') { app.act(:arrive_later(1)) }
  if is_typed('h') { app.act(:hint) }
  if is_typed('u') { app.act(:undo) }
}

fn run_dance(edit app: App) {
  if ui.every("dance", stage.tick) { app.game().dance_ticks += 1 }
  if is_typed('r') { app.game().dance_ticks = 0 }
  if app.game().can_undo() and is_typed('u') { app.act(:undo) }
}

fn read_shelf_keys(edit app: App) {
  edit listed = app.shelf else return
  if ui.is_pressed(:up) or is_typed('w') { listed.choose(-1) }
  if ui.is_pressed(:down) or is_typed('s') { listed.choose(1) }
  for digit in "0123456789".chars {
    if is_typed(digit) { listed.add_digit(digit) }
  }

  if is_backspace_pressed() { listed.erase_digit() }
  if is_enter_pressed() and listed.submit() is some(number) { app.open(number) }
  if ui.is_pressed(:escape) or is_typed('l') { app.shelf = none }
}

fn is_typed(key: Char) -> Bool { ui.is_pressed(:char(key)) }

// Ctrl-J is a line feed, which tmux sends for the keypad's Enter.
fn is_enter_pressed() -> Bool {
  ui.is_pressed(:enter) or ui.is_pressed(:char('j'), mods: :ctrl)
}

// Some terminals send both for one Enter.
fn drop_line_feed_after_return() {
  ui.with_state(
    "keys",
    "after return",
    false,
    bytes.try_decode<Bool>,
    bytes.encode_to<Bool>,
    (edit is_after_return) => {
      ui.intercept_keys(event => {
        is_dropped = is_after_return and event is :key(:char('j'), :ctrl)
        is_after_return = event is :key(:enter, _)
        is_dropped
      })
    },
  )
}

// Some terminals send Ctrl-H for this.
fn is_backspace_pressed() -> Bool {
  ui.is_pressed(:backspace) or ui.is_pressed(:char('h'), mods: :ctrl)
}

// The Linux console sends Alt-Tab for this.
fn is_shift_tab_pressed() -> Bool {
  ui.is_pressed(:tab, mods: :shift) or ui.is_pressed(:tab, mods: :alt)
}

// Ctrl-C, Ctrl-L and Ctrl-Z don't count, so that they still quit, redraw and suspend.
fn is_any_key_pressed() -> Bool {
  var is_pressed = false
  ui.on_event(event => {
    is_pressed = event is :key(_, _) and event is not :key(:char('c' | 'l' | 'z'), :ctrl)
    is_pressed
  })

  is_pressed
}

fn draw(edit frame: Frame, app: App) {
  game = app.game()
  clear(edit frame, 0)
  at = Layout.fit(frame.columns, frame.rows) else {
    frame.put(0, 0, "The slab needs {layout.min_columns} by {layout.min_rows}.", palette.plain)
    frame.put(
      0,
      1,
      if app.is_confirming_quit { "Press y to quit." } else { "Enlarge the window." },
      palette.plain,
    )
    if not app.is_saved() { frame.put(0, 2, wording.not_saved, palette.warning) }
    if game.is_started_over() {
      frame.put(0, 3, wording.started_over_briefly, palette.warning)
    }

    return
  }

  frame.put(at.left + 1, at.top, "Footprints in the Slab", palette.strong)
  frame.put(at.left + 25, at.top, "No. {game.number}", palette.muted)
  if not app.is_saved() {
    frame.put(at.notes_left(), at.top, wording.not_saved, palette.warning)
  }

  if app.is_guide_open {
    guide.draw(edit frame, at)
    draw_keys(edit frame, at, [("any key", "to the slab"), ("?", "shows this page again")])
  } else if app.shelf is some(listed) {
    draw_shelf(edit frame, at, listed)
  } else if game.tracing.is_explained() {
    draw_dance(edit frame, at, game)
  } else {
    draw_puzzle(edit frame, at, game)
  }

  if app.is_confirming_quit {
    clear(edit frame, at.message_top())
    question = wording.quit_question(app.is_saved(), game.is_started_over())
    draw_message(edit frame, at, question, palette.warning)
    draw_keys(edit frame, at, [("y", "quit"), ("any other key", "stay")])
  }
}

// Blanks the screen from this row down.
fn clear(edit frame: Frame, top: Int) {
  for row in top..frame.rows { frame.put(0, row, " ".repeat(frame.columns), palette.plain) }
}

fn draw_shelf(edit frame: Frame, at: Layout, listed: Shelf) {
  shelf_page.draw(edit frame, at, listed)
  if listed.is_refused {
    draw_message(edit frame, at, wording.no_such_slab, palette.warning)
  } else {
    draw_message(edit frame, at, wording.typed_number(listed.typed), palette.plain)
  }

  draw_keys(edit frame, at, [("↑ ↓", "choose"), ("Enter", "open"), ("Esc", "back"), ("q", "quit")])
}

fn draw_dance(edit frame: Frame, at: Layout, game: Game) {
  proved require rules.is_explanation(game.tracing.trails, game.tracing.slab)

  figure = stage.draw(edit frame, at, game.tracing, game.dance_ticks)
  draw_message(edit frame, at, wording.caption(figure), palette.strong)
  var keys: List<(Str, Str)> = [("n", "next slab"), ("r", "from the top"), ("c", "start over")]
  if game.can_undo() { keys.push(("u", "back to the slab")) }
  keys.push(("q", "quit"))
  draw_keys(edit frame, at, keys)
}

fn draw_puzzle(edit frame: Frame, at: Layout, game: Game) {
  proved require not rules.is_explanation(game.tracing.trails, game.tracing.slab)

  board.draw(edit frame, at, game)
  field_notes.draw(edit frame, at, game.tracing.trails, game.selected)
  if game.notice is some(notice) {
    is_good_news = notice is :followed(outcome) and outcome.linked_count > 0
    style = if is_good_news { palette.advice } else { palette.warning }
    draw_message(edit frame, at, wording.notice(notice, game.trail()), style)
  } else if game.hint is some(hint) {
    draw_message(edit frame, at, wording.hint(game, hint), palette.advice)
  } else if game.tracing.has_every_print() {
    draw_message(edit frame, at, wording.not_explained, palette.advice)
  } else {
    draw_message(edit frame, at, wording.cursor(game), palette.plain)
  }

  draw_keys(edit frame, at, [
    ("Space", "link"),
    ("Bksp", "unlink"),
    ("Tab", "animal"),
    ("[ ]", "order"),
    ("h", "hint"),
    ("?", "help"),
    ("q", "quit"),
  ])
}

fn draw_message(edit frame: Frame, at: Layout, text: Str, style: Style) {
  for row, runs in tui.wrap([tui.Run { text, style }], at.width() - 2) {
    frame.put_row(at.left + 1, at.message_top() + row, runs)
  }
}

fn draw_keys(edit frame: Frame, at: Layout, keys: [(Str, Str)]) {
  frame.put(at.left + 1, at.keys_top(), "", palette.plain)
  for (key, meaning) in keys {
    frame.append(key, palette.strong)
    frame.append(" {meaning}   ", palette.muted)
  }
}
