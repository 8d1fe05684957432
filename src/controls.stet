// What each key does, on each page.
import extra/term_ui as ui
import ./app { App }
import ./keys {
  is_any_key_pressed, is_backspace_pressed, is_enter_pressed, is_shift_tab_pressed, is_typed,
}
import ./stage

// While there's no room to draw the game, it waits, and all that the player can do is quit.
pub fn respond(edit app: App, has_room: Bool) {
  if app.is_confirming_quit {
    if is_typed('y') { ui.quit() }
    if is_any_key_pressed() { app.is_confirming_quit = false }
    return
  }

  if is_typed('q') { ask_to_quit(edit app) }
  if not has_room { return }

  if app.is_guide_open {
    if is_any_key_pressed() { app.is_guide_open = false }
    return
  }

  if app.shelf is not none {
    read_shelf_keys(edit app)
    return
  }

  if app.game().tracing.is_explained() { run_dance(edit app) } else { read_puzzle_keys(edit app) }

  if is_typed('c') { app.act(:start_over) }
  if is_typed('n') { app.turn_to(1) }
  if is_typed('p') { app.turn_to(-1) }
  if is_typed('l') { app.show_shelf() }
  if is_typed('?') { app.is_guide_open = true }
}

fn ask_to_quit(edit app: App) {
  app.save()
  if app.is_saved() and not app.game().is_started_over() {
    ui.quit()
  } else {
    app.is_confirming_quit = true
  }
}

fn read_puzzle_keys(edit app: App) {
  if ui.is_pressed(:up) or is_typed('w') { app.act(:move(:north)) }
  if ui.is_pressed(:left) or is_typed('a') { app.act(:move(:west)) }
  if ui.is_pressed(:down) or is_typed('s') { app.act(:move(:south)) }
  if ui.is_pressed(:right) or is_typed('d') { app.act(:move(:east)) }
  if ui.is_pressed(:tab) { app.act(:select_later(1)) }
  if is_shift_tab_pressed() { app.act(:select_later(-1)) }
  if is_typed(' ') or is_enter_pressed() { app.act(:link(:last)) }
  if is_typed('b') { app.act(:link(:first)) }
  if is_typed('f') { app.act(:follow) }
  if is_backspace_pressed() { app.act(:unlink_last) }
  if is_typed('x') { app.act(:cut) }
  if is_typed('t') { app.act(:take_trail) }
  if is_typed('[') { app.act(:arrive_later(-1)) }
  if is_typed(']') { app.act(:arrive_later(1)) }
  if is_typed('h') { app.act(:hint) }
  if is_typed('u') { app.act(:undo) }
}

fn run_dance(edit app: App) {
  if ui.every("dance", stage.tick) { app.game().dance_ticks += 1 }
  if is_typed('r') { app.game().dance_ticks = 0 }
  if app.game().can_undo() and is_typed('u') { app.act(:undo) }
}

fn read_shelf_keys(edit app: App) {
  edit listed = app.shelf else return
  if ui.is_pressed(:up) or is_typed('w') { listed.choose(-1) }
  if ui.is_pressed(:down) or is_typed('s') { listed.choose(1) }
  for digit in "0123456789".chars {
    if is_typed(digit) { listed.add_digit(digit) }
  }

  if is_backspace_pressed() { listed.erase_digit() }
  if is_enter_pressed() and listed.submit() is some(number) { app.open(number) }
  if ui.is_pressed(:escape) or is_typed('l') { app.shelf = none }
}
