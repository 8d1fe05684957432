// What the screen shows, and what each key does.
import extra/term_ui as ui
import extra/tui { Frame }
import ./board
import ./game { Game }
import ./layout { Layout }
import ./palette

pub fn show(edit game: Game) {
  read_keys(edit game)
  ui.canvas((edit frame) => draw(edit frame, game))
}

fn read_keys(edit game: Game) {
  if ui.is_pressed(:up) or is_typed('w') { game.move_cursor(:north) }
  if ui.is_pressed(:left) or is_typed('a') { game.move_cursor(:west) }
  if ui.is_pressed(:down) or is_typed('s') { game.move_cursor(:south) }
  if ui.is_pressed(:right) or is_typed('d') { game.move_cursor(:east) }
  if is_typed('q') { ui.quit() }
}

fn is_typed(key: Char) -> Bool { ui.is_pressed(:char(key)) }

fn draw(edit frame: Frame, game: Game) {
  for row in 0..frame.rows { frame.put(0, row, " ".repeat(frame.columns), palette.plain) }
  at = Layout.fit(frame.columns, frame.rows) else {
    frame.put(0, 0, "The slab needs {layout.min_columns} by {layout.min_rows}.", palette.plain)
    frame.put(0, 1, "Enlarge the window.", palette.plain)
    return
  }

  frame.put(at.left + 1, at.top, "Footprints in the Slab", palette.strong)
  frame.put(at.left + 25, at.top, "No. {game.number}", palette.muted)
  board.draw(edit frame, at, game)
}
