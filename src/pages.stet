// Draws the whole screen: the title, the page that's showing, its message and its row of keys.
import extra/tui { Frame, Style }
import ./app { App }
import ./board
import ./field_notes
import ./game { Game }
import ./guide
import ./layout { Layout }
import ./palette
import ./rules
import ./shelf { Shelf }
import ./shelf_page
import ./stage
import ./wording

pub fn draw(edit frame: Frame, app: App) {
  game = app.game()
  clear(edit frame, 0)
  at = Layout.fit(frame.columns, frame.rows) else return draw_too_small(edit frame, app)

  frame.put(at.left + 1, at.top, "Footprints in the Slab", palette.strong)
  frame.put(at.left + 25, at.top, "No. {game.number}", palette.muted)
  if not app.is_saved() {
    frame.put(at.notes_left(), at.top, wording.not_saved, palette.warning)
  }

  if app.is_guide_open {
    guide.draw(edit frame, at)
    draw_keys(edit frame, at, [("any key", "to the slab"), ("?", "shows this page again")])
  } else if app.shelf is some(listed) {
    draw_shelf(edit frame, at, listed)
  } else if game.tracing.is_explained() {
    draw_dance(edit frame, at, game)
  } else {
    draw_puzzle(edit frame, at, game)
  }

  if app.is_confirming_quit {
    clear(edit frame, at.message_top())
    question = wording.quit_question(app.is_saved(), game.is_started_over())
    draw_message(edit frame, at, question, palette.warning)
    draw_keys(edit frame, at, [("y", "quit"), ("any other key", "stay")])
  }
}

// Blanks the screen from this row down.
fn clear(edit frame: Frame, top: Int) {
  for row in top..frame.rows { frame.put(0, row, " ".repeat(frame.columns), palette.plain) }
}

fn draw_too_small(edit frame: Frame, app: App) {
  frame.put(0, 0, wording.needs_room, palette.plain)
  advice = if app.is_confirming_quit { wording.quit_question_briefly } else { wording.enlarge }
  frame.put(0, 1, advice, palette.plain)
  if not app.is_saved() { frame.put(0, 2, wording.not_saved, palette.warning) }
  if app.game().is_started_over() {
    frame.put(0, 3, wording.started_over_briefly, palette.warning)
  }
}

fn draw_shelf(edit frame: Frame, at: Layout, listed: Shelf) {
  shelf_page.draw(edit frame, at, listed)
  if listed.is_refused {
    draw_message(edit frame, at, wording.no_such_slab, palette.warning)
  } else {
    draw_message(edit frame, at, wording.typed_number(listed.typed), palette.plain)
  }

  draw_keys(edit frame, at, [("↑ ↓", "choose"), ("Enter", "open"), ("Esc", "back"), ("q", "quit")])
}

fn draw_dance(edit frame: Frame, at: Layout, game: Game) {
  proved require rules.is_explanation(game.tracing.trails, game.tracing.slab)

  figure = stage.draw(edit frame, at, game.tracing, game.dance_ticks)
  draw_message(edit frame, at, wording.caption(figure), palette.strong)
  var keys: List<(Str, Str)> = [("n", "next slab"), ("r", "from the top"), ("c", "start over")]
  if game.can_undo() { keys.push(("u", "back to the slab")) }
  keys.push(("q", "quit"))
  draw_keys(edit frame, at, keys)
}

fn draw_puzzle(edit frame: Frame, at: Layout, game: Game) {
  proved require not rules.is_explanation(game.tracing.trails, game.tracing.slab)

  board.draw(edit frame, at, game)
  field_notes.draw(edit frame, at, game.tracing.trails, game.selected)
  if game.notice is some(notice) {
    is_good_news = notice is :followed(outcome) and outcome.linked_count > 0
    style = if is_good_news { palette.advice } else { palette.warning }
    draw_message(edit frame, at, wording.notice(notice, game.trail()), style)
  } else if game.hint is some(hint) {
    draw_message(edit frame, at, wording.hint(game, hint), palette.advice)
  } else if game.tracing.has_every_print() {
    draw_message(edit frame, at, wording.not_explained, palette.advice)
  } else {
    draw_message(edit frame, at, wording.cursor(game), palette.plain)
  }

  draw_keys(edit frame, at, [
    ("Space", "link"),
    ("Bksp", "unlink"),
    ("Tab", "animal"),
    ("[ ]", "order"),
    ("h", "hint"),
    ("?", "help"),
    ("q", "quit"),
  ])
}

fn draw_message(edit frame: Frame, at: Layout, text: Str, style: Style) {
  for row, runs in tui.wrap([tui.Run { text, style }], at.width() - 2) {
    frame.put_row(at.left + 1, at.message_top() + row, runs)
  }
}

fn draw_keys(edit frame: Frame, at: Layout, keys: [(Str, Str)]) {
  frame.put(at.left + 1, at.keys_top(), "", palette.plain)
  for (key, meaning) in keys {
    frame.append(key, palette.strong)
    frame.append(" {meaning}   ", palette.muted)
  }
}
