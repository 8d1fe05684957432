// A Session runs the view with no terminal.
import ./quarry { SlabNumber }

type Player { game: Game, session: ui.Session }

fn Player.new(number: SlabNumber) -> Player {
  Player { game: Game.new(number), session: ui.Session.new((80, 24)) }
}

// Returns the frame that's shown after these keys.
fn Player.press(edit self, keys: Str) -> Frame {
  @session.send_keys(keys)
  @session.render((edit provider) => with ui.View = edit provider { show(edit @game) })
}

test "every print is on the screen, even one that's covered" {
  var player = Player.new(each(1, 7))
  slab_rows = player.press("")
    .text()
    .lines()[2..20]
    .map(line => line.char_list().first_items(52).count(c => "↑↗→↘↓↙←↖".char_list().has(c)))
  expect slab_rows.sum() == player.game.tracing.slab.prints.size
}

test "the arrows and w, a, s and d move the cursor" {
  var arrows = Player.new(1), letters = Player.new(1)
  start = arrows.game.cursor
  expect arrows.press("\x1b[B\x1b[B\x1b[C\x1b[C\x1b[A\x1b[D").runs()
    == letters.press("ssddwa").runs()
  expect arrows.game.cursor.spot == start.spot.ahead(:south_east, 1)
}

test "a screen of any size can be drawn, and one that's too small says so" (columns: u8, rows: u8) {
  var player = Player.new(1)
  player.session.resize((Int(columns), Int(rows)))
  expect player.press("").text().contains("Footprints") == (columns >= 80 and rows >= 24)
}

test "Tab and Shift-Tab choose an animal, and the brackets move it" {
  var player = Player.new(1)
  last = player.game.tracing.trails[2].animal
  _ = player.press("\t\x1b[Z\x1b[Z[[]")
  expect player.game.selected == 1 and player.game.trail().animal == last
}
