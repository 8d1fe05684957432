// What the game shows and does while the terminal is too small for it.
import system { FakeDisk }
import ./player { Player }
import ./screen { message }

test "a screen of any size can be drawn, and one that's too small says so" (columns: u8, rows: u8) {
  var player = Player.new(1)
  player.session.resize((Int(columns), Int(rows)))
  expect player.press("").text().contains("Footprints") == (columns >= 80 and rows >= 24)
}

test "keys don't close the guide or link a print while the screen is too small to show them" {
  var player = Player.start(FakeDisk.new(), 1)
  player.session.resize((79, 24))
  _ = player.press("\r\r")
  player.session.resize((80, 24))
  expect player.press("").text().contains("Long ago")
  expect player.game().tracing.linked_count() == 0
}

test "on a screen that's too small, no key but q changes anything" {
  var player = Player.new(1)
  _ = if each(true, false) { player.solve() } else { player.press(each(" ", " ?", "n p", " l7")) }
  _ = player.watch(1)
  before = player.app
  player.session.resize(each((79, 24), (80, 23)))
  ascii = List.filled_by(128, code => "{Char(u8(code))}")
  for key in ascii + ["\x1b[A", "\x1b[B", "\x1b[C", "\x1b[D", "\x1b[Z"] {
    // Ctrl-C and Ctrl-Z still quit and suspend.
    if key is "q" | "\x03" | "\x1a" { continue }
    _ = player.press(key)
    expect player.app == before
  }

  // The keys work again as soon as there's room.
  player.session.resize((80, 24))
  _ = player.press(if before.shelf is none { "n" } else { "l" })
  expect player.app != before
}

test "q quits from a screen that's too small" {
  var player = Player.new(1)
  player.session.resize((40, 10))
  _ = player.press("q")
  expect player.session.has_quit()
}

test "q asks first in the guide too, and on a screen that's too small" {
  var player = Player.with_full_disk(1)
  expect message(player.press(" ?q")).starts_with("Quit?")
  player.session.resize((40, 10))
  expect player.press("").text().contains("Press y to quit.") and not player.session.has_quit()
  expect player.press("n").text().contains("Enlarge the window.")
}

test "q says why it asks after c, even on a screen that's too small" {
  var player = Player.new(1)
  _ = player.solve()
  expect message(player.press("c")).contains("started over")
  player.session.resize((40, 10))
  expect player.press("q").text().contains("started over") and not player.session.has_quit()
  _ = player.press("y")
  expect player.session.has_quit()
}
