import server/scenarios
import ./machine { choose, on_new_machine, press, shows, start }
import ./places { keys_to, keys_to_link }
import ./player { Player }
import ./screen { message, shelf_lines }

test "the shelf lists what this sitting has done, whether or not it could be saved" {
  var player = if each(true, false) { Player.new(1) } else { Player.with_full_disk(1) }
  _ = player.solve()
  expect shelf_lines(player.press("n n]nl")) == [
    "The shelf: 1 star",
    "Slab 1 30/30 ★",
    "Slab 2 1/37",
    "▶ Slab 4 0/{player.game().tracing.slab.prints.size}",
  ]
}

test "the list scrolls, so that the chosen row is always shown among its neighbors" {
  var player = Player.new(1)
  _ = player.press("{" n".repeat(39)}l")
  (size, height) = each(((80, 24), 16), ((104, 33), 25))
  player.session.resize(size)
  (up, down) = each(("w", "s"), ("\x1b[A", "\x1b[B"))
  var chosen = 40
  for key in List.filled(39, up) + List.filled(39, down) {
    chosen += if key == up { -1 } else { 1 }
    rows = copy shelf_lines(player.press(key))[1..]
    at = rows.find_where(row => row.starts_with("▶")) else panic("no row is chosen")
    expect rows.size == height
    for index, row in rows {
      expect row.trim_prefix("▶ ").starts_with("Slab {chosen + index - at} ")
    }
  }
}

test "Esc or l goes back with nothing changed, and any hint still showing" {
  var player = Player.new(2)
  _ = if each(true, false) { player.solve() } else { player.press("n p h") }
  shown = player.press("")
  (before, files) = (player.app, player.disk.files)
  _ = player.press("ls12 cuxnph[?")
  expect player.press(each("\x1b", "l")).runs() == shown.runs()
  expect player.app == before and player.disk.files == files
}

test "Enter on the open slab goes back to it, with its undo" {
  var player = Player.new(2)
  before = player.press(" ")
  expect player.press(each("l\r", "l2\r")).runs() == before.runs() and player.game().can_undo()
}

test "the digits are shown as they're typed and erased, however many there are" {
  var player = Player.new(1)
  expect message(player.press("l1234567890{each("\x7f", "\x08")}")) == "Open slab: 123456789"
  expect message(player.press("{"1".repeat(200)}2")) == "Open slab: …{"1".repeat(59)}2"
  expect message(player.press("\r")).starts_with("No slab has that number.")
  expect player.press("7\r").text().contains("No. 7") and player.app.shelf is none
}

test "the shelf opens a row or a number" with scenarios {
  on_new_machine(() => {
    game = start("2")
    choose(game, :dasher)
    _ = press(game, "{keys_to_link(2, [:at(1, 9), :at(3, 7)])}nnn")
    expect shelf_lines(press(game, "l")) == ["The shelf: 0 stars", "Slab 2 2/37", "▶ Slab 5 0/49"]
    expect shows(game, "\x1b[A\r", "No. 2\n")
    expect shows(game, "u{keys_to(2, :at(1, 9))}", "It's print 1 of Dasher's trail.")
    expect not shows(game, keys_to(2, :at(3, 7)), "It's print")
    expect shows(game, "l24\r", "No. 24")
    expect shows(game, "l0\r", "No slab has that number.")
    expect not shows(game, "9223372036854775808", "No slab has that number.")
    expect shows(game, "\r", "No slab has that number.") and shows(game, "", "No. 24")
  })
}
