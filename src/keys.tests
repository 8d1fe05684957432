// Which keys count as which. main.tests has the bytes that each kind of terminal sends for them.
import extra/tui
import server/scenarios
import ./machine { on_new_machine, press, start }
import ./places { keys_to }
import ./player { Player }
import ./screen { cards }

test "on every page, Enter acts once, whether it's CR, LF or CR LF" (choices: List<(u8, Bool)>) {
  var usual = Player.with_full_disk(1), other = Player.with_full_disk(1)
  keys = ["\r", "\r", "\r", "\r", "\x7f", "l", "2", "?", "q", "?q", "z", "\x1b"]
  _ = (usual.press("]"), other.press("]"))
  for (choice, has_return) in choices {
    key = keys[choice % keys.size]
    if key != "\r" or has_return { _ = other.press(key) }
    if key == "\r" { _ = other.press("\n") }
    expect other.press("").text() == usual.press(key).text()
  }
}

test "a line feed is Enter, unless it follows a carriage return" with scenarios {
  enter = each("\n", "\r\n")
  on_new_machine(() => {
    opened = press(start("5"), "l24{enter}")
    expect opened.text().contains("No. 24")
      and cards(opened).count(card => card.contains(" 0/")) == 5
    expect cards(press(start("1"), " {keys_to(1, :at(10, 1))}\n")).has("Dasher 1/8")
  })
}

test "any key closes the guide or the question, and does nothing else" (key: tui.Key) {
  (opening, quitting) = each(("?", 'q'), ("q", 'y'))
  mods = each(tui.Mods.all)
  var player = Player.with_full_disk(1)
  _ = player.press(" ")
  before = player.app
  _ = player.press(opening)
  player.session.send_event(:key(key, mods))
  _ = player.press("")

  // These keys have a job of their own there.
  if (key, mods) == (:char(quitting), :plain) { return }
  if key is :char('c' | 'l' | 'z') and mods is :ctrl { return }
  expect not player.app.is_guide_open and not player.app.is_confirming_quit
  expect player.game() == before.game() and not player.session.has_quit()
}

test "Shift-Tab and Ctrl-H close the guide, and answer the question on quitting" {
  var player = Player.with_full_disk(1)
  before = player.press(" ")
  _ = player.press(each("?", "q"))
  expect player.press(each("\x1b[Z", "\x08")).text() == before.text()
}

test "Ctrl-C, Ctrl-L and Ctrl-Z are left to the terminal, in the guide and at the question" {
  var player = Player.with_full_disk(1)
  before = player.press(each(" ?", " q"))
  key = each("\x03", "\x0c", "\x1a")
  expect player.press(key).runs() == before.runs()
  expect player.session.has_quit() == (key == "\x03")
}
