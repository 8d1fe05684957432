import system { FakeDisk }
import extra/tui
import ./game { Action }
import ./player { Player }
import ./screen { Screen, message }

test "the arrows and w, a, s and d move the cursor" {
  var arrows = Player.new(1), letters = Player.new(1)
  start = arrows.game().cursor
  expect arrows.press("\x1b[B\x1b[B\x1b[C\x1b[C\x1b[A\x1b[D").runs()
    == letters.press("ssddwa").runs()
  expect arrows.game().cursor.spot == start.spot.ahead(:south_east, 1)
}

test "Tab and Shift-Tab choose an animal, and the brackets move it" {
  var player = Player.new(1)
  last = player.game().tracing.trails[2].animal
  _ = player.press("\t\x1b[Z\x1b[Z[[]")
  expect player.game().selected == 1 and player.game().trail().animal == last
}

test "n and p go to the next slab and back" {
  var player = Player.new(1)
  first = player.press(" ")
  expect player.press("n").text().contains("No. 2")
  expect player.press("p").runs() == first.runs()
}

test "q asks first if something couldn't be saved" {
  var player = Player.with_full_disk(1)
  before = player.press(" ")
  expect message(player.press("q")).starts_with("Quit?")
  expect player.press("n").runs() == before.runs() and not player.session.has_quit()
  _ = player.press(each("qy", "q\x03"))
  expect player.session.has_quit()
}

test "the guide is open at the first slab, and the key that closes it does nothing else" {
  var player = Player.start(FakeDisk.new(), 1)
  expect player.press("").text().contains("Long ago")
  expect player.press(" ").runs() == Player.new(1).press("").runs()
  expect player.press("?").text().contains("Long ago")
    and not Player.start(FakeDisk.new(), 2).app.is_guide_open
}

test "each key for changing trails does what README.md says" {
  (key, action) = each(
    (" ", Action.link(:last)),
    ("\r", Action.link(:last)),
    ("b", Action.link(:first)),
    ("f", Action.follow),
    ("\x7f", Action.unlink_last),
    ("x", Action.cut),
    ("t", Action.take_trail),
    ("u", Action.undo),
  )
  var player = Player.new(1)
  truth = player.truth()
  _ = player.trace(truth[0], 3)
  _ = player.trace(truth[1], 3)
  _ = player.press("[]")

  // The cursor is on a print of another trail, or on a free one.
  _ = player.go_to(truth[each(0, 2)].prints[1])
  var expected = copy player.game()
  expected.act(action)
  _ = player.press(key)
  expect player.game() == expected
}

test "q doesn't ask if all is saved, whether or not the slab is explained" {
  var player = Player.new(1)
  _ = if each(true, false) { player.solve() } else { player.press(" ") }
  _ = player.press("q")
  expect player.session.has_quit()
}

test "Shift-Tab and Ctrl-H close the guide, and answer the question on quitting" {
  var player = Player.with_full_disk(1)
  before = player.press(" ")
  _ = player.press(each("?", "q"))
  expect player.press(each("\x1b[Z", "\x08")).text() == before.text()
}

test "any key closes the guide or the question, and does nothing else" (key: tui.Key) {
  (opening, quitting) = each(("?", 'q'), ("q", 'y'))
  mods = each(tui.Mods.all)
  var player = Player.with_full_disk(1)
  _ = player.press(" ")
  before = player.app
  _ = player.press(opening)
  player.session.send_event(:key(key, mods))
  _ = player.press("")

  // These keys have a job of their own there.
  if (key, mods) == (:char(quitting), :plain) { return }
  if key is :char('c' | 'l' | 'z') and mods is :ctrl { return }
  expect not player.app.is_guide_open and not player.app.is_confirming_quit
  expect player.game() == before.game() and not player.session.has_quit()
}

test "Ctrl-C, Ctrl-L and Ctrl-Z are left to the terminal, in the guide and at the question" {
  var player = Player.with_full_disk(1)
  before = player.press(each(" ?", " q"))
  key = each("\x03", "\x0c", "\x1a")
  expect player.press(key).runs() == before.runs()
  expect player.session.has_quit() == (key == "\x03")
}

test "c starts over from the puzzle or the dance, and one u takes it all back" {
  var player = Player.new(1)
  fresh = player.game().tracing
  _ = if each(true, false) { player.solve() } else { player.press(" ]") }
  before = player.game().tracing
  expect Screen(player.press("c")).cards().map(card => (card.animal.species, card.linked))
    == [(:dasher, 0), (:hornface, 0), (:tallneck, 0)]
  expect player.game().tracing == fresh

  // Starting over twice is still one change.
  _ = player.press("cu")
  expect player.game().tracing == before
}

test "every page says what's not saved, and q tries again before it asks" {
  var player = Player.with_full_disk(1)
  _ = if each(true, false) { player.solve() } else { player.press(" ") }
  _ = player.press(each("", "?", "n", "l"))
  player.session.resize(each((80, 24), (104, 33), (40, 10)))
  expect player.press("").text().contains("not saved")
  player.disk.free_bytes = 1_000_000
  expect not player.press("q").text().contains("not saved") and player.session.has_quit()
}

test "the guide names f" {
  var player = Player.new(1)
  expect player.press("?").text().lines()[21].words().list()[..4] == ["f", "follow", "the", "gait"]
}

// Each key is followed by three tries at quitting, so a run has to be short.
type ShortRun = List<u8> where it.size <= 24

test "q quits unasked just when nothing would be lost, and otherwise says what" (
  choices: ShortRun,
  can_save: Bool,
) {
  var player = if can_save { Player.new(1) } else { Player.with_full_disk(1) }
  var wiped = Set<Int>()
  keys = ["c", "c", "c", " ", " ", "]", "n", "p", "s", "\t", "b", "f", "x", "t", "\x7f", "h", "u"]
  for key in [" "] + choices.map(choice => keys[choice % keys.size]) {
    before = copy player.game()
    said = message(player.press(key))
    if key == "c" and player.game().tracing != before.tracing { wiped.add(before.number) }
    if key is not "c" | "n" | "p" { _ = wiped.swap_remove(before.number) }
    is_wiped = wiped.has(player.game().number)
    expect said.contains("started over") == is_wiped

    for page in ["", "l", "?"] {
      var disk = FakeDisk.new()
      disk.free_bytes = player.disk.free_bytes
      var leaving = Player { app: player.app, session: ui.Session.new((80, 24)), disk }
      question = message(leaving.press("{page}q"))
      expect leaving.session.has_quit() == (can_save and not is_wiped)
      expect question.contains("started over") == is_wiped
      expect question.contains("couldn't be saved") == not can_save
    }
  }
}

test "on every page, Enter acts once, whether it's CR, LF or CR LF" (choices: List<(u8, Bool)>) {
  var usual = Player.with_full_disk(1), other = Player.with_full_disk(1)
  keys = ["\r", "\r", "\r", "\r", "\x7f", "l", "2", "?", "q", "?q", "z", "\x1b"]
  _ = (usual.press("]"), other.press("]"))
  for (choice, has_return) in choices {
    key = keys[choice % keys.size]
    if key != "\r" or has_return { _ = other.press(key) }
    if key == "\r" { _ = other.press("\n") }
    expect other.press("").text() == usual.press(key).text()
  }
}
