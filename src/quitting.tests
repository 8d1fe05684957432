// When q asks first, and what it says.
import system { FakeDisk }
import extra/term_ui as ui
import server/scenarios
import ./machine { kept_files, lay_tallneck, on_new_machine, press, quit, shows, start }
import ./player { Player }
import ./screen { cards, message }

test "q doesn't ask if all is saved, whether or not the slab is explained" {
  var player = Player.new(1)
  _ = if each(true, false) { player.solve() } else { player.press(" ") }
  _ = player.press("q")
  expect player.session.has_quit()
}

test "q asks first if something couldn't be saved" {
  var player = Player.with_full_disk(1)
  before = player.press(" ")
  expect message(player.press("q")).starts_with("Quit?")
  expect player.press("n").runs() == before.runs() and not player.session.has_quit()
  _ = player.press(each("qy", "q\x03"))
  expect player.session.has_quit()
}

test "q quits from the shelf, and staying comes back to it" {
  var player = Player.with_full_disk(1)
  before = player.press(" l")
  expect message(player.press("q")).starts_with("Quit?")
  expect player.press("\r").runs() == before.runs()
  player.disk.free_bytes = 1_000_000
  _ = player.press("q")
  expect player.session.has_quit()
}

test "every page says what's not saved, and q tries again before it asks" {
  var player = Player.with_full_disk(1)
  _ = if each(true, false) { player.solve() } else { player.press(" ") }
  _ = player.press(each("", "?", "n", "l"))
  player.session.resize(each((80, 24), (104, 33), (40, 10)))
  expect player.press("").text().contains("not saved")
  player.disk.free_bytes = 1_000_000
  expect not player.press("q").text().contains("not saved") and player.session.has_quit()
}

test "c says that u takes it back, and q asks until the next action" with scenarios {
  on_new_machine(() => {
    lay_tallneck()
    game = start("")
    said = "The slab was started over. Until you quit, u takes that back."
    expect message(press(game, "cc")) == said
    question = message(press(game, "q"))
    expect question.starts_with("Quit? This slab was started over")
      and not question.contains("save")
    expect message(press(game, "n")) == said and cards(press(game, "u")).has("Tallneck 11/12")
    quit(game)

    untouched = start("2")
    expect not shows(untouched, "c", "started over")
    quit(untouched)
  })
}

test "a c that only chooses the first animal changes nothing" with scenarios {
  on_new_machine(() => {
    game = start("1")
    expect shows(game, " \t", "▶ 2 Hornface")
    expect shows(game, "c", "▶ 1 Dasher") and not shows(game, "", "started over")
    expect message(press(game, "u")) == "There's nothing to undo."
    quit(game)
    expect kept_files().keys() == ["state/footprints/last-opened"]
  })
}

// Each key is followed by three tries at quitting, so a run has to be short.
type ShortRun = List<u8> where it.size <= 24

test "q quits unasked just when nothing would be lost, and otherwise says what" (
  choices: ShortRun,
  can_save: Bool,
) {
  var player = if can_save { Player.new(1) } else { Player.with_full_disk(1) }
  var wiped = Set<Int>()
  keys = ["c", "c", "c", " ", " ", "]", "n", "p", "s", "\t", "b", "f", "x", "t", "\x7f", "h", "u"]
  for key in [" "] + choices.map(choice => keys[choice % keys.size]) {
    before = copy player.game()
    said = message(player.press(key))
    if key == "c" and player.game().tracing != before.tracing { wiped.add(before.number) }
    if key is not "c" | "n" | "p" { _ = wiped.swap_remove(before.number) }
    is_wiped = wiped.has(player.game().number)
    expect said.contains("started over") == is_wiped

    for page in ["", "l", "?"] {
      var disk = FakeDisk.new()
      disk.free_bytes = player.disk.free_bytes
      var leaving = Player { app: player.app, session: ui.Session.new((80, 24)), disk }
      question = message(leaving.press("{page}q"))
      expect leaving.session.has_quit() == (can_save and not is_wiped)
      expect question.contains("started over") == is_wiped
      expect question.contains("couldn't be saved") == not can_save
    }
  }
}
