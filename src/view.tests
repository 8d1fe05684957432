import system { FakeDisk }
import extra/tui
import ./dance
import ./game { Action }
import ./player { Player }
import ./screen { Screen, message }
import ./slab
import ./stage
import ./wording

test "every print is on the screen, even one that's covered" {
  var player = Player.new(each(1, 7))
  slab_rows = player.press("")
    .text()
    .lines()[2..20]
    .map(line => line.char_list().first_items(52).count(c => "↑↗→↘↓↙←↖".char_list().has(c)))
  expect slab_rows.sum() == player.game().tracing.slab.prints.size
}

test "the arrows and w, a, s and d move the cursor" {
  var arrows = Player.new(1), letters = Player.new(1)
  start = arrows.game().cursor
  expect arrows.press("\x1b[B\x1b[B\x1b[C\x1b[C\x1b[A\x1b[D").runs()
    == letters.press("ssddwa").runs()
  expect arrows.game().cursor.spot == start.spot.ahead(:south_east, 1)
}

test "a screen of any size can be drawn, and one that's too small says so" (columns: u8, rows: u8) {
  var player = Player.new(1)
  player.session.resize((Int(columns), Int(rows)))
  expect player.press("").text().contains("Footprints") == (columns >= 80 and rows >= 24)
}

test "Tab and Shift-Tab choose an animal, and the brackets move it" {
  var player = Player.new(1)
  last = player.game().tracing.trails[2].animal
  _ = player.press("\t\x1b[Z\x1b[Z[[]")
  expect player.game().selected == 1 and player.game().trail().animal == last
}

test "a card counts its trail's prints, and is checked when the trail is whole" {
  var player = Player.new(1)
  trail = player.truth()[0]
  size = trail.prints.size
  expect not player.trace(trail, size - 1).text().contains("✓")
  _ = player.go_to(trail.prints[size - 1])
  expect player.press(" ").text().contains("{size}/{size} ✓")
  expect player.press(" ").text().contains("That print is in {wording.name(trail)}'s trail.")
}

test "the step to the print at the cursor is measured, and goes on the card once it's linked" {
  var player = Player.new(4)
  trail = player.truth()[0]
  sign =
    wording.step_sign(slab.step_between(trail.prints[0], trail.prints[1]) else panic("it's a step"))
  expect player.trace(trail, 1).text().contains("gait  ?? ??")
  expect player.go_to(trail.prints[1]).text().contains("last print, it's {sign} (")
  expect player.press(" ").text().contains("yours {sign}")
}

test "a hint crosses out prints, and each one states its conflict" {
  var player = Player.new(each(1, 4, 7))
  trail = player.truth()[1]
  _ = player.trace(trail, 2)
  expect message(player.press("h")).contains("could come next for {wording.name(trail)}")
  crossed =
    player.game().tracing.slab.prints.filter(print => player.game().objection_to(print) is not none)
  expect crossed.size > 12 and not crossed.has(trail.prints[2])
  expect player.press("").text().lines()[..21].join("").count("×") == crossed.size
  for print in crossed {
    (topic, _) = message(player.go_to(print)).cut(':')
    expect topic == "Foot" or topic == "Stride" or topic == "Order"
  }

  expect not player.press("\t").text().contains("×")
}

test "a hint takes the cursor to a wrong link, where x undoes it" {
  var player = Player.new(1)
  trail = player.truth()[0]
  _ = player.trace(trail, 2)
  _ = player.go_to(trail.prints[3])
  expect message(player.press(" wwaah")).starts_with("Foot: that makes two")
  _ = player.press("x")
  expect player.game().trail().prints == trail.prints[..2]
}

test "the right trails in the wrong order don't start the dance" {
  var player = Player.new(1)
  expect message(player.trace_all()).contains("isn't explained yet")
  expect message(player.press("h")).starts_with("Order: ")
}

test "a slab can be solved by keys, and the dance goes through its figures and round again" {
  var player = Player.new(each(1, 2, 3, 4, 7)), captions = List<Text>()
  opening = player.solve()
  beats = dance.choreograph(player.game().tracing.trails).size
  for _ in 0..beats { captions.push(message(player.watch(stage.ticks_per_beat))) }
  captions.dedup()
  expect captions == [dance.Figure.arrivals, :together, :curtain_call, :arrivals].map(
    figure => "{wording.caption(figure)}"
  )
  expect player.press("").runs() == opening.runs()
}

test "the dance can be restarted, or left by undoing the last move" {
  var player = Player.new(1)
  opening = player.solve()
  expect player.watch(30).runs() != opening.runs()
  expect player.press(" x[r").runs() == opening.runs()
  expect message(player.press("u")).contains("isn't explained yet")
}

test "n and p go to the next slab and back" {
  var player = Player.new(1)
  first = player.press(" ")
  expect player.press("n").text().contains("No. 2")
  expect player.press("p").runs() == first.runs()
}

test "q asks first if something couldn't be saved" {
  var player = Player.with_full_disk(1)
  before = player.press(" ")
  expect message(player.press("q")).starts_with("Quit?")
  expect player.press("n").runs() == before.runs() and not player.session.has_quit()
  _ = player.press(each("qy", "q\x03"))
  expect player.session.has_quit()
}

test "the guide is open at the first slab, and the key that closes it does nothing else" {
  var player = Player.start(FakeDisk.new(), 1)
  expect player.press("").text().contains("Long ago")
  expect player.press(" ").runs() == Player.new(1).press("").runs()
  expect player.press("?").text().contains("Long ago")
    and not Player.start(FakeDisk.new(), 2).app.is_guide_open
}

test "a hint about one print marks it once the cursor has left, and says so" {
  var player = Player.new(1)
  if each(true, false) {
    _ = player.trace_all()
  } else {
    trail = player.truth()[0]
    _ = player.trace(trail, 2)
    _ = player.go_to(trail.prints[3])
    _ = player.press(" ")
  }

  at_print = player.press("h")
  subject = player.game().print_at_cursor() else panic("the hint went to a print")
  other = player.truth()[0].prints.first_where(print => print != subject) else panic("it has many")
  away = player.go_to(other)
  expect Screen(away).marks().filter(mark => mark.tag == '!').map(mark => mark.print) == [subject]
  expect message(away) == message(at_print).replace(":", ", at the !:")
  expect player.go_to(subject).runs() == at_print.runs() and not at_print.text().contains("!")
}

test "each key for changing trails does what README.md says" {
  (key, action) = each(
    (" ", Action.link(:last)),
    ("\r", Action.link(:last)),
    ("b", Action.link(:first)),
    ("f", Action.follow),
    ("\x7f", Action.unlink_last),
    ("x", Action.cut),
    ("t", Action.take_trail),
    ("u", Action.undo),
  )
  var player = Player.new(1)
  truth = player.truth()
  _ = player.trace(truth[0], 3)
  _ = player.trace(truth[1], 3)
  _ = player.press("[]")

  // The cursor is on a print of another trail, or on a free one.
  _ = player.go_to(truth[each(0, 2)].prints[1])
  var expected = copy player.game()
  expected.act(action)
  _ = player.press(key)
  expect player.game() == expected
}

test "q asks first in the guide too, and on a screen that's too small" {
  var player = Player.with_full_disk(1)
  expect message(player.press(" ?q")).starts_with("Quit?")
  player.session.resize((40, 10))
  expect player.press("").text().contains("Press y to quit.") and not player.session.has_quit()
  expect player.press("n").text().contains("Enlarge the window.")
}

test "q doesn't ask if all is saved, whether or not the slab is explained" {
  var player = Player.new(1)
  _ = if each(true, false) { player.solve() } else { player.press(" ") }
  _ = player.press("q")
  expect player.session.has_quit()
}

test "Shift-Tab and Ctrl-H close the guide, and answer the question on quitting" {
  var player = Player.with_full_disk(1)
  before = player.press(" ")
  _ = player.press(each("?", "q"))
  expect player.press(each("\x1b[Z", "\x08")).text() == before.text()
}

test "any key closes the guide or the question, and does nothing else" (key: tui.Key) {
  (opening, quitting) = each(("?", 'q'), ("q", 'y'))
  mods = each(tui.Mods.all)
  var player = Player.with_full_disk(1)
  _ = player.press(" ")
  before = player.app
  _ = player.press(opening)
  player.session.send_event(:key(key, mods))
  _ = player.press("")

  // These keys have a job of their own there.
  if (key, mods) == (:char(quitting), :plain) { return }
  if key is :char('c' | 'l' | 'z') and mods is :ctrl { return }
  expect not player.app.is_guide_open and not player.app.is_confirming_quit
  expect player.game() == before.game() and not player.session.has_quit()
}

test "Ctrl-C, Ctrl-L and Ctrl-Z are left to the terminal, in the guide and at the question" {
  var player = Player.with_full_disk(1)
  before = player.press(each(" ?", " q"))
  key = each("\x03", "\x0c", "\x1a")
  expect player.press(key).runs() == before.runs()
  expect player.session.has_quit() == (key == "\x03")
}

test "keys don't close the guide or link a print while the screen is too small to show them" {
  var player = Player.start(FakeDisk.new(), 1)
  player.session.resize((79, 24))
  _ = player.press("\r\r")
  player.session.resize((80, 24))
  expect player.press("").text().contains("Long ago")
  expect player.game().tracing.linked_count() == 0
}

test "on a screen that's too small, no key but q changes anything" {
  var player = Player.new(1)
  _ = if each(true, false) { player.solve() } else { player.press(each(" ", " ?", "n p", " l7")) }
  _ = player.watch(1)
  before = player.app
  player.session.resize(each((79, 24), (80, 23)))
  ascii = List.filled_by(128, code => "{Char(u8(code))}")
  for key in ascii + ["\x1b[A", "\x1b[B", "\x1b[C", "\x1b[D", "\x1b[Z"] {
    // Ctrl-C and Ctrl-Z still quit and suspend.
    if key is "q" | "\x03" | "\x1a" { continue }
    _ = player.press(key)
    expect player.app == before
  }

  // The keys work again as soon as there's room.
  player.session.resize((80, 24))
  _ = player.press(if before.shelf is none { "n" } else { "l" })
  expect player.app != before
}

test "q quits from a screen that's too small" {
  var player = Player.new(1)
  player.session.resize((40, 10))
  _ = player.press("q")
  expect player.session.has_quit()
}

test "c starts over from the puzzle or the dance, and one u takes it all back" {
  var player = Player.new(1)
  fresh = player.game().tracing
  _ = if each(true, false) { player.solve() } else { player.press(" ]") }
  before = player.game().tracing
  expect Screen(player.press("c")).cards().map(card => (card.animal.species, card.linked))
    == [(:dasher, 0), (:hornface, 0), (:tallneck, 0)]
  expect player.game().tracing == fresh

  // Starting over twice is still one change.
  _ = player.press("cu")
  expect player.game().tracing == before
}

test "the dance offers c and u" {
  var player = Player.new(1)
  expect player.solve().text().lines()[23].trim()
    == "n next slab   r from the top   c start over   u back to the slab   q quit"
}

test "every page says what's not saved, and q tries again before it asks" {
  var player = Player.with_full_disk(1)
  _ = if each(true, false) { player.solve() } else { player.press(" ") }
  _ = player.press(each("", "?", "n", "l"))
  player.session.resize(each((80, 24), (104, 33), (40, 10)))
  expect player.press("").text().contains("not saved")
  player.disk.free_bytes = 1_000_000
  expect not player.press("q").text().contains("not saved") and player.session.has_quit()
}

test "a slab that was left explained dances, and u does nothing there" {
  var player = Player.new(2)
  _ = player.solve()
  var later = Player.start(player.disk, 2)
  expect message(later.press("")).starts_with("The slab is explained!")
  dancing = later.watch(30)
  expect dancing.text().lines()[23].trim() == "n next slab   r from the top   c start over   q quit"
  expect later.press("u").runs() == dancing.runs()
}

test "the guide names f" {
  var player = Player.new(1)
  expect player.press("?").text().lines()[21].words().list()[..4] == ["f", "follow", "the", "gait"]
}

test "f says what it linked, even if that was the last free print" {
  var player = Player.new(1)
  _ = player.trace_all()
  expect message(player.press("\x7ff")) == "Linked 1 print. Dasher's trail has all its prints."
  expect message(player.press("s")).contains("isn't explained yet")
}

test "f does nothing in the dance or on the shelf" {
  var player = Player.new(1)
  _ = player.solve()
  _ = player.press(each("", "u\x7fl"))
  shown = player.watch(30)
  before = player.app
  expect player.press("f").runs() == shown.runs() and player.app == before
}

// Each key is followed by three tries at quitting, so a run has to be short.
type ShortRun = List<u8> where it.size <= 24

test "q quits unasked just when nothing would be lost, and otherwise says what" (
  choices: ShortRun,
  can_save: Bool,
) {
  var player = if can_save { Player.new(1) } else { Player.with_full_disk(1) }
  var wiped = Set<Int>()
  keys = ["c", "c", "c", " ", " ", "]", "n", "p", "s", "\t", "b", "f", "x", "t", "\x7f", "h", "u"]
  for key in [" "] + choices.map(choice => keys[choice % keys.size]) {
    before = copy player.game()
    said = message(player.press(key))
    if key == "c" and player.game().tracing != before.tracing { wiped.add(before.number) }
    if key is not "c" | "n" | "p" { _ = wiped.swap_remove(before.number) }
    is_wiped = wiped.has(player.game().number)
    expect said.contains("started over") == is_wiped

    for page in ["", "l", "?"] {
      var disk = FakeDisk.new()
      disk.free_bytes = player.disk.free_bytes
      var leaving = Player { app: player.app, session: ui.Session.new((80, 24)), disk }
      question = message(leaving.press("{page}q"))
      expect leaving.session.has_quit() == (can_save and not is_wiped)
      expect question.contains("started over") == is_wiped
      expect question.contains("couldn't be saved") == not can_save
    }
  }
}

test "q says why it asks after c, even on a screen that's too small" {
  var player = Player.new(1)
  _ = player.solve()
  expect message(player.press("c")).contains("started over")
  player.session.resize((40, 10))
  expect player.press("q").text().contains("started over") and not player.session.has_quit()
  _ = player.press("y")
  expect player.session.has_quit()
}

test "a hint goes round a circle of five animals, and shows its last word" {
  var player = Player.new(38)
  player.link(:tallneck, [:beneath(3, 5), :at(4, 5), :top(4, 3)])
  player.link(:mudpup, [:beneath(4, 3), :top(5, 2)])
  player.link(:waddler, [:beneath(5, 2), :top(2, 2)])
  player.link(:sailback, [:top(8, 6), :at(7, 6), :at(6, 5), :at(3, 2), :beneath(2, 2)])
  player.link(:hornface, [:top(3, 5), :at(4, 4), :at(6, 6), :beneath(8, 6)])
  hint = message(player.press("h"))
  for trail in player.game().tracing.trails {
    expect hint.contains("treads on {wording.name(trail)}")
  }

  expect hint.ends_with("none can be first.")
}

test "on every page, Enter acts once, whether it's CR, LF or CR LF" (choices: List<(u8, Bool)>) {
  var usual = Player.with_full_disk(1), other = Player.with_full_disk(1)
  keys = ["\r", "\r", "\r", "\r", "\x7f", "l", "2", "?", "q", "?q", "z", "\x1b"]
  _ = (usual.press("]"), other.press("]"))
  for (choice, has_return) in choices {
    key = keys[choice % keys.size]
    if key != "\r" or has_return { _ = other.press(key) }
    if key == "\r" { _ = other.press("\n") }
    expect other.press("").text() == usual.press(key).text()
  }
}
