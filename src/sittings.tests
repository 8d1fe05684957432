// Runs the real main, one or several at a time, on terminals that share a simulated disk.
import file_details
import io
import server/scenarios { main_host, read_file_bytes, wait, write_file }
import ./machine {
  choose, explain_first_slab, kept_cards, kept_files, lay_tallneck, on_new_machine, press, quit,
  shows, start,
}
import ./places { Place, keys_to, keys_to_link, tallneck_start }
import ./screen { cards, chosen_card, message, shelf_lines }

test "trails and their order come back, without the guide or the undo" with scenarios {
  on_new_machine(() => {
    lay_tallneck(then_press: "[")
    game = start("")
    expect cards(press(game, "")) == ["Dasher 0/8", "Tallneck 11/12", "Hornface 0/10"]
    expect message(press(game, "u")) == "There's nothing to undo."
    for at, place in tallneck_start {
      expect shows(game, keys_to(1, place), "It's print {at + 1} of Tallneck's trail.")
    }
  })
}

test "a wrong link comes back after a kill, and its hint doesn't" with scenarios {
  on_new_machine(() => {
    killed = start("5")
    choose(killed, :mudpup)
    trail: List<Place> = [
      :at(11, 3),
      :at(9, 3),
      :top(9, 4),
      :at(7, 6),
      :top(5, 6),
      :at(5, 7),
      :at(3, 9),
    ]
    hint = message(press(killed, "{keys_to_link(5, trail)}h"))
    wait(700ms)
    killed.signal(:kill)

    game = start("")
    shown = press(game, "")
    expect shown.text().contains("No. 5") and cards(shown).has("Mudpup 7/7")
    expect not shown.text().contains("✓") and message(shown).starts_with("A ")
    expect message(press(game, "h")) == hint and hint.starts_with("Stride: ")

    // The cursor is at (3, 9), since going there changes nothing.
    expect press(game, "").runs() == press(game, keys_to(5, :at(3, 9))).runs()
  })
}

test "an explained slab dances again, and keeps its star when it's started over" with scenarios {
  on_new_machine(() => {
    first = start("")
    expect shows(first, explain_first_slab, "The slab is explained!")
    quit(first)

    game = start("")
    dancing = press(game, "").text()
    expect dancing.contains("The slab is explained!") and dancing.contains("c start over")
    expect not dancing.contains("u back")
    expect cards(press(game, "c")) == ["Dasher 0/8", "Hornface 0/10", "Tallneck 0/12"]
    expect shelf_lines(press(game, "l")) == ["The shelf: 1 star", "▶ Slab 1 0/30 ★"]
    expect shows(game, "\x1b", "Dasher") and shows(game, "u", "The slab is explained!")
  })
}

test "the shelf opens a row or a number" with scenarios {
  on_new_machine(() => {
    game = start("2")
    choose(game, :dasher)
    _ = press(game, "{keys_to_link(2, [:at(1, 9), :at(3, 7)])}nnn")
    expect shelf_lines(press(game, "l")) == ["The shelf: 0 stars", "Slab 2 2/37", "▶ Slab 5 0/49"]
    expect shows(game, "\x1b[A\r", "No. 2\n")
    expect shows(game, "u{keys_to(2, :at(1, 9))}", "It's print 1 of Dasher's trail.")
    expect not shows(game, keys_to(2, :at(3, 7)), "It's print")
    expect shows(game, "l24\r", "No. 24")
    expect shows(game, "l0\r", "No slab has that number.")
    expect not shows(game, "9223372036854775808", "No slab has that number.")
    expect shows(game, "\r", "No slab has that number.") and shows(game, "", "No. 24")
  })
}

test "no window loses what another did, and one that only looks changes nothing" with scenarios {
  on_new_machine(() => {
    (first, second, third) = (start("2"), start("5"), start("2"))
    wait(1s)
    for game in [first, second] { game.type_text(" ") }
    for game in [first, second] { quit(game) }
    _ = press(third, "sd")
    quit(third)
    expect shelf_lines(press(start("2"), "l"))
      == ["The shelf: 0 stars", "▶ Slab 2 1/37", "Slab 5 1/49"]
  })
}

test "on one slab the last change wins, and the other window's star stays" with scenarios {
  on_new_machine(() => {
    (first, second) = (start("1"), start("1"))
    wait(1s)
    expect shows(first, explain_first_slab, "The slab is explained!")
    wait(2s)
    _ = press(second, " {keys_to_link(1, [:at(10, 1)])}")
    quit(second)
    quit(first)

    game = start("")
    expect cards(press(game, "")) == ["Dasher 1/8", "Hornface 0/10", "Tallneck 0/12"]
    expect shows(game, keys_to(1, :at(10, 1)), "It's print 1 of Dasher's trail.")
    expect shelf_lines(press(game, "l")) == ["The shelf: 1 star", "▶ Slab 1 1/30 ★"]
  })
}

test "files that are cut in half are reported, and set aside" with scenarios {
  on_new_machine(() => {
    lay_tallneck(then_press: "[")
    for path, whole in kept_files() { write_file(path, whole[..whole.size / 2]) }
    halves = kept_files().values()

    fresh = start("")
    expect cards(press(fresh, "")) == ["Dasher 0/8", "Hornface 0/10", "Tallneck 0/12"]
    expect shows(fresh, "", "What was kept for this slab is damaged")
    _ = press(fresh, keys_to_link(1, [:at(10, 1)]))
    quit(fresh)

    game = start("")
    expect not shows(game, "", "damaged")
    expect shows(game, keys_to(1, :at(10, 1)), "It's print 1 of Dasher's trail.")
    expect halves.size == 2 and halves.all(half => kept_files().values().has(half))
  })
}

test "play goes on while nothing can be saved, and all is saved once it can be" with scenarios {
  on_new_machine(() => {
    write_file("state", "a plain file")
    game = start("2")
    expect not shows(game, "", "What was kept")
    choose(game, :dasher)
    expect shows(game, keys_to_link(2, [:at(1, 9)]), "not saved") and shows(game, "q", "Quit?")
    expect shows(game, "n", "not saved")
    main_host().edit_disk(disk => {
      _ = disk.files.swap_remove("state")
      disk.folders["state"] = true
    })

    expect not shows(game, keys_to_link(2, [:at(3, 7)]), "not saved")
    quit(game)
    expect cards(press(start(""), "")).any(card => card.starts_with("Dasher 2/"))
  })
}

test "a kill, a power cut or a failing disk during a save damages nothing" with scenarios {
  on_new_machine(() => {
    lay_tallneck(then_press: "[")
    game = start("")
    keys = keys_to_link(1, [:at(10, 1)])
    _ = press(game, keys.trim_end())
    simulate(() => {
      game.type_text(" ")
      wait(1s)
    })

    // A link that's shown with no warning has to have been saved.
    was_saved = shows(game, "", "1/8") and not shows(game, "", "not saved")
    game.signal(:kill)
    shown = press(start("1"), "")
    expect not shown.text().contains("What was kept")
    expect cards(shown)[1..] == ["Tallneck 11/12", "Hornface 0/10"]
    expect cards(shown)[0] == "Dasher 1/8" or (cards(shown)[0] == "Dasher 0/8" and not was_saved)
  })
}

fn rename(from: Path, to: Path) {
  main_host().run_function(() => io.rename(from, to) catch e { panic("{e}") })
}

fn make_link(target: Path, at: Path) {
  main_host().run_function(() => file_details.make_symlink(target, at) catch e { panic("{e}") })
}

test "trails on a disk that comes late are set aside, and can be brought back" with scenarios {
  on_new_machine(() => {
    lay_tallneck_on_late_disk()
    game = start("1")
    expect shows(game, "", "couldn't be read") and not shows(game, "", "Long ago")
    rename("state/away", "state/disk")
    _ = press(game, keys_to_link(1, [:at(10, 1), :at(10, 3)]))
    quit(game)
    expect kept_cards() == ["Dasher 2/8", "Hornface 0/10", "Tallneck 0/12"]
    expect set_aside_paths() == ["state/disk/slab-1.damaged-1"]

    rename("state/footprints/slab-1.damaged-1", "state/footprints/slab-1")
    expect kept_cards() == ["Dasher 0/8", "Hornface 0/10", "Tallneck 11/12"]
  })
}

test "a file that comes back in place of a broken link is set aside, and its star stays"
    with scenarios {
  on_new_machine(() => {
    first = start("")
    expect shows(first, explain_first_slab, "The slab is explained!")
    quit(first)
    explanation = read_file_bytes("state/footprints/slab-1") else panic("it was saved")
    rename("state/footprints/slab-1", "away")
    make_link("nowhere", "state/footprints/slab-1")

    game = start("1")
    expect shows(game, "", "couldn't be read")
      and shows(game, keys_to_link(1, [:at(10, 1)]), "not saved")
    rename("away", "state/footprints/slab-1")
    quit(game)
    expect shelf_lines(press(start(""), "l")) == ["The shelf: 1 star", "▶ Slab 1 1/30 ★"]
    expect kept_files().values().has(explanation)
  })
}

test "a window that has passed a slab comes back to another's work on it" with scenarios {
  on_new_machine(() => {
    game = start("2")
    expect shows(game, "p", "No. 1") and shows(game, "n", "No. 2")
    lay_tallneck()
    expect shelf_lines(press(game, "l")) == ["The shelf: 0 stars", "Slab 1 11/30", "▶ Slab 2 0/37"]
    expect shows(game, "\x1b", "No. 2") and cards(press(game, "p")).has("Tallneck 11/12")
    expect message(press(game, "u")) == "There's nothing to undo."
    _ = press(game, keys_to_link(1, [:at(10, 1)]))
    quit(game)
    expect kept_cards() == ["Dasher 1/8", "Hornface 0/10", "Tallneck 11/12"]
  })
}

test "a slab is as it was left, until another window explains it" with scenarios {
  on_new_machine(() => {
    game = start("1")
    hinted = press(game, " {keys_to_link(1, [:at(10, 1)])}h")
    expect message(hinted).contains("could come next for Dasher") and shows(game, "n", "No. 2")
    expect press(game, "p").runs() == hinted.runs() and shows(game, "n", "No. 2")

    other = start("1")
    expect shows(other, "c?{explain_first_slab}", "The slab is explained!")
    quit(other)
    dancing = press(game, "p").text()
    expect dancing.contains("The slab is explained!") and not dancing.contains("u back")
  })
}

test "Enter on the open slab's row takes up another window's work, and Esc doesn't" with scenarios {
  on_new_machine(() => {
    game = start("1")
    _ = press(game, " ")
    lay_tallneck()
    expect shelf_lines(press(game, "l")) == ["The shelf: 0 stars", "▶ Slab 1 11/30"]
    expect cards(press(game, "\x1b")).has("Tallneck 0/12")
    shown = press(game, "l\r")
    expect cards(shown).has("Tallneck 11/12") and chosen_card(shown) == "Dasher 0/8"
  })
}

test "a file that's damaged while its slab is left is set aside under the first free number"
    with scenarios {
  on_new_machine(() => {
    game = start("1")
    left = press(game, " {keys_to_link(1, [:at(10, 1)])}")
    _ = press(game, "n")
    write_file("state/footprints/slab-1", "torn")
    write_file("state/footprints/slab-1.damaged-1", "one")
    write_file("state/footprints/slab-1.damaged-3", "three")
    expect press(game, "p").runs() == left.runs()
    expect holds("slab-1", "torn") and set_aside_paths().size == 2
    expect holds("slab-1.damaged-1", "one") and holds("slab-1.damaged-3", "three")

    _ = press(game, keys_to_link(1, [:at(10, 3)]))
    quit(game)
    expect holds("slab-1.damaged-2", "torn") and set_aside_paths().size == 3
    expect holds("slab-1.damaged-1", "one") and holds("slab-1.damaged-3", "three")
    expect kept_cards() == ["Dasher 2/8", "Hornface 0/10", "Tallneck 0/12"]
  })
}

fn holds(name: Str, text: Str) -> Bool { kept_files().get("state/footprints/{name}") == text.bytes }

fn set_aside_paths() -> List<Text> {
  main_host().edit_disk(disk => disk.files.keys()).filter(path => path.contains(".damaged"))
}

// Lays Tallneck in a folder that's a link, and then takes away what that leads to.
fn lay_tallneck_on_late_disk() {
  main_host().edit_disk(disk => { disk.folders["state/disk"] = true })
  make_link("disk", "state/footprints")
  lay_tallneck()
  rename("state/disk", "state/away")
}

test "trails on a disk that comes late aren't set aside once they've been shown" with scenarios {
  on_new_machine(() => {
    lay_tallneck_on_late_disk()
    game = start("1")
    expect shows(game, "", "couldn't be read") and shows(game, "", "not saved")
    rename("state/away", "state/disk")
    shown = press(game, "np")
    expect not shown.text().contains("couldn't be read") and not shown.text().contains("not saved")
    expect cards(shown).has("Tallneck 11/12")

    _ = press(game, keys_to_link(1, [:at(10, 1)]))
    quit(game)
    expect set_aside_paths().is_empty()
    expect kept_cards() == ["Dasher 1/8", "Hornface 0/10", "Tallneck 11/12"]
  })
}

test "a slab that comes back with another window's work is no longer started over" with scenarios {
  on_new_machine(() => {
    game = start("1")
    expect shows(game, " {keys_to_link(1, [:at(10, 1)])}c", "started over")
      and shows(game, "n", "No. 2")
    lay_tallneck()
    expect cards(press(game, "p")).has("Tallneck 11/12") and not shows(game, "", "started over")
    quit(game)
  })
}
