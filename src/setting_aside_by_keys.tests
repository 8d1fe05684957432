// What a player sees of files that are damaged or out of reach, in whole sittings of the real main.
import file_details
import io
import server/scenarios { main_host, read_file_bytes, write_file }
import ./machine {
  explain_first_slab, kept_cards, kept_files, lay_tallneck, on_new_machine, press, quit, shows,
  start,
}
import ./places { keys_to, keys_to_link }
import ./screen { cards, shelf_lines }

fn rename(from: Path, to: Path) {
  main_host().run_function(() => io.rename(from, to) catch e { panic("{e}") })
}

fn make_link(target: Path, at: Path) {
  main_host().run_function(() => file_details.make_symlink(target, at) catch e { panic("{e}") })
}

fn holds(name: Str, text: Str) -> Bool { kept_files().get("state/footprints/{name}") == text.bytes }

fn set_aside_paths() -> List<Text> {
  main_host().edit_disk(disk => disk.files.keys()).filter(path => path.contains(".damaged"))
}

test "files that are cut in half are reported, and set aside" with scenarios {
  on_new_machine(() => {
    lay_tallneck(then_press: "[")
    for path, whole in kept_files() { write_file(path, whole[..whole.size / 2]) }
    halves = kept_files().values()

    fresh = start("")
    expect cards(press(fresh, "")) == ["Dasher 0/8", "Hornface 0/10", "Tallneck 0/12"]
    expect shows(fresh, "", "What was kept for this slab is damaged")
    _ = press(fresh, keys_to_link(1, [:at(10, 1)]))
    quit(fresh)

    game = start("")
    expect not shows(game, "", "damaged")
    expect shows(game, keys_to(1, :at(10, 1)), "It's print 1 of Dasher's trail.")
    expect halves.size == 2 and halves.all(half => kept_files().values().has(half))
  })
}

test "a file that's damaged while its slab is left is set aside under the first free number"
    with scenarios {
  on_new_machine(() => {
    game = start("1")
    left = press(game, " {keys_to_link(1, [:at(10, 1)])}")
    _ = press(game, "n")
    write_file("state/footprints/slab-1", "torn")
    write_file("state/footprints/slab-1.damaged-1", "one")
    write_file("state/footprints/slab-1.damaged-3", "three")
    expect press(game, "p").runs() == left.runs()
    expect holds("slab-1", "torn") and set_aside_paths().size == 2
    expect holds("slab-1.damaged-1", "one") and holds("slab-1.damaged-3", "three")

    _ = press(game, keys_to_link(1, [:at(10, 3)]))
    quit(game)
    expect holds("slab-1.damaged-2", "torn") and set_aside_paths().size == 3
    expect holds("slab-1.damaged-1", "one") and holds("slab-1.damaged-3", "three")
    expect kept_cards() == ["Dasher 2/8", "Hornface 0/10", "Tallneck 0/12"]
  })
}

test "a file that comes back in place of a broken link is set aside, and its star stays"
    with scenarios {
  on_new_machine(() => {
    first = start("")
    expect shows(first, explain_first_slab, "The slab is explained!")
    quit(first)
    explanation = read_file_bytes("state/footprints/slab-1") else panic("it was saved")
    rename("state/footprints/slab-1", "away")
    make_link("nowhere", "state/footprints/slab-1")

    game = start("1")
    expect shows(game, "", "couldn't be read")
      and shows(game, keys_to_link(1, [:at(10, 1)]), "not saved")
    rename("away", "state/footprints/slab-1")
    quit(game)
    expect shelf_lines(press(start(""), "l")) == ["The shelf: 1 star", "▶ Slab 1 1/30 ★"]
    expect kept_files().values().has(explanation)
  })
}

// Lays Tallneck in a folder that's a link, and then takes away what that leads to.
fn lay_tallneck_on_late_disk() {
  main_host().edit_disk(disk => { disk.folders["state/disk"] = true })
  make_link("disk", "state/footprints")
  lay_tallneck()
  rename("state/disk", "state/away")
}

test "trails on a disk that comes late are set aside, and can be brought back" with scenarios {
  on_new_machine(() => {
    lay_tallneck_on_late_disk()
    game = start("1")
    expect shows(game, "", "couldn't be read") and not shows(game, "", "Long ago")
    rename("state/away", "state/disk")
    _ = press(game, keys_to_link(1, [:at(10, 1), :at(10, 3)]))
    quit(game)
    expect kept_cards() == ["Dasher 2/8", "Hornface 0/10", "Tallneck 0/12"]
    expect set_aside_paths() == ["state/disk/slab-1.damaged-1"]

    rename("state/footprints/slab-1.damaged-1", "state/footprints/slab-1")
    expect kept_cards() == ["Dasher 0/8", "Hornface 0/10", "Tallneck 11/12"]
  })
}

test "trails on a disk that comes late aren't set aside once they've been shown" with scenarios {
  on_new_machine(() => {
    lay_tallneck_on_late_disk()
    game = start("1")
    expect shows(game, "", "couldn't be read") and shows(game, "", "not saved")
    rename("state/away", "state/disk")
    shown = press(game, "np")
    expect not shown.text().contains("couldn't be read") and not shown.text().contains("not saved")
    expect cards(shown).has("Tallneck 11/12")

    _ = press(game, keys_to_link(1, [:at(10, 1)]))
    quit(game)
    expect set_aside_paths().is_empty()
    expect kept_cards() == ["Dasher 1/8", "Hornface 0/10", "Tallneck 11/12"]
  })
}
