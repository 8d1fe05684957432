// That one window's changes are saved and come back, even if a save fails or is cut off.
import server/scenarios { main_host, wait, write_file }
import ./app { App }
import ./game { Action }
import ./machine {
  choose, explain_first_slab, lay_tallneck, on_new_machine, press, quit, shows, start,
}
import ./places { Place, keys_to, keys_to_link, tallneck_start }
import ./samples { all_actions }
import ./screen { cards, message, shelf_lines }
import ./store

test "after any action, a new sitting would find the trails and order as they are" (
  choices: List<u8>,
) with store {
  var app = App.new(1)
  for choice in choices {
    app.act(all_actions[choice % all_actions.size])
    match store.load(1) {
      :intact(kept) => expect kept.trails == app.game().tracing.trails
      :nothing => expect not app.game().can_undo()
      :damaged | :unreadable => panic("it didn't come back")
    }
  }

  expect App.new(1).game().tracing == app.game().tracing
}

test "a slab that's only looked at gets no file, but its opening has to be saved" with store {
  var app = App.new(1)
  Fs.free_bytes = 0
  app.turn_to(1)
  expect not app.is_saved()

  Fs.free_bytes = 1_000_000
  for action in [Action.move(:south), :select_later(1), :hint, :start_over, :undo] {
    app.act(action)
  }

  app.save()
  expect app.is_saved() and store.last_opened() == 2
  expect Fs.files.keys() == ["home/state/footprints/last-opened"]
}

test "trails and their order come back, without the guide or the undo" with scenarios {
  on_new_machine(() => {
    lay_tallneck(then_press: "[")
    game = start("")
    expect cards(press(game, "")) == ["Dasher 0/8", "Tallneck 11/12", "Hornface 0/10"]
    expect message(press(game, "u")) == "There's nothing to undo."
    for at, place in tallneck_start {
      expect shows(game, keys_to(1, place), "It's print {at + 1} of Tallneck's trail.")
    }
  })
}

test "a wrong link comes back after a kill, and its hint doesn't" with scenarios {
  on_new_machine(() => {
    killed = start("5")
    choose(killed, :mudpup)
    trail: List<Place> = [
      :at(11, 3),
      :at(9, 3),
      :top(9, 4),
      :at(7, 6),
      :top(5, 6),
      :at(5, 7),
      :at(3, 9),
    ]
    hint = message(press(killed, "{keys_to_link(5, trail)}h"))
    wait(700ms)
    killed.signal(:kill)

    game = start("")
    shown = press(game, "")
    expect shown.text().contains("No. 5") and cards(shown).has("Mudpup 7/7")
    expect not shown.text().contains("✓") and message(shown).starts_with("A ")
    expect message(press(game, "h")) == hint and hint.starts_with("Stride: ")

    // The cursor is at (3, 9), since going there changes nothing.
    expect press(game, "").runs() == press(game, keys_to(5, :at(3, 9))).runs()
  })
}

test "an explained slab dances again, and keeps its star when it's started over" with scenarios {
  on_new_machine(() => {
    first = start("")
    expect shows(first, explain_first_slab, "The slab is explained!")
    quit(first)

    game = start("")
    dancing = press(game, "").text()
    expect dancing.contains("The slab is explained!") and dancing.contains("c start over")
    expect not dancing.contains("u back")
    expect cards(press(game, "c")) == ["Dasher 0/8", "Hornface 0/10", "Tallneck 0/12"]
    expect shelf_lines(press(game, "l")) == ["The shelf: 1 star", "▶ Slab 1 0/30 ★"]
    expect shows(game, "\x1b", "Dasher") and shows(game, "u", "The slab is explained!")
  })
}

test "what couldn't be saved is tried again at the next change, on whichever slab" with store {
  var app = App.new(1)
  Fs.free_bytes = 0
  app.act(:link(:last))
  first = app.game().tracing
  app.turn_to(1)
  expect not app.is_saved()

  Fs.free_bytes = 1_000_000
  app.act(:arrive_later(1))
  expect app.is_saved()
  expect App.new(1).game().tracing == first and App.new(2).game().tracing == app.game().tracing
}

test "play goes on while nothing can be saved, and all is saved once it can be" with scenarios {
  on_new_machine(() => {
    write_file("state", "a plain file")
    game = start("2")
    expect not shows(game, "", "What was kept")
    choose(game, :dasher)
    expect shows(game, keys_to_link(2, [:at(1, 9)]), "not saved") and shows(game, "q", "Quit?")
    expect shows(game, "n", "not saved")
    main_host().edit_disk(disk => {
      _ = disk.files.swap_remove("state")
      disk.folders["state"] = true
    })

    expect not shows(game, keys_to_link(2, [:at(3, 7)]), "not saved")
    quit(game)
    expect cards(press(start(""), "")).any(card => card.starts_with("Dasher 2/"))
  })
}

test "a kill, a power cut or a failing disk during a save damages nothing" with scenarios {
  on_new_machine(() => {
    lay_tallneck(then_press: "[")
    game = start("")
    keys = keys_to_link(1, [:at(10, 1)])
    _ = press(game, keys.trim_end())
    simulate(() => {
      game.type_text(" ")
      wait(1s)
    })

    // A link that's shown with no warning has to have been saved.
    was_saved = shows(game, "", "1/8") and not shows(game, "", "not saved")
    game.signal(:kill)
    shown = press(start("1"), "")
    expect not shown.text().contains("What was kept")
    expect cards(shown)[1..] == ["Tallneck 11/12", "Hornface 0/10"]
    expect cards(shown)[0] == "Dasher 1/8" or (cards(shown)[0] == "Dasher 0/8" and not was_saved)
  })
}
