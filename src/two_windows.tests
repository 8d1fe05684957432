// Windows that share a folder: whose change wins, and when one takes up another's work.
import tasks
import server/scenarios { wait }
import ./app { App }
import ./game { Game }
import ./machine {
  explain_first_slab, kept_cards, lay_tallneck, on_new_machine, press, quit, shows, start,
}
import ./places { keys_to, keys_to_link }
import ./samples { Move, earlier_work }
import ./screen { cards, chosen_card, message, shelf_lines }
import ./store { first_file }
import ./visit { Visit }

test "no window loses what another did, and one that only looks changes nothing" with scenarios {
  on_new_machine(() => {
    (first, second, third) = (start("2"), start("5"), start("2"))
    wait(1s)
    for game in [first, second] { game.type_text(" ") }
    for game in [first, second] { quit(game) }
    _ = press(third, "sd")
    quit(third)
    expect shelf_lines(press(start("2"), "l"))
      == ["The shelf: 0 stars", "▶ Slab 2 1/37", "Slab 5 1/49"]
  })
}

test "on one slab the last change wins, and the other window's star stays" with scenarios {
  on_new_machine(() => {
    (first, second) = (start("1"), start("1"))
    wait(1s)
    expect shows(first, explain_first_slab, "The slab is explained!")
    wait(2s)
    _ = press(second, " {keys_to_link(1, [:at(10, 1)])}")
    quit(second)
    quit(first)

    game = start("")
    expect cards(press(game, "")) == ["Dasher 1/8", "Hornface 0/10", "Tallneck 0/12"]
    expect shows(game, keys_to(1, :at(10, 1)), "It's print 1 of Dasher's trail.")
    expect shelf_lines(press(game, "l")) == ["The shelf: 1 star", "▶ Slab 1 1/30 ★"]
  })
}

test "a save that's tried again doesn't undo what another window has done since" with store {
  var first = App.new(1), second = App.new(1)
  Fs.free_bytes = 0
  first.act(:link(:last))
  _ = tasks.sleep(1s)
  Fs.free_bytes = 1_000_000
  second.act(:arrive_later(1))
  first.save()
  expect first.is_saved() and App.new(1).game().tracing == second.game().tracing
}

test "a window that has passed a slab comes back to another's work on it" with scenarios {
  on_new_machine(() => {
    game = start("2")
    expect shows(game, "p", "No. 1") and shows(game, "n", "No. 2")
    lay_tallneck()
    expect shelf_lines(press(game, "l")) == ["The shelf: 0 stars", "Slab 1 11/30", "▶ Slab 2 0/37"]
    expect shows(game, "\x1b", "No. 2") and cards(press(game, "p")).has("Tallneck 11/12")
    expect message(press(game, "u")) == "There's nothing to undo."
    _ = press(game, keys_to_link(1, [:at(10, 1)]))
    quit(game)
    expect kept_cards() == ["Dasher 1/8", "Hornface 0/10", "Tallneck 11/12"]
  })
}

test "a slab is as it was left, until another window explains it" with scenarios {
  on_new_machine(() => {
    game = start("1")
    hinted = press(game, " {keys_to_link(1, [:at(10, 1)])}h")
    expect message(hinted).contains("could come next for Dasher") and shows(game, "n", "No. 2")
    expect press(game, "p").runs() == hinted.runs() and shows(game, "n", "No. 2")

    other = start("1")
    expect shows(other, "c?{explain_first_slab}", "The slab is explained!")
    quit(other)
    dancing = press(game, "p").text()
    expect dancing.contains("The slab is explained!") and not dancing.contains("u back")
  })
}

test "Enter on the open slab's row takes up another window's work, and Esc doesn't" with scenarios {
  on_new_machine(() => {
    game = start("1")
    _ = press(game, " ")
    lay_tallneck()
    expect shelf_lines(press(game, "l")) == ["The shelf: 0 stars", "▶ Slab 1 11/30"]
    expect cards(press(game, "\x1b")).has("Tallneck 0/12")
    shown = press(game, "l\r")
    expect cards(shown).has("Tallneck 11/12") and chosen_card(shown) == "Dasher 0/8"
  })
}

test "a slab that comes back with another window's work is no longer started over" with scenarios {
  on_new_machine(() => {
    game = start("1")
    expect shows(game, " {keys_to_link(1, [:at(10, 1)])}c", "started over")
      and shows(game, "n", "No. 2")
    lay_tallneck()
    expect cards(press(game, "p")).has("Tallneck 11/12") and not shows(game, "", "started over")
    quit(game)
  })
}

test "a slab that opens with another window's order keeps its cursor and its chosen animal"
    with store {
  var first = App.new(1), second = App.new(1)
  first.act(:move(:south))
  left = first.game()
  first.turn_to(1)
  second.act(:arrive_later(1))
  first.turn_to(-1)
  expect first.game().tracing == second.game().tracing
  expect first.game().cursor == left.cursor and first.game().trail() == left.trail()
}

type Number = Int where 1 <= it <= 2

// Slab 1 gets its star from a third window.
type Turn = play(Move) | open(Number) | fill_disk | empty_disk | earn_star

// A window, with a plain model of what it has left and what it couldn't save.
data Window { app: App, left: Map<Int, Game> = Map(), unsaved: Set<Int> = Set() }

fn Window.check_opening(edit self, number: Number) {
  @left[@app.game().number] = @app.game()
  found = store.load(number)
  @app.show_shelf()
  listed = copy (@app.shelf else panic("it has just been shown"))
  @app.open(number)

  (game, before) = (@app.game(), @left.get(number) else Visit.new(number, :nothing).game)
  expect game.has_star == (before.has_star or (found is :intact(kept) and kept.has_star))
  if found is :intact(kept) and kept.trails != before.tracing.trails and not @unsaved.has(number) {
    expect game.tracing.trails == kept.trails and game.hint is none and not game.can_undo()
    expect game.notice is none
  } else {
    expect game.tracing == before.tracing and game.hint == before.hint
    expect game.can_undo() == before.can_undo()
    expect game == before or game.has_star != before.has_star
  }

  row = listed.rows.first_where(it => it.number == number)
  expect (row?.linked_count else 0) == game.tracing.linked_count()
  expect (row?.has_star else false) == game.has_star
}

test "a slab opens as it's kept, or else as it was left, and the shelf lists it so" (
  turns: List<(Number, Turn)>,
) with store {
  var windows = List.filled_by(2, _ => Window { app: App.new(1) })
  for (which, turn) in turns + [(1, :open(2)), (1, :open(1)), (2, :open(2)), (2, :open(1))] {
    _ = tasks.sleep(1s)
    edit window = windows[which - 1]
    match turn {
      :play(move) => {
        before = window.app.game().tracing
        window.app.act(move.action)
        if window.app.game().tracing != before { window.unsaved.add(window.app.game().number) }
      }
      :open(number) => window.check_opening(number)
      :fill_disk => Fs.free_bytes = 0
      :empty_disk => Fs.free_bytes = 1_000_000
      :earn_star => Fs.write_file(first_file, earlier_work().encode())
    }

    if window.app.is_saved() { window.unsaved.clear() }
  }
}
