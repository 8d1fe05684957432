import file_details
import system { FakeDisk, FakeEnv }
import tasks
import ./samples { all_actions }

with Env = FakeEnv { vars: Map.of_pairs([("XDG_STATE_HOME", "state")]) },
  Fs, Disk, FileInfo, FileControl = FakeDisk.new()

test "a slab is as it was left, when the player comes back to it" {
  var app = App.new(1)
  app.act(:link(:first))
  left = app.game().tracing
  app.turn_to(1)
  expect app.game().number == 2 and app.game().tracing.linked_count() == 0
  app.turn_to(-1)
  expect app.game().tracing == left
}

test "there's no slab before the first or after the last" {
  (number, offset) = each((1, -1), (Int.max_value(), 1))
  var app = App.new(number)
  app.turn_to(offset)
  expect app.game().number == number
}

test "after any action, a new sitting would find the trails and order as they are" (
  choices: List<u8>,
) {
  var app = App.new(1)
  for choice in choices {
    app.act(all_actions[choice % all_actions.size])
    match store.load(1) {
      :intact(kept) => expect kept.trails == app.game().tracing.trails
      :nothing => expect not app.game().can_undo()
      :damaged | :unreadable => panic("it didn't come back")
    }
  }

  expect App.new(1).game().tracing == app.game().tracing
}

test "what couldn't be saved is tried again at the next change, on whichever slab" {
  var app = App.new(1)
  Fs.free_bytes = 0
  app.act(:link(:last))
  first = app.game().tracing
  app.turn_to(1)
  expect not app.is_saved()

  Fs.free_bytes = 1_000_000
  app.act(:arrive_later(1))
  expect app.is_saved()
  expect App.new(1).game().tracing == first and App.new(2).game().tracing == app.game().tracing
}

test "a save that's tried again doesn't undo what another window has done since" {
  var first = App.new(1), second = App.new(1)
  Fs.free_bytes = 0
  first.act(:link(:last))
  _ = tasks.sleep(1s)
  Fs.free_bytes = 1_000_000
  second.act(:arrive_later(1))
  first.save()
  expect first.is_saved() and App.new(1).game().tracing == second.game().tracing
}

test "a slab that's only looked at gets no file, but its opening has to be saved" {
  var app = App.new(1)
  Fs.free_bytes = 0
  app.turn_to(1)
  expect not app.is_saved()

  Fs.free_bytes = 1_000_000
  for action in [Action.move(:south), :select_later(1), :hint, :start_over, :undo] {
    app.act(action)
  }

  app.save()
  expect app.is_saved() and store.last_opened() == 2
  expect Fs.files.keys() == ["state/footprints/last-opened"]
}

test "a file that couldn't be read as its slab opened is set aside, even if it can be read now" {
  var earlier = App.new(1)
  earlier.act(:link(:last))
  kept = Fs.files["state/footprints/slab-1"]
  Fs.denied = ["state/footprints/slab-1"]
  var app = App.new(1)
  Fs.denied = []
  app.act(:arrive_later(1))
  expect app.is_saved() and Fs.files.get("state/footprints/slab-1.damaged-1") == kept
}

test "a folder whose link runs into a plain file couldn't be read" {
  Fs.write_file("state/disk", "a plain file")
  file_details.make_symlink("disk/kept", "state/footprints")
  app = App.new(1)
  expect app.game().notice == :lost(:unreadable) and not app.is_guide_open
}

test "a slab that opens with another window's order keeps its cursor and its chosen animal" {
  var first = App.new(1), second = App.new(1)
  first.act(:move(:south))
  left = first.game()
  first.turn_to(1)
  second.act(:arrive_later(1))
  first.turn_to(-1)
  expect first.game().tracing == second.game().tracing
  expect first.game().cursor == left.cursor and first.game().trail() == left.trail()
}
