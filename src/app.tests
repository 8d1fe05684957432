import file_details
import system { FakeDisk, FakeEnv }

with Env = FakeEnv { vars: Map.of_pairs([("XDG_STATE_HOME", "state")]) },
  Fs, Disk, FileInfo, FileControl = FakeDisk.new()

test "a slab is as it was left, when the player comes back to it" {
  var app = App.new(1)
  app.act(:link(:first))
  left = app.game().tracing
  app.turn_to(1)
  expect app.game().number == 2 and app.game().tracing.linked_count() == 0
  app.turn_to(-1)
  expect app.game().tracing == left
}

test "there's no slab before the first or after the last" {
  (number, offset) = each((1, -1), (Int.max_value(), 1))
  var app = App.new(number)
  app.turn_to(offset)
  expect app.game().number == number
}

test "a file that couldn't be read as its slab opened is set aside, even if it can be read now" {
  var earlier = App.new(1)
  earlier.act(:link(:last))
  kept = Fs.files["state/footprints/slab-1"]
  Fs.denied = ["state/footprints/slab-1"]
  var app = App.new(1)
  Fs.denied = []
  app.act(:arrive_later(1))
  expect app.is_saved() and Fs.files.get("state/footprints/slab-1.damaged-1") == kept
}

test "a folder whose link runs into a plain file couldn't be read" {
  Fs.write_file("state/disk", "a plain file")
  file_details.make_symlink("disk/kept", "state/footprints")
  app = App.new(1)
  expect app.game().notice == :lost(:unreadable) and not app.is_guide_open
}
