// Files that are damaged or out of reach: that the game says so, and sets them aside before it
// replaces them.
import file_details
import io
import tasks
import ./app { App }
import ./record { Record }
import ./samples { Move, earlier_work }
import ./store { first_file }

with store

fn keep_work() -> Record {
  kept = earlier_work()
  Fs.write_file(first_file, kept.encode())
  kept
}

// A name on the way to slab 1's file.
type Level = home | state | folder | file

fn Level.path(self) -> Path {
  match self {
    :home => "home"
    :state => "home/state"
    :folder => "home/state/footprints"
    :file => "home/state/footprints/slab-1"
  }
}

// The ways in which a link can lead nowhere.
type DeadEnd = missing_name | missing_folder | circle | plain_file

// Above the folder, the game can't tell a link into a plain file from a plain file, which README.md
// gives as a limit.
data BrokenLink { level: Level, end: DeadEnd }
  where level is :folder | :file or end is not :plain_file

fn BrokenLink.make(self) {
  beside: Path = match @level {
    :home => "beside"
    :state => "home/beside"
    :folder => "home/state/beside"
    :file => "home/state/footprints/beside"
  }

  match @end {
    :missing_name | :missing_folder => {}
    :circle => file_details.make_symlink("beside", beside)
    :plain_file => io.save(beside, "a plain file")
  }

  target: Path = if @end is :missing_name { "beside" } else { "beside/kept" }
  file_details.make_symlink(target, @level.path())
}

fn BrokenLink.is_in_place(self) -> Bool {
  _ = file_details.link_target(@level.path()) catch _ { return false }
  true
}

// What keeps the game from slab 1's file.
type Barrier = broken_link(BrokenLink) | no_permission

fn Barrier.raise(self) {
  match self {
    :broken_link(link) => {
      io.rename(link.level.path(), "away")
      link.make()
    }
    :no_permission => Fs.denied = [first_file]
  }
}

// Does nothing if it has been lifted already.
fn Barrier.lift(self) {
  Fs.denied = []
  if self is :broken_link(link) and io.exists("away") {
    io.remove_tree(link.level.path())
    io.rename("away", link.level.path())
  }
}

test "a file that couldn't be read as its slab opened is set aside, even if it can be read now" {
  var earlier = App.new(1)
  earlier.act(:link(:last))
  kept = Fs.files[first_file]
  Fs.denied = [first_file]
  var app = App.new(1)
  Fs.denied = []
  app.act(:arrive_later(1))
  expect app.is_saved() and Fs.files.get("{first_file}.damaged-1") == kept
}

type Event = play(Move) | come_back | fill_disk | empty_disk | remove_link | lift_barrier

test "trails that a slab opened without are reported, and then shown or set aside once" (
  barrier: Barrier,
  events: List<Event>,
) {
  kept = keep_work()
  barrier.raise()
  var app = App.new(1), was_shown = false
  expect app.game().notice == :lost(:unreadable) and not app.is_guide_open

  for event in events + [:lift_barrier, :empty_disk, :play(:clear), :play(:link)] {
    _ = tasks.sleep(1s)
    match event {
      :play(move) => app.act(move.action)
      :come_back => for number in [2, 1] { app.open(number) }
      :fill_disk => Fs.free_bytes = 0
      :empty_disk => Fs.free_bytes = 1_000_000
      :remove_link => if barrier is :broken_link(link) and link.is_in_place() {
        io.remove(link.level.path())
      }
      :lift_barrier => barrier.lift()
    }

    if app.game().tracing.trails == kept.trails { was_shown = true }
  }

  expect Fs.files.count((_, saved) => saved == kept.encode()) == if was_shown { 0 } else { 1 }
  later = App.new(1).game()
  expect app.is_saved() and later.tracing == app.game().tracing and later.has_star
}

test "a failure or a power cut while trails are set aside loses neither them nor their star" {
  kept = keep_work()
  if each(true, false) { Barrier.no_permission.raise() } else { Fs.files[first_file] = [] }
  var app = App.new(1)
  Barrier.no_permission.lift()
  io.save(Level.file.path(), kept.encode())
  io.sync_tree(".")

  (is_power_cut, delay) = (each(true, false), each(0..20))
  if is_power_cut { Disk.power_loss_after = delay } else { Fs.failing_changes = [delay] }
  app.act(:link(:last))
  if is_power_cut { Disk.restart(delay) }
  expect store.load(1) is :intact(found) and found.has_star
  expect Fs.files.values().has(kept.encode())

  Fs.failing_changes = []
  app.save()
  expect app.is_saved() and Fs.files.get("{first_file}.damaged-1") == kept.encode()
  expect not Fs.files.has("{first_file}.damaged-2")
}

test "a file that's out of reach on coming back is set aside, if it has another window's work" (
  barrier: Barrier,
  has_other_work: Bool,
) {
  var app = App.new(1)
  app.act(:link(:last))
  left = app.game()
  app.open(2)
  if has_other_work { _ = keep_work() }
  saved = Fs.files[first_file]
  barrier.raise()
  app.open(1)
  expect app.game() == left

  barrier.lift()
  app.act(:arrive_later(1))
  expect app.is_saved() and Fs.files.values().has(saved) == has_other_work
}

test "a folder whose link runs into a plain file couldn't be read" {
  Fs.write_file("home/state/disk", "a plain file")
  file_details.make_symlink("disk/kept", "home/state/footprints")
  app = App.new(1)
  expect app.game().notice == :lost(:unreadable) and not app.is_guide_open
}

test "a folder that simply isn't there means nothing kept, even if it can't be made" {
  match each(0..4) {
    0 => {}
    1 => Fs.free_bytes = 0
    2 => Fs.write_file("home", "a plain file")
    else => file_details.make_folder("home", 0o555)
  }

  app = App.new(1)
  expect app.game().notice is none and app.is_guide_open
}
