// The folder in which progress is kept. Each slab has a file of its own, so that damage to one
// leaves the others alone. No other module uses files.
import file_details
import io
import settings
import ./quarry { SlabNumber }
import ./record { Bookmark, Found, Record }
import ./slab { Slab, Trail }

type NoFolder {}

fn folder() -> Path {
  settings.path("XDG_STATE_HOME/footprints")
    else settings.path("HOME/.local/state/footprints")
    else fail NoFolder {}
}

const slab_prefix = "slab-"

fn file_name(number: SlabNumber) -> Text { "{slab_prefix}{number}" }

fn number_in(name: Str) -> SlabNumber? {
  digits = try name.strip_prefix(slab_prefix)
  SlabNumber.of(try digits.to_int())
}

type Unreadable {}

// Returns none if there's no such file, but fails for a link that leads nowhere. A pipe or a folder
// in its place reads as a damaged file.
fn contents(name: Str) -> List<u8>? {
  home = folder() catch NoFolder(_) { return none }
  if not io.exists("{home}/{name}") { return none }
  stat = io.stat("{home}/{name}") else fail Unreadable {}
  if stat.kind is :file { io.read("{home}/{name}") } else { List<u8>() }
}

// Makes the folder if it's missing, and fails if it, or one above it, is a link that leads nowhere.
// The game may not look above its folder, so trying to make it is the only way to find such a link.
fn reach_or_make_folder() {
  home = folder() catch NoFolder(_) { return }

  // If `stat` came first, a folder that another game has just made could pass for such a link.
  if io.exists(home) {
    if io.stat(home) is none { fail Unreadable {} }
  } else {
    // A folder that can't be made for any other reason just holds nothing.
    io.make_folders(home) catch e {
      if e.reason is :missing { fail Unreadable {} }
    }
  }
}

fn read_record(number: SlabNumber) -> Found {
  saved = contents(file_name(number)) catch _ { return :unreadable }
  record.decode(saved else return :nothing, number)
}

// This changes no file, so a damaged slab says so each time that it's opened, until it's saved
// anew.
pub fn load(number: SlabNumber) -> Found {
  reach_or_make_folder() catch _ { return :unreadable }
  read_record(number)
}

// Returns the records that can be read. A slab that's left out says what's wrong when it's opened.
pub fn load_all() -> List<Record> {
  names = io.list_names(folder()) catch _ { return [] }
  names.filter_map(name => if read_record(try number_in(name)) is :intact(kept) {
    kept
  } else {
    none
  })
}

// Another game's save is over well within this, unless that game has been stopped.
const max_wait = 1s

// Keeps other games from saving until the result is dropped. Reading needs no turn, since a file is
// only ever replaced whole.
fn take_turn() -> io.Lock {
  home = folder()
  if io.stat(home) is none { io.make_folders(home) }
  io.lock("{home}/", max_wait)
}

// Which sound trails a save may replace without setting them aside.
pub type Replaceable =
  // The window has missed nothing that was kept for the slab.
  | any_trails
  // The slab opened without what was kept for it, so any trails that turn up may be those.
  | no_trails
  // The window may have missed something too, but it knows these trails to be its own.
  | own_trails(List<Trail>)

fn Replaceable.includes(self, trails: [Trail]) -> Bool {
  match self {
    :any_trails => true
    :no_trails => false
    :own_trails(own) => own == trails
  }
}

pub type Saved = in_place | after_setting_aside

// `jumble` is the slab that the record is of.
pub fn save(ours: Record, jumble: Slab, replaceable: Replaceable) -> Saved {
  claim if succeeds { write returned _ }

  // What's there is replaced only if it's known to be sound, or has been set aside.
  claim before write(_) {
    last load(ours.number) returned found
      and (found is :nothing
        or (found is :intact(theirs) and theirs.fits(jumble))
        or is_set_aside(ours.number))
  }

  // So has a sound record that this game couldn't bring back.
  claim before write(written) {
    if replaceable is not :any_trails and last load(ours.number) returned :intact(theirs) {
      written == theirs or replaceable == :own_trails(theirs.trails) or is_set_aside(ours.number)
    }
  }

  claim if succeeds and result is :after_setting_aside { is_set_aside(ours.number) }

  // Our trails are written whole, unless those that are there are from a later change.
  claim before write(written) {
    written.trails == ours.trails
      or (last load(ours.number) returned :intact(theirs)
        and theirs.changed_at > ours.changed_at
        and written.trails == theirs.trails)
  }

  // A save neither loses a star nor makes one up.
  claim before write(written) {
    last load(ours.number) returned found
      and written.number == ours.number
      and written.has_star == (ours.has_star or (found is :intact(theirs) and theirs.has_star))
  }

  _turn = take_turn()
  name = file_name(ours.number)
  var next = ours, saved = Saved.in_place
  match load(ours.number) {
    :nothing => {}
    :intact(theirs) => {
      next = record.merged(ours, theirs, jumble, Clock.now())
      was_missed = not replaceable.includes(theirs.trails)
      if (was_missed and next != theirs) or theirs.tracing_on(jumble) is none {
        copy_aside(name)
        saved = :after_setting_aside
      }
    }
    :damaged => {
      set_aside(name)
      saved = :after_setting_aside
    }
    // It may well be whole, and readable again later.
    :unreadable => fail Unreadable {}
  }

  write(next)
  saved
}

spec fn is_set_aside(number: SlabNumber) -> Bool {
  set_aside(file_name(number)) returned _ or copy_aside(file_name(number)) returned _
}

fn write(kept: Record) {
  io.save("{folder()}/{file_name(kept.number)}", kept.encode())
}

const bookmark_name = "last-opened"

// Returns none if that isn't known. All that's lost then is a shortcut, so the reason isn't given.
pub fn last_opened() -> SlabNumber? {
  saved = contents(bookmark_name) catch _ { return none }
  Bookmark.decode(try saved)?.number
}

pub fn save_bookmark(ours: Bookmark) {
  _turn = take_turn()
  if contents(bookmark_name) is some(saved) {
    match Bookmark.decode(saved) {
      some(theirs) => if record.is_overtaken(ours.opened_at, theirs.opened_at, Clock.now()) {
        return
      }
      none => set_aside(bookmark_name)
    }
  }

  io.save("{folder()}/{bookmark_name}", ours.encode())
}

fn aside_name(name: Str, number: Int) -> Text { "{name}.damaged-{number}" }

// Returns the number in the first name that's free of NAME.damaged-1, NAME.damaged-2 and so on.
fn first_free_number(name: Str) -> Int {
  home = folder()
  var number = 1
  while io.exists("{home}/{aside_name(name, number)}") { number += 1 }
  number
}

fn set_aside(name: Str) {
  home = folder()
  io.rename_new("{home}/{name}", "{home}/{aside_name(name, first_free_number(name))}")
}

// Sets a copy aside, so that the file and its star are still in place if the save gets no further.
// The next try then finds that copy, and makes no other.
fn copy_aside(name: Str) {
  home = folder()
  free = first_free_number(name)
  for taken in 1..free {
    is_copied = (contents(aside_name(name, taken)) == contents(name)) catch _ { false }
    if is_copied { return io.sync(home) }
  }

  file_details.copy_new("{home}/{name}", "{home}/{aside_name(name, free)}")
}
