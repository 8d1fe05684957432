import tasks
import ./samples { crossroads, sample_record, slab_of }

with store

fn keep(kept: Record) { _ = save(kept, slab_of(crossroads()), :any_trails) }

test "each slab loads as it was last saved" {
  expect load(1) is :nothing
  for kept in [sample_record(1, 1), sample_record(2, 2), sample_record(1, 3)] { keep(kept) }
  expect load(1) == :intact(sample_record(1, 3)) and load(2) == :intact(sample_record(2, 2))
  expect load(3) is :nothing and Fs.files.size == 2
}

test "the folder is under the home folder if XDG_STATE_HOME is unset or empty" {
  Env.vars = Map.of_pairs([("HOME", "home")])
  if each(true, false) { Env.vars["XDG_STATE_HOME"] = "" }
  keep(sample_record(1, 1))
  expect Fs.files.keys() == ["home/.local/state/footprints/slab-1"]
}

test "with no home at all, nothing is found and nothing can be saved" {
  Env.vars = Map()
  expect load(1) is :nothing
  expect keep(sample_record(1, 1)) fails NoFolder {}
}

test "whatever is damaged or doesn't fit is set aside by the next save, and never overwritten" {
  keep(sample_record(2, 2))
  bad_files: List<List<u8>> = [
    [],
    copy sample_record(1, 1).encode()[..40],
    sample_record(2, 2).encode(),
    Record { ..sample_record(1, 1), trails: [] }.encode(),
  ]
  for bad in bad_files {
    Fs.files[first_file] = bad
    _ = load(1)
    expect Fs.files.get(first_file) == bad
    keep(sample_record(1, 3))
  }

  expect load(1) == :intact(sample_record(1, 3)) and load(2) == :intact(sample_record(2, 2))
  for at, bad in bad_files { expect Fs.files.get("{first_file}.damaged-{at + 1}") == bad }
}

test "a folder in a file's place is set aside too" {
  Fs.write_file("{first_file}/inside", "mine")
  expect load(1) is :damaged
  keep(sample_record(1, 1))
  expect load(1) == :intact(sample_record(1, 1)) and Fs.files.has("{first_file}.damaged-1/inside")
}

test "a file that can't be read isn't replaced" {
  keep(sample_record(1, 1))
  Fs.denied = [first_file]
  expect load(1) is :unreadable
  expect keep(sample_record(1, 2)) fails Unreadable {}
  Fs.denied = []
  expect load(1) == :intact(sample_record(1, 1))
}

test "a power cut at any point in a save leaves the old record or the new" {
  keep(sample_record(1, 1))
  Disk.power_loss_after = each(0..12)
  was_saved = {
    keep(sample_record(1, 2))
    true
  } catch _ {
    false
  }

  Disk.restart(each(0..6))
  expect load(1) == :intact(sample_record(1, 2))
    or (not was_saved and load(1) == :intact(sample_record(1, 1)))
  keep(sample_record(1, 3))
  expect load(1) == :intact(sample_record(1, 3))
}

test "the later change wins, whichever is saved first, and a star from either stays" {
  earlier = Record {
    ..sample_record(1, 1),
    has_star: each(true, false),
    changed_at: Clock.now() - 2s,
  }

  later = Record {
    ..sample_record(1, 2),
    has_star: each(true, false),
    changed_at: Clock.now() - 1s,
  }

  for kept in each([earlier, later], [later, earlier]) { keep(kept) }
  expect load(1) == :intact(Record { ..later, has_star: earlier.has_star or later.has_star })
}

test "a record from the same moment, or from the future, doesn't hold up a save" {
  keep(Record { ..sample_record(1, 1), changed_at: Clock.now() + each(0s, 1h, 900_000h) })
  ours = Record { ..sample_record(1, 2), changed_at: Clock.now() }
  keep(ours)
  expect load(1) == :intact(ours)
}

test "a record that doesn't fit never wins, but its star stays" {
  keep(Record { ..sample_record(1, 1), trails: [], has_star: true, changed_at: Clock.now() })
  keep(sample_record(1, 2))
  expect load(1) == :intact(Record { ..sample_record(1, 2), has_star: true })
}

test "a save gives up if another game keeps its turn" {
  _turn = take_turn()
  expect keep(sample_record(1, 1)) fails io.Error { reason: :busy, .. }
}

test "games that save over a damaged file at the same time lose no star, and no damaged byte" {
  Fs.files[first_file] = copy "torn".bytes
  var was_saved = List<Bool>()
  simulate(() => {
    was_saved = tasks.map_index(3, window => {
      keep(Record { ..sample_record(1, window), has_star: window == 0 }) catch _ { return false }
      true
    })
  })

  keep(sample_record(1, 4))
  :intact(kept) = load(1) else panic("it was just saved")
  expect kept.trails == sample_record(1, 4).trails and (kept.has_star or not was_saved[0])
  expect Fs.files.get("{first_file}.damaged-1") == "torn".bytes
  expect not Fs.files.has("{first_file}.damaged-2")
}

test "the slab that was opened last is known, whichever bookmark is saved first" {
  expect last_opened() is none
  earlier = Bookmark { number: 5, opened_at: Clock.now() - 2s }
  later = Bookmark { number: 12, opened_at: Clock.now() - 1s }
  for bookmark in each([earlier, later], [later, earlier]) { save_bookmark(bookmark) }
  expect last_opened() == 12
}

test "a damaged bookmark names no slab, and is set aside" {
  torn = copy Bookmark { number: 12, opened_at: Clock.now() }.encode()[..each(0, 9)]
  Fs.files["home/state/footprints/last-opened"] = torn
  expect last_opened() is none
  save_bookmark(Bookmark { number: 3, opened_at: Clock.now() })
  expect last_opened() == 3 and Fs.files.get("home/state/footprints/last-opened.damaged-1") == torn
}

test "all the whole records are loaded, whatever else is in the folder" {
  expect load_all().is_empty()
  for number in [1, 2, Int.max_value()] { keep(sample_record(number, 2)) }
  for name in ["slab-2", "slab-0", "slab-", "slab-3.damaged-1", "notes"] {
    Fs.files["home/state/footprints/{name}"] = sample_record(3, 1).encode()
  }

  expect load_all() == [sample_record(1, 2), sample_record(Int.max_value(), 2)]
}
