// A test that's declared `with store` gets an empty disk, with the folder at home/state/footprints.
import system { FakeDisk, FakeEnv }

with Env = FakeEnv { vars: Map.of_pairs([("XDG_STATE_HOME", "home/state")]) },
  Fs, Disk, FileInfo, FileControl = FakeDisk.new()

pub const first_file = "home/state/footprints/slab-1"
