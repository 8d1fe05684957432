// What's kept between sittings, and how that's written as bytes.
import bytes { Bytes }
import crc
import ./quarry { SlabNumber }
import ./rules
import ./slab { Slab, Trail }
import ./tracing { Tracing }

pub data Record {
  number: SlabNumber,
  // This is the whole slab's. It's here so that slabs can be listed without being dug.
  print_count: Size,
  trails: List<Trail>,
  has_star: Bool,
  changed_at: Moment,
}

pub Record is Bytes { is_saved = true }

// What was found where a slab's record belongs.
pub type Found = nothing | intact(Record) | damaged | unreadable

// Why what was kept for a slab can't be brought back.
pub type Loss = damaged | unreadable

// What a slab can make of what was found for it.
pub type Verdict = nothing | sound(Tracing) | lost(Loss)

// A record that doesn't fit the slab counts as damaged.
pub fn Found.verdict(self, jumble: Slab) -> Verdict {
  match self {
    :nothing => :nothing
    :intact(kept) => if kept.tracing_on(jumble) is some(account) {
      :sound(account)
    } else {
      :lost(:damaged)
    }
    :damaged => :lost(:damaged)
    :unreadable => :lost(:unreadable)
  }
}

// A star counts even if its record doesn't fit the slab.
pub fn Found.has_star(self) -> Bool { self is :intact(kept) and kept.has_star }

pub fn Record.encode(self) -> List<u8> { sealed(bytes.encode(self)) }

// A record that's whole, but of another slab, counts as damaged.
pub fn decode(saved: [u8], number: SlabNumber) -> Found {
  claim result is :damaged or (result is :intact(kept) and kept.number == number)

  payload = unsealed(saved) else return :damaged
  kept = bytes.try_decode<Record>(payload) else return :damaged
  if kept.number == number { :intact(kept) } else { :damaged }
}

pub proof fn reads_back(kept: Record) { claim decode(kept.encode(), kept.number) == :intact(kept) }

pub fn Record.has_progress(self) -> Bool {
  @has_star or @trails.any(trail => not trail.prints.is_empty())
}

pub spec fn Record.fits(self, jumble: Slab) -> Bool {
  @print_count == jumble.prints.size and rules.is_account_of(@trails, jumble)
}

pub fn Record.tracing_on(self, jumble: Slab) -> Tracing? {
  claim (result is not none) == @fits(jumble)
  claim if result is some(account) { account.slab == jumble and account.trails == @trails }

  if @print_count != jumble.prints.size { return none }
  Tracing.of(jumble, @trails)
}

// Whether another window has saved a later change than ours, as it may have while ours couldn't be
// saved. A time that's still to come is from a clock that was wrong, and mustn't hold up every
// save.
pub fn is_overtaken(ours: Moment, theirs: Moment, now: Moment) -> Bool { ours < theirs <= now }

// Returns what to save when `theirs` is already there. The later change wins, whole.
pub fn merged(ours: Record, theirs: Record, jumble: Slab, now: Moment) -> Record {
  claim result.has_star == (ours.has_star or theirs.has_star)
  claim result == Record {
    ..if ours.changed_at < theirs.changed_at <= now and theirs.fits(jumble) {
      theirs
    } else {
      ours
    },
    has_star: result.has_star,
  }

  theirs_wins =
    is_overtaken(ours.changed_at, theirs.changed_at, now) and theirs.tracing_on(jumble) is not none
  later = if theirs_wins { theirs } else { ours }
  Record { ..later, has_star: ours.has_star or theirs.has_star }
}

// The slab that was opened last.
pub data Bookmark { number: SlabNumber, opened_at: Moment }

pub Bookmark is Bytes { is_saved = true }

pub fn Bookmark.encode(self) -> List<u8> { sealed(bytes.encode(self)) }

pub fn Bookmark.decode(saved: [u8]) -> Bookmark? { bytes.try_decode<Bookmark>(try unsealed(saved)) }

// Adds a checksum, since a changed byte could otherwise read as some other print.
fn sealed(payload: [u8]) -> List<u8> { concat([payload, crc.crc32(0, payload).le_bytes()]) }

fn unsealed(saved: [u8]) -> [u8]? {
  end = try Size.of(saved.size - 4)
  if saved[end..] == crc.crc32(0, saved[..end]).le_bytes() { saved[..end] } else { none }
}
