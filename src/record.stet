// What's kept of a slab between sittings, and how that's written as bytes.
import bytes { Bytes }
import crc
import ./quarry { SlabNumber }
import ./rules
import ./slab { Slab, Trail }
import ./tracing { Tracing }

// `print_count` is the whole slab's. It's here so that slabs can be listed without being dug.
pub data Record { number: SlabNumber, print_count: Size, trails: List<Trail>, has_star: Bool }

pub Record is Bytes { is_saved = true }

// What was found where a slab's record belongs.
pub type Found = nothing | intact(Record) | damaged | unreadable

pub fn Record.encode(self) -> List<u8> { sealed(bytes.encode(self)) }

// A record that's whole, but of another slab, counts as damaged.
pub fn decode(saved: [u8], number: SlabNumber) -> Found {
  payload = unsealed(saved) else return :damaged
  kept = bytes.try_decode<Record>(payload) else return :damaged
  if kept.number == number { :intact(kept) } else { :damaged }
}

pub spec fn Record.fits(self, jumble: Slab) -> Bool {
  @print_count == jumble.prints.size and rules.is_account_of(@trails, jumble)
}

pub fn Record.tracing_on(self, jumble: Slab) -> Tracing? {
  claim (result is not none) == @fits(jumble)
  claim if result is some(account) { account.slab == jumble and account.trails == @trails }

  if @print_count != jumble.prints.size { return none }
  Tracing.of(jumble, @trails)
}

// Adds a checksum, since a changed byte could otherwise read as some other print.
fn sealed(payload: [u8]) -> List<u8> { concat([payload, crc.crc32(0, payload).le_bytes()]) }

fn unsealed(saved: [u8]) -> [u8]? {
  end = try Size.of(saved.size - 4)
  if saved[end..] == crc.crc32(0, saved[..end]).le_bytes() { saved[..end] } else { none }
}
