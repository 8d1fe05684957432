// How tests name a print of a real slab, and walk the cursor to it.
import ./cursor { Cursor }
import ./quarry { SlabNumber }
import ./slab { Heading, Print, Slab, Spot }

// A column and a row, with (1, 1) at the top left. `at` is for a spot that has just one print.
pub type Place = at(Int, Int) | top(Int, Int) | beneath(Int, Int)

// On slab 1, these begin two of the true trails, and just show their gaits.
pub const dasher_start: List<Place> = [:at(10, 1), :at(10, 3), :top(9, 3)]
pub const tallneck_start: List<Place> = [:at(2, 9), :at(2, 8), :at(4, 8)]

pub fn Place.of(jumble: Slab, print: Print) -> Place {
  (column, row) = (print.spot.column + 1, print.spot.row + 1)
  if print.is_on_top { return :top(column, row) }
  if jumble.is_stacked(print.spot) { return :beneath(column, row) }
  :at(column, row)
}

pub fn Place.print(self, jumble: Slab) -> Print {
  jumble.prints.first_where(it => Place.of(jumble, it) == self) else panic("no print is {self}")
}

// Returns the moves that take the cursor to a print.
pub fn route(jumble: Slab, from: Cursor, print: Print) -> List<Heading> {
  target = Cursor.on(jumble, print)
  var at = from, moves = List<Heading>()
  while at != target {
    heading = toward(at, target)
    moves.push(heading)
    at = at.moved(jumble, heading)
  }

  moves
}

fn toward(from: Cursor, to: Cursor) -> Heading {
  if from.spot.column < to.spot.column { return :east }
  if from.spot.column > to.spot.column { return :west }
  if (from.spot.row, from.is_beneath) < (to.spot.row, to.is_beneath) { :south } else { :north }
}

pub table move_key(heading: Heading) -> Str {
  :north => "w"
  :west  => "a"
  :south => "s"
  :east  => "d"
  else   => panic("no key goes that way")
}

// Returns the keys that go to a place from anywhere, by way of the top left corner.
pub fn keys_to(number: SlabNumber, place: Place) -> Text {
  jumble = quarry.dig(number)
  moves = route(jumble, Cursor { spot: Spot { column: 0, row: 0 } }, place.print(jumble))
  "a".repeat(11) + "w".repeat(18) + moves.map(move_key).join("")
}

pub fn keys_to_link(number: SlabNumber, places: [Place]) -> Text {
  places.map(place => "{keys_to(number, place)} ").join("")
}
