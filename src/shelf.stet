// The list of slabs that the player has worked on, and the choice of one to open.
import ./quarry { SlabNumber }
import ./record { Record }

pub data Row { number: SlabNumber, linked_count: Int, print_count: Size, has_star: Bool }

pub type Shelf {
  pub readonly rows: List<Row>,
  pub readonly chosen: Size,
  // The digits of a number to open instead of the chosen row.
  pub readonly typed: Text = "",
  // Whether the last key gave a number that's no slab's.
  pub readonly is_refused: Bool = false,
}
  claim @chosen < @rows.size

// `records` has one for each slab, including the open one.
pub fn Shelf.new(records: [Record], open: SlabNumber) -> Shelf {
  rows = records
    .filter_map(kept => if kept.number == open or kept.has_progress() {
      row_of(kept)
    } else {
      none
    })
    .sorted_by(row => row.number)
  chosen = rows.find_where(row => row.number == open) else panic("the open slab is listed")
  Shelf { rows, chosen }
}

fn row_of(kept: Record) -> Row {
  linked_count = kept.trails.sum(trail => trail.prints.size)
  Row { number: kept.number, linked_count, print_count: kept.print_count, has_star: kept.has_star }
}

pub fn Shelf.star_count(self) -> Int { @rows.count(row => row.has_star) }

// Chooses the row that's this many further down, if there is one.
pub fn Shelf.choose(edit self, offset: Int) {
  @typed.clear()
  @is_refused = false
  if 0 <= @chosen + offset < @rows.size { @chosen += offset }
}

pub fn Shelf.add_digit(edit self, digit: Char) {
  @is_refused = false
  @typed.push_char(digit)
}

pub fn Shelf.erase_digit(edit self) {
  @is_refused = false
  _ = @typed.pop()
}

// Returns the slab to open, or none if the number that was typed is refused.
pub fn Shelf.submit(edit self) -> SlabNumber? {
  if @typed.is_empty() { return @rows[@chosen].number }
  number = if @typed.to_int() is some(value) { SlabNumber.of(value) } else { none }
  @typed.clear()
  @is_refused = number is none
  number
}
