import ./samples { sample_record }

fn sample_shelf() -> Shelf {
  Shelf.new([sample_record(10, 1), sample_record(2, 1), sample_record(5, 0)], 5)
}

test "the open slab is listed and chosen, among those with a linked print or a star" (
  drawn: List<(u8, u8, Bool)>,
  open: u8,
) {
  others =
    drawn.map(((number, linked, has_star)) => sample_record(1 + number % 12, linked % 3, has_star))
  current = sample_record(1 + open % 12, open % 5)
  records = Map.of(others + [current], kept => (kept.number, kept))
  var expected = List<Row>()
  for number in 1..=12 {
    Record { trails, has_star, .. } = records.get(number) else continue
    linked_count = trails[0].prints.size
    if linked_count > 0 or has_star or number == current.number {
      expected.push(Row { number, linked_count, print_count: 15, has_star })
    }
  }

  shelf = Shelf.new(records.values(), current.number)
  expect shelf.rows == expected and shelf.rows[shelf.chosen].number == current.number
}

test "choosing stops at the first row and the last, and drops what was typed" {
  var shelf = sample_shelf()
  shelf.add_digit('7')
  (offset, number) = each((-1, 2), (1, 10))
  for _ in 0..3 { shelf.choose(offset) }
  expect shelf.submit() == number
}

test "a number that's typed is opened instead, if it's a slab's" {
  var shelf = sample_shelf()
  (digits, number): (Str, SlabNumber?) = each(
    ("24", some(24)),
    ("000000000000000000000007", some(7)),
    ("9223372036854775807", some(Int.max_value())),
    ("9223372036854775808", none),
    ("18446744073709551617", none),
    ("0", none),
  )
  for digit in "{digits}3".chars { shelf.add_digit(digit) }
  shelf.erase_digit()
  expect shelf.submit() == number and shelf.is_refused == (number is none)

  // The next key begins afresh.
  shelf.erase_digit()
  expect shelf == sample_shelf()
}
