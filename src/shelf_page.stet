// Draws the shelf, in place of the slab and its field notes.
import extra/tui { Frame, Style }
import ./layout { Layout }
import ./palette
import ./shelf { Shelf }

pub fn draw(edit frame: Frame, at: Layout, listed: Shelf) {
  heading = "The shelf: {listed.star_count().with_noun("star", "stars")}"
  frame.put(at.left + 1, at.slab_top() + 1, heading, Style { ..palette.advice, bold: true })

  // The list scrolls to keep the chosen row in the middle, as far as its ends allow.
  top = at.slab_top() + 3
  height = at.message_top() - 1 - top
  first = max(min(listed.chosen - height / 2, listed.rows.size - height), 0)
  number_width = "{listed.rows[listed.rows.size - 1].number}".size
  for index, row in listed.rows[first..].first_items(height) {
    is_chosen = first + index == listed.chosen
    number = "{row.number}".pad_start(number_width)
    count = "{row.linked_count}/{row.print_count}".pad_start(5)
    frame.put(
      at.left + 1,
      top + index,
      "{if is_chosen { "▶" } else { " " }} Slab {number}   {count} {if row.has_star { "★" } else { " " }} ",
      Style { ..palette.plain, reverse: is_chosen },
    )
  }
}
