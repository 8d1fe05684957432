// Draws trails as thin lines of Braille dots, which come two across and four down in a cell.
import extra/tui { Frame }
import ./layout { Layout }
import ./palette
import ./slab { Print, Species, Spot }

const blank_braille = 0x2800
const dot_bits: [[u32; 2]; 4] = [[0x01, 0x08], [0x02, 0x10], [0x04, 0x20], [0x40, 0x80]]

pub fn draw(edit frame: Frame, at: Layout, species: Species, prints: [Print]) {
  var cells = Map<(Int, Int), u32>()
  for to in 1..max(prints.size, 1) {
    add_line(edit cells, dot(at, prints[to - 1].spot), dot(at, prints[to].spot))
  }

  for (column, row), bits in cells {
    char = Char.of(blank_braille + bits) else panic("every pattern of dots is a character")
    frame.put(column, row, "{char}", palette.on_mud(palette.coat(species)))
  }
}

fn dot(at: Layout, spot: Spot) -> (Int, Int) {
  (column, row) = at.cell(spot)
  (2 * column, 4 * row + 2)
}

fn add_line(edit cells: Map<(Int, Int), u32>, from: (Int, Int), to: (Int, Int)) {
  length = max((to.0 - from.0).abs(), (to.1 - from.1).abs())
  for along in 0..length {
    x = from.0 + (to.0 - from.0) * along / length
    y = from.1 + (to.1 - from.1) * along / length
    cells.get_or_insert((x / 2, y / 4), 0) |= dot_bits[y % 4][x % 2]
  }
}
