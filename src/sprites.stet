// Pictures of the animals, in pixels that are one column wide and half a row tall.
import ./slab { Foot, Species }

pub const width = 9
pub const height = 7

// The legs are the last rows. To bow, an animal folds them and sinks to the ground.
const leg_rows = 2

// Each faces right. An l or an r is a foot, which shows while it's on the ground.
table picture(species: Species) -> [Str; height] {
  :dasher   => [
    ".....###.",
    ".....#.##",
    "#....###.",
    "##.####..",
    ".#####.#.",
    "..#.#....",
    "..llrr...",
  ]
  :sailback => [
    "..#.#....",
    ".#####...",
    ".####.###",
    "..#####.#",
    "#########",
    "..#..#...",
    "..ll.rr..",
  ]
  :waddler  => [
    "....###..",
    "....#.###",
    "#...###..",
    "#######..",
    ".#####...",
    "..#.#....",
    "..llrr...",
  ]
  :hornface => [
    "....#....",
    "....##..#",
    ".##.####.",
    "######.##",
    "########.",
    ".#..#....",
    ".ll.rr...",
  ]
  :tallneck => [
    "......###",
    "......#.#",
    "......##.",
    "..###.#..",
    "#######..",
    "..#..#...",
    "..l..r...",
  ]
  :mudpup   => [
    ".........",
    ".........",
    "#.....###",
    "#..####.#",
    ".########",
    "..#...#..",
    ".ll...rr.",
  ]
}

// `lifted` is the foot that's off the ground, if one is.
pub data Stance { faces_left: Bool = false, lifted: Foot? = none, is_bowing: Bool = false }

// Returns the pixels to paint, counted right and down from the middle of the animal's feet.
pub fn pixels(species: Species, stance: Stance) -> List<(Int, Int)> {
  var painted = List<(Int, Int)>()
  for row, line in picture(species) {
    for column, mark in line.bytes {
      is_shown = match mark {
        'l' => stance.lifted != :left
        'r' => stance.lifted != :right
        else => mark == '#'
      }

      across = column - width / 2
      down = row - (height - 1) + if stance.is_bowing { leg_rows } else { 0 }
      if not is_shown or down > 0 { continue }
      painted.push((if stance.faces_left { -across } else { across }, down))
    }
  }

  painted
}

test "every picture is the same size, and has both feet" {
  species = each(Species.all)
  expect picture(species).all(line => line.size == width)
  expect pixels(species, Stance { lifted: each(Foot.all) }).size < pixels(species, Stance {}).size
}
