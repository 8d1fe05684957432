// Reads a frame as a player does, by what README.md says that the marks mean. This calls none of
// the code that draws, and has its own measurements, so that a slip there isn't repeated here.
import extra/tui { Frame, Style }
import ./slab { Animal, Heading, Print, Species, Spot, Step, Stride, Turn }

pub data Cell { char: Char, style: Style }

// `left` and `top` are the corner of the game, and a spot is `scale` rows tall.
pub data Screen { cells: List<List<Cell>>, left: Int, top: Int, scale: Int }

// The smallest screen, the largest that's drawn small, and two that are drawn large.
pub const sizes: [(Int, Int); 4] = [(80, 24), (103, 40), (104, 33), (131, 38)]

pub fn Screen.new(frame: Frame) -> Screen {
  (scale, width, height) = if frame.columns >= 104 and frame.rows >= 33 {
    (3, 104, 33)
  } else {
    (2, 80, 24)
  }

  var cells = List<List<Cell>>()
  for runs in frame.runs() {
    var line =
      runs.flat_map(run => run.text.char_list().map(char => Cell { char, style: run.style }))
    line.grow_to(frame.columns, Cell { char: ' ', style: Style {} })
    cells.push(line)
  }

  Screen { cells, left: (frame.columns - width) / 2, top: (frame.rows - height) / 2, scale }
}

// Returns the column and row of a spot's dot.
pub fn Screen.middle(self, spot: Spot) -> (Int, Int) {
  (@left + 2 + @scale + 2 * @scale * spot.column, @top + @scale + @scale * spot.row)
}

pub fn Screen.notes_left(self) -> Int { @left + 24 * @scale + 5 }

pub fn spots() -> List<Spot> {
  List.filled_by(12 * 9, at => Spot { column: at % 12, row: at / 12 })
}

// An arrow is read as a direction on the screen, and not by the name of its heading.
table direction(arrow: Char) -> (Int, Int)? {
  '↖'  => (-1, -1)
  '↑'  => (0, -1)
  '↗'  => (1, -1)
  '←'  => (-1, 0)
  '→'  => (1, 0)
  '↙'  => (-1, 1)
  '↓'  => (0, 1)
  '↘'  => (1, 1)
  else => none
}

// A print as it's drawn. `tag` is the mark on the side of its arrow that has no outline.
pub data Mark { print: Print, tag: Char, style: Style }

fn Screen.mark_at(self, spot: Spot, rows_down: Int) -> Mark? {
  (column, row) = @middle(spot)
  [before, arrow, after] = @cells[row + rows_down][column - 1..column + 2] else panic("three cells")
  way = try direction(arrow.char)
  heading = Heading.all.first_where(it => (it.across, it.down) == way) else panic("no such heading")
  (foot, shape, tag): (slab.Foot, slab.Shape, Char) = match (before.char, after.char) {
    ('(', other) => (:left, :pads, other)
    ('{', other) => (:left, :claws, other)
    (other, ')') => (:right, :pads, other)
    (other, '}') => (:right, :claws, other)
    else => return none
  }

  Mark { print: Print { spot, heading, foot, shape }, tag, style: arrow.style }
}

// Returns the prints from the top left on. One is on top if another is drawn just below it.
pub fn Screen.marks(self) -> List<Mark> {
  var found = List<Mark>()
  for spot in spots() {
    beneath = @mark_at(spot, 1)
    if @mark_at(spot, 0) is some(mark) {
      found.push(Mark { ..mark, print: Print { ..mark.print, is_on_top: beneath is not none } })
    }

    if beneath is some(mark) { found.push(mark) }
  }

  found
}

// Returns the column and row of each cell beside the field notes that passes the test.
pub fn Screen.find(self, is_wanted: fn(Cell) -> Bool) -> List<(Int, Int)> {
  var found = List<(Int, Int)>()
  for row in @top + 1..@top + 9 * @scale + 3 {
    for column in 0..@notes_left() {
      if is_wanted(@cells[row][column]) { found.push((column, row)) }
    }
  }

  found
}

pub fn Screen.arrow_count(self) -> Int { @find(cell => direction(cell.char) is not none).size }

// A step that isn't known is none. `is_cut_short` says that `steps` are only the latest ones.
pub data Card {
  number: Int,
  animal: Animal,
  linked: Int,
  steps: List<Step?>,
  is_cut_short: Bool,
  is_selected: Bool,
  is_checked: Bool,
}

// Eighths of a circle to the right.
table turn(sign: Char) -> Turn? {
  '↶'  => -3
  '«'  => -2
  '‹'  => -1
  '^'  => 0
  '›'  => 1
  '»'  => 2
  '↷'  => 3
  'v'  => 4
  else => none
}

pub fn read_step(word: Str) -> Step {
  [sign, digit] = word.char_list() else panic("{word} isn't a step")
  Step { turn: turn(sign) else panic("{word} has no turn"), stride: Stride(number_in("{digit}")) }
}

fn read_steps(words: Str, unknown: Str) -> List<Step?> {
  words.words().map(word => if word == unknown { none } else { some(read_step(word)) })
}

fn number_in(word: Str) -> Int { word.to_int() else panic("{word} isn't a number") }

pub fn text_of(cells: [Cell]) -> Text {
  var line = ""
  for cell in cells { line.push_char(cell.char) }
  line.trim()
}

fn Screen.note(self, row: Int) -> Text { text_of(@cells[row][@notes_left()..]) }

// Returns the cards from the top down.
pub fn Screen.cards(self) -> List<Card> {
  var found = List<Card>()
  for row in @top + 1..@top + 9 * @scale + 3 {
    gait = @note(row).strip_prefix("gait") else continue
    found.push(read_card(@note(row - 1), gait, @note(row + 1)))
  }

  found
}

// Such as "Dasher 8/8 ✓".
fn Card.summary(self) -> Text {
  "{@animal.species.title} {@linked}/{@animal.print_count}{if @is_checked { " ✓" } else { "" }}"
}

pub fn cards(frame: Frame) -> List<Text> { Screen(frame).cards().map(card => card.summary()) }

pub fn chosen_card(frame: Frame) -> Text {
  shown = Screen(frame).cards()
  (shown.first_where(card => card.is_selected) else panic("no card is chosen")).summary()
}

// Returns the two rows for messages as one line. The frame has to be 80 by 24.
pub fn message(frame: Frame) -> Text {
  frame.text().lines()[21..23].map(line => line.trim()).join(" ").trim()
}

// Returns the shelf's heading and then its rows, with one space between words.
pub fn shelf_lines(frame: Frame) -> List<Text> {
  frame.text()
    .lines()
    .map(line => line.words().list().join(" "))
    .filter(line => line.starts_with("The shelf") or line.trim_prefix("▶ ").starts_with("Slab "))
}

fn read_card(heading: Str, gait: Str, below: Str) -> Card {
  [number, title, left, right, counts] =
    heading.trim_prefix("▶").trim_suffix("✓").words().list() else panic("{heading} isn't a card")
  species = Species.from_name(title.lower_ascii()) else panic("{title} isn't an animal")
  expect "{left}{right}" == if species.shape is :pads { "()" } else { "\{}" }
  (linked, some(wanted)) = counts.cut('/') else panic("{counts} isn't two counts")
  yours = below.strip_prefix("yours") else ""
  Card {
    number: number_in(number),
    animal: Animal { species, gait: read_steps(gait, "??"), print_count: number_in(wanted) },
    linked: number_in(linked),
    steps: read_steps(yours.trim_prefix("…"), "--"),
    is_cut_short: yours.starts_with("…"),
    is_selected: heading.starts_with("▶"),
    is_checked: heading.ends_with("✓"),
  }
}
