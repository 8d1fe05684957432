// The page that says how to play.
import extra/tui { Frame, Style }
import ./layout { Layout }
import ./palette

// Text between asterisks is picked out.
const page = [
  "Long ago some animals crossed this mud, one after another, from edge to edge.",
  "Link *every print* into a trail, and list the animals in *order of arrival*.",
  "A card gives each animal's kind of feet, its number of prints and its gait.",
  "*Foot*    *(↗* is a left foot and *↗)* a right one, and they alternate. An animal",
  "        has either pads *( )* or claws *\{ }*.",
  "*Stride*  A step is a turn and then 1 to 3 spots, and its print points the way",
  "        that it went. So *(↑* · *→)* is *»2*, a quarter turn; *›* is half that.",
  "        A gait repeats, and may begin at any step. You work out each *??*.",
  "*Order*   Where two prints share a spot, the one that's drawn above the line",
  "        is on top, so it was made later.",
  "To begin, look near an edge for a print that points inward.",
  "",
  "*Arrows*, *wasd*  move                      *Tab*  choose an animal",
  "*Space*, *Enter*  link as its next print    *[ ]*  it arrived earlier, or later",
  "*b*             link before its first     *t*    it takes the trail at the cursor",
  "*Backspace*     unlink its last print     *h*    hint",
  "*x*             cut a trail here          *n p*  next slab, previous slab",
  "*u*             undo                      *q*    quit",
  "*c*             start the slab over       *l*    the shelf, a list of your slabs",
  "*f*             follow the gait onward, once the trail shows all its steps",
]

pub fn draw(edit frame: Frame, at: Layout) {
  for row, line in page {
    frame.put(at.left + 1, at.top + 2 + row, "", palette.plain)
    for index, part in line.split('*').list() {
      frame.append(
        part,
        if index % 2 == 1 { Style { ..palette.advice, bold: true } } else { palette.plain },
      )
    }
  }
}

expect page.all(line => line.replace("*", "").char_count() <= layout.min_columns - 2)
expect page.size <= layout.min_rows - 4
