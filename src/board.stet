// Draws the slab and what's on it.
import extra/tui { Frame, Style }
import ./cursor { Cursor }
import ./game { Game }
import ./layout { Layout }
import ./palette
import ./slab { Heading, Print, Shape, Slab, Spot }
import ./threads

// The edges of the rock are these patterns, repeated.
const top_edge = "▄▄▆██▆▄▄▄▂▂▄▄▆▆█████▆▄▂▄▄▆██▆▆▄"
const bottom_edge = "▀▀███▀▀▀▀▀██████▀▀▀█▀▀▀▀████▀"

table arrow(heading: Heading) -> Str {
  :north      => "↑"
  :north_east => "↗"
  :east       => "→"
  :south_east => "↘"
  :south      => "↓"
  :south_west => "↙"
  :west       => "←"
  :north_west => "↖"
}

// The marks for a left foot and a right one.
pub table outlines(shape: Shape) -> (Str, Str) {
  :claws => ("\{", "}")
  :pads  => ("(", ")")
}

// Three cells: the arrow, with the foot's outline on its own side and `tag` on the other.
pub fn glyph(print: Print, tag: Str) -> Text {
  (left, right) = outlines(print.shape)
  match print.foot {
    :left => "{left}{arrow(print.heading)}{tag}"
    :right => "{tag}{arrow(print.heading)}{right}"
  }
}

pub fn draw(edit frame: Frame, at: Layout, game: Game) {
  draw_rock(edit frame, at)

  // The selected trail goes last, so that no other hides it.
  for trail in game.tracing.trails + [game.trail()] {
    threads.draw(edit frame, at, trail.animal.species, trail.prints)
  }

  for print in game.tracing.slab.prints {
    (tag, style) = appearance(game, print)
    is_at_cursor = game.print_at_cursor() == print
    draw_print(edit frame, at, game.tracing.slab, print, tag, Style {
      ..style,
      reverse: is_at_cursor,
    })
  }

  if game.print_at_cursor() is none {
    (column, row) = at.cell(game.cursor.spot)
    frame.put(column - 1, row, " · ", Style { ..palette.on_mud(palette.bone), reverse: true })
  }
}

// A linked print has its animal's initial, which is a capital at the end of the trail.
fn appearance(game: Game, print: Print) -> (Text, Style) {
  if game.objection_to(print) is not none { return ("×", palette.on_mud(palette.dust)) }
  if game.marked_print() == print { return ("!", palette.on_mud(palette.alarm)) }
  owner = game.tracing.owner(print) else return (" ", palette.on_mud(palette.bone))
  trail = game.tracing.trails[owner.place]
  species = trail.animal.species
  word = if owner.at == trail.prints.size - 1 { species.title } else { species.name }
  (
    word.first_bytes(1),
    Style { ..palette.on_mud(palette.coat(species)), bold: owner.place == game.selected },
  )
}

pub fn draw_rock(edit frame: Frame, at: Layout) {
  width = at.slab_width()
  bottom = at.slab_top() + at.slab_height() - 1
  edge = Style { color: palette.mud, background: palette.night }
  frame.put(at.left + 1, at.slab_top(), repeated(top_edge, width - 2), edge)
  frame.put(at.left + 1, bottom, repeated(bottom_edge, width - 2), edge)
  for row in at.slab_top() + 1..bottom {
    frame.put(at.left + 1, row, " ".repeat(width - 2), palette.on_mud(palette.grit))
    if row % 7 < 5 { frame.put(at.left, row, "▐", edge) }
    if row % 9 > 2 { frame.put(at.left + width - 1, row, "▌", edge) }
  }

  for row in 0..slab.rows {
    for column in 0..slab.columns {
      (x, y) = at.cell(Spot { column, row })
      frame.put(x, y, "·", palette.on_mud(palette.grit))
    }
  }
}

fn repeated(pattern: Str, width: Int) -> Text {
  chars = pattern.char_list()
  var line = ""
  for column in 0..width { line.push_char(chars[column % chars.size]) }
  line
}

// A stack is drawn like a fraction: the top print, a line, and the one beneath in shadow.
pub fn draw_print(
  edit frame: Frame,
  at: Layout,
  jumble: Slab,
  print: Print,
  tag: Str,
  style: Style,
) {
  (column, row) = at.cell(print.spot)
  is_beneath = Cursor.on(jumble, print).is_beneath
  background = if print.is_on_top {
    palette.ridge
  } else if is_beneath {
    palette.pit
  } else {
    style.background
  }

  frame.put(column - 1, if is_beneath { row + 1 } else { row }, glyph(print, tag), Style {
    ..style,
    background,
    underline: print.is_on_top,
  })
}
