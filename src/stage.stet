// Draws one moment of the dance.
import extra/tui { Color, Frame, Style }
import ./board
import ./dance { Beat, Figure, Pose }
import ./field_notes
import ./layout { Layout }
import ./palette
import ./rules
import ./slab { Trail }
import ./sprites { Stance }
import ./threads
import ./tracing { Tracing }

pub const tick = 50ms
pub const ticks_per_beat = 8

// An animal stands for this many ticks of a beat, and spends the rest hopping to its next place.
const standing_ticks = 3
const hop_ticks = ticks_per_beat - standing_ticks
const hop_heights: [Int; hop_ticks] = [1, 2, 2, 2, 1]

// A column, and a half row.
type Pixel = (Int, Int)

// Returns the figure that's being danced. The dance repeats for as long as it's watched.
pub fn draw(edit frame: Frame, at: Layout, account: Tracing, ticks: Size) -> Figure {
  proved require rules.is_explanation(account.trails, account.slab)

  beats = dance.choreograph(account.trails)
  count = ticks / ticks_per_beat
  beat = beats[count % beats.size]
  next = beats[(count + 1) % beats.size]

  board.draw_rock(edit frame, at)
  draw_tracks(edit frame, at, account, beat)
  field_notes.draw_dancers(edit frame, at, account.trails, beat.poses)

  var paint = Map<Pixel, Color>()
  for place, trail in account.trails {
    dancer = Dancer { trail, line_up: line_up(at, place, account.trails.size) }
    from = dancer.ground(at, beat.poses[place]) else continue
    to = dancer.ground(at, next.poses[place]) else from
    is_still = from == to and beat.figure is :curtain_call
    (x, y) = if is_still { from } else { hop(from, to, ticks % ticks_per_beat) }
    coat = palette.coat(trail.animal.species)
    for (across, down) in sprites.pixels(
      trail.animal.species,
      dancer.stance(beat.poses[place], count),
    ) {
      paint[(x + across, y + down)] = coat
    }

    if (count + place) % 3 == 0 {
      rise = ticks % ticks_per_beat / 3
      put_on_rock(
        edit frame,
        at,
        (from.0 - 2, from.1 / 2 - 4 - rise),
        if count % 2 == 0 { "♪" } else { "♫" },
        coat,
      )
    }
  }

  draw_pixels(edit frame, at, paint)
  beat.figure
}

// The prints appear as the animals arrive, and the trails are threaded as they dance together.
fn draw_tracks(edit frame: Frame, at: Layout, account: Tracing, beat: Beat) {
  if beat.figure is not :arrivals {
    for place, trail in account.trails {
      threads.draw(edit frame, at, trail.animal.species, passed(trail, beat.poses[place]))
    }
  }

  for place, trail in account.trails {
    style = palette.on_mud(palette.coat(trail.animal.species))
    shown = if beat.figure is :arrivals {
      passed(trail, beat.poses[place])
    } else {
      trail.prints[..]
    }

    for print in shown {
      board.draw_print(edit frame, at, account.slab, print, " ", style)
    }
  }
}

fn passed(trail: Trail, pose: Pose) -> [slab.Print] {
  match pose {
    :offstage => trail.prints[..0]
    :step(at) => trail.prints[..at + 1]
    :twirl | :lined_up | :bow => trail.prints[..]
  }
}

// `line_up` is where it stands for the curtain call.
data Dancer { trail: read Trail, line_up: Pixel }

fn line_up(at: Layout, place: Size, count: Size) -> Pixel {
  (
    at.left + at.slab_width() * (2 * place + 1) / (2 * count),
    2 * at.slab_top() + at.slab_height() + 3,
  )
}

fn Dancer.ground(self, at: Layout, pose: Pose) -> Pixel? {
  // A step lands just below the middle of its print.
  claim if pose is :step(landed) {
    landed < @trail.prints.size
      and result is some((x, y))
      and x == at.cell(@trail.prints[landed].spot).0
      and y == 2 * at.cell(@trail.prints[landed].spot).1 + 2
  }

  if pose is :lined_up | :bow { return @line_up }
  print = try passed(@trail, pose).last()
  (column, row) = at.cell(print.spot)
  (column, 2 * row + 2)
}

fn Dancer.stance(self, pose: Pose, beat_count: Int) -> Stance {
  match pose {
    :step(at) => Stance { faces_left: @is_going_left(at), lifted: @trail.prints[at].foot.other() }
    :twirl => Stance {
      faces_left: beat_count % 2 == 0,
      lifted: if beat_count % 2 == 0 { :left } else { :right },
    }
    :bow => Stance { is_bowing: true }
    :offstage | :lined_up => Stance {}
  }
}

// It faces the way of its next step that isn't straight up or down.
fn Dancer.is_going_left(self, at: Size) -> Bool {
  ahead = @trail.prints[at + 1..].first_where(print => print.heading.across != 0)
  (ahead else @trail.prints[at]).heading.across < 0
}

fn hop(from: Pixel, to: Pixel, tick_of_beat: Int) -> Pixel {
  airborne = Size.of(tick_of_beat - standing_ticks) else return from
  (
    from.0 + (to.0 - from.0) * (airborne + 1) / (hop_ticks + 1),
    from.1 + (to.1 - from.1) * (airborne + 1) / (hop_ticks + 1) - hop_heights[airborne],
  )
}

fn draw_pixels(edit frame: Frame, at: Layout, paint: Map<Pixel, Color>) {
  for (column, y), color in paint {
    row = y.floor_div(2)
    match (paint.get((column, 2 * row)), paint.get((column, 2 * row + 1))) {
      (some(upper), some(lower)) => frame.put(
        column,
        row,
        if upper == lower { "█" } else { "▀" },
        Style { color: upper, background: lower },
      )
      (some(_), none) => put_on_rock(edit frame, at, (column, row), "▀", color)
      (none, _) => put_on_rock(edit frame, at, (column, row), "▄", color)
    }
  }
}

// A dancer near the edge reaches past the rock.
fn put_on_rock(edit frame: Frame, at: Layout, cell: (Int, Int), text: Str, color: Color) {
  (column, row) = cell
  is_inside = at.left < column < at.left + at.slab_width() - 1 and row > at.slab_top()
  frame.put(column, row, text, Style {
    color,
    background: if is_inside { palette.mud } else { palette.night },
  })
}
