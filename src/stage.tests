// These tests watch the dance on the screen, and find each animal by its color and its picture.
import ./player { Player }
import ./screen { Screen }
import ./slab { Print, Species }
import ./wording

// Returns the color of each pixel of a dancer. The rock's edges are in blocks too, but in mud.
fn painted(shown: Screen) -> Map<Pixel, Color> {
  var paint = Map<Pixel, Color>()
  for row, line in shown.cells {
    for column, cell in line {
      Style { color, background, .. } = cell.style
      (upper, lower) = match cell.char {
        '█' => (color, color)
        '▀' => (color, background)
        '▄' => (background, color)
        else => continue
      }

      if is_coat(upper) { paint[(column, 2 * row)] = upper }
      if is_coat(lower) { paint[(column, 2 * row + 1)] = lower }
    }
  }

  paint
}

fn is_coat(color: Color) -> Bool { Species.all.any(species => palette.coat(species) == color) }

// Whether the animal is drawn with its feet just below this print, on the foot that made it. Other
// dancers and the top of the screen may hide parts of it.
fn stands_on(shown: Screen, paint: Map<Pixel, Color>, species: Species, print: Print) -> Bool {
  (column, row) = shown.middle(print.spot)
  seen = paint.filter((_, color) => color == palette.coat(species)).keys()
  [false, true].any(faces_left => {
    whole = sprites.pixels(species, Stance { faces_left, lifted: print.foot.other() })
      .map(((across, down)) => (column + across, 2 * row + 2 + down))
    seen.all(pixel => whole.has(pixel)) and whole.all(pixel => pixel.1 < 0 or paint.has(pixel))
  })
}

// Returns the screen as the animals land on each beat of a figure.
fn Player.landings(edit self, figure: Figure) -> List<Screen> {
  var found = List<Screen>(), frame = @press("r")
  while not frame.text().contains(wording.caption(:curtain_call)) {
    if frame.text().contains(wording.caption(figure)) { found.push(Screen(frame)) }
    frame = @watch(ticks_per_beat)
  }

  found
}

fn solved(number: Int, size: (Int, Int)) -> Player {
  var player = Player.new(number)
  _ = player.solve()
  player.session.resize(size)
  player
}

test "on the screen, each animal lands on its own prints one after another, on the right foot" {
  (number, size) = each((1, screen.sizes[0]), (2, screen.sizes[3]), (7, screen.sizes[0]))
  var player = solved(number, size)
  for figure in [Figure.arrivals, Figure.together] {
    landings = player.landings(figure)
    paints = landings.map(shown => painted(shown))
    for trail in player.truth() {
      species = trail.animal.species
      entrance = paints.find_where(paint => paint.values().has(palette.coat(species)))
        else panic("{species} never came in")
      for at, print in trail.prints {
        expect stands_on(landings[entrance + at], paints[entrance + at], species, print)
      }
    }
  }
}

test "an animal's feet are at the bottom of its picture, about the middle" {
  feet = sprites.pixels(each(Species.all), Stance { faces_left: each(false, true) })
    .filter(((_, down)) => down >= 0)
  expect feet.all(((across, down)) => down == 0 and across.abs() <= 3)
  expect feet.any(((across, _)) => across < 0) and feet.any(((across, _)) => across > 0)
}

test "as they arrive, the mud shows the prints that have been made, and no others" {
  var player = solved(each(1, 7), screen.sizes[0])
  landings = player.landings(:arrivals)
  paints = landings.map(shown => painted(shown))
  for trail in player.truth() {
    coat = palette.coat(trail.animal.species)
    entrance = paints.find_where(paint => paint.values().has(coat)) else panic("it never came in")
    var ever_seen = Set<Print>()
    for beat, shown in landings {
      made = trail.prints.first_items(max(beat - entrance + 1, 0)).map(print => flattened(print))
      seen =
        shown.marks().filter(mark => mark.style.color == coat).map(mark => flattened(mark.print))
      expect seen.all(print => made.has(print))
      ever_seen.extend(seen)
    }

    // Dancers hide the prints that are near the end of a trail.
    expect 2 * ever_seen.size > trail.prints.size
  }
}

// A dancer may hide the other print of a stack, so the screen can't always say which is on top.
fn flattened(print: Print) -> Print { Print { ..print, is_on_top: false } }

test "a hop goes from one print toward the next, and never past it" (from: (u8, u8), to: (u8, u8)) {
  (start, end): (Pixel, Pixel) = ((Int(from.0), Int(from.1)), (Int(to.0), Int(to.1)))
  path = List.filled_by(ticks_per_beat, tick_of_beat => hop(start, end, tick_of_beat))
  expect path[0] == start
  expect path.map(pixel => (pixel.0 - start.0).abs()).is_sorted()
  expect path.all(pixel => min(start.0, end.0) <= pixel.0 <= max(start.0, end.0))
  expect path.all(pixel => min(start.1, end.1) - 2 <= pixel.1 <= max(start.1, end.1))
}

test "late in a beat, an animal is in the air on its way to its next print" {
  var player = solved(1, screen.sizes[2])
  trail = player.truth()[0]
  coat = palette.coat(trail.animal.species)

  // The first animal comes in on beat 1, and has the slab to itself until beat 3.
  shown = Screen(player.watch(2 * ticks_per_beat - 1))
  [from, to] = trail.prints[..2].map(print => shown.middle(print.spot)) else panic("there are two")
  seen = painted(shown).filter((_, color) => color == coat).keys()
  feet = seen.map(pixel => pixel.1).max() else panic("it isn't drawn")
  middle = seen.sum(pixel => pixel.0) / seen.size
  gap = (middle - to.0).abs() + (feet - 2 * to.1 - 2).abs()
  expect gap < (middle - from.0).abs() + (feet - 2 * from.1 - 2).abs()
}

test "beside the dance, each gait is shown whole, with the step that was just taken picked out" {
  var player = solved(4, screen.sizes[0])
  landings = player.landings(:together)
  for place, trail in player.truth() {
    for at in 1..trail.prints.size {
      taken = slab.step_between(trail.prints[at - 1], trail.prints[at]) else panic("it's a step")
      line = landings[at].cells[3 + 4 * place][landings[at].notes_left()..]
      gait = screen.text_of(line).words().map(word => screen.read_step(word))
      expect gait.size == trail.animal.gait.size and gait[(at - 1) % gait.size] == taken
      expect screen.read_step(screen.text_of(line.filter(cell => cell.style.reverse))) == taken
    }
  }
}
