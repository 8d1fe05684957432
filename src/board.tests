import random
import ./player { Player }
import ./quarry { SlabNumber }
import ./screen { Screen }

fn check_prints(shown: Screen, jumble: Slab) {
  marks = shown.marks()
  expect Set.of(marks.map(mark => mark.print)) == Set.of(jumble.prints)
  expect marks.size == jumble.prints.size and shown.arrow_count() == marks.size
  expect marks.all(mark => mark.style.underline == mark.print.is_on_top)
}

// A linked print has its animal's initial and color, and a free one has neither.
fn check_tags(shown: Screen, game: Game) {
  for mark in shown.marks() {
    if game.hint is some(:next_print(crossed)) and crossed.any(out => out.print == mark.print) {
      expect mark.tag == '×'
    } else if game.marked_print() == mark.print {
      expect mark.tag == '!'
    } else if game.tracing.trails.first_where(it => it.prints.has(mark.print)) is some(trail) {
      initial = trail.animal.species.title.first_bytes(1)
      expect "{mark.tag}"
        == if trail.prints.last() == mark.print { "{initial}" } else { initial.lower_ascii() }
      expect mark.style.color == palette.coat(trail.animal.species)
    } else {
      expect mark.tag == ' ' and mark.style.color == palette.bone
    }
  }
}

fn check_cursor(shown: Screen, game: Game) {
  (column, middle) = shown.middle(game.cursor.spot)
  row = if game.cursor.is_beneath { middle + 1 } else { middle }
  expect shown.find(cell => cell.style.reverse)
    == [(column - 1, row), (column, row), (column + 1, row)]
  expect shown.marks().first_where(mark => mark.style.reverse)?.print == game.print_at_cursor()
}

test "every print is on the screen, even one that's covered" {
  var player = Player.new(each(1, 7))
  slab_rows = player.press("")
    .text()
    .lines()[2..20]
    .map(line => line.char_list().first_items(52).count(c => "↑↗→↘↓↙←↖".char_list().has(c)))
  expect slab_rows.sum() == player.game().tracing.slab.prints.size
}

test "the screen shows each print's spot, heading, foot, shape and place in its stack" {
  var player = Player.new(each(1..=7))
  for size in screen.sizes {
    player.session.resize(size)
    check_prints(Screen(player.press("")), player.game().tracing.slab)
  }
}

test "whatever is played, the screen shows the slab, who has each print, and the cursor" (
  number: SlabNumber,
  seed: Int,
) {
  var player = Player.new(number), rng = random.new(seed)
  player.session.resize(screen.sizes[rng.below(screen.sizes.size)])
  for _ in 0..20 {
    shown = Screen(player.wander(edit rng))
    check_prints(shown, player.game().tracing.slab)
    check_tags(shown, player.game())
    check_cursor(shown, player.game())
  }
}

test "a thread runs from each print of a trail to the next, and nowhere else" {
  var player = Player.new(each(1, 7))
  player.session.resize(each(screen.sizes[0], screen.sizes[2]))
  trail = player.truth()[0]
  shown = Screen(player.trace(trail, trail.prints.size))
  dots = shown.find(cell => cell.char is '⠁'..='⣿')
  var on_a_link = Set<(Int, Int)>()
  for at in 1..trail.prints.size {
    from = shown.middle(trail.prints[at - 1].spot)
    to = shown.middle(trail.prints[at].spot)
    near = dots.filter(dot => is_between(dot, from, to))
    on_a_link.extend(near)

    // Neighbors' marks can hide the whole of a short thread.
    expect not near.is_empty() or trail.prints[at - 1].spot.distance(trail.prints[at].spot) == 1
  }

  expect on_a_link == Set.of(dots)
}

// Whether a cell is within a cell of the straight line between two others.
fn is_between(cell: (Int, Int), from: (Int, Int), to: (Int, Int)) -> Bool {
  any part in 0..=32 {
    (32 * (from.0 - cell.0) + part * (to.0 - from.0)).abs() <= 32
      and (32 * (from.1 - cell.1) + part * (to.1 - from.1)).abs() <= 32
  }
}
