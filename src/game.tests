import ./conflicts
import ./record { Found }
import ./samples { all_actions, crossroads, extensions, plain_actions, slab_of, step, traced, walk }
import ./slab { Slab, Step, step_between }
import ./solver
import ./visit { Visit }
import ./wording

// The animals are Dasher, Mudpup and Tallneck, in that order.
fn small_game() -> Game { game_of(Tracing.new(slab_of(crossroads()))) }

// Unlike a slab from the quarry, one that's made by hand needn't have just one explanation.
fn game_of(take account: Tracing) -> Game {
  Game { number: 1, cursor: Cursor.on(account.slab, account.slab.prints[0]), tracing: account }
}

fn Game.act_on(edit self, print: Print, action: Action) {
  @cursor = Cursor.on(@tracing.slab, print)
  @act(action)
}

fn dasher_prints() -> List<Print> { crossroads()[0].prints }

fn with_dasher_traced() -> Game {
  var game = small_game()
  for print in dasher_prints() { game.act_on(print, :link(:last)) }
  game
}

test "the print at the cursor is linked to the selected animal" {
  var game = with_dasher_traced()
  game.act(:select_later(-1))
  game.act_on(crossroads()[2].prints[1], :link(:last))
  game.act_on(crossroads()[2].prints[0], :link(:first))
  expect game.tracing.trails.map(trail => trail.prints)
    == [dasher_prints(), [], copy crossroads()[2].prints[..2]]
}

test "a key that can't do anything says why, until the next key" {
  var game = with_dasher_traced()
  game.act(:take_trail)
  expect game.notice == :refused(:own_trail)
  game.act(:select_later(1))
  game.act(:link(:last))
  expect game.notice == :refused(:taken(:dasher))
  game.act(:unlink_last)
  expect game.notice == :refused(:empty_trail)
  game.act(:move(:east))
  expect game.notice is none
  game.act(each(Action.link(:last), Action.cut, Action.take_trail))
  expect game.notice == :refused(:no_print) and game.tracing == with_dasher_traced().tracing
}

test "unlinking takes the cursor back along the trail" {
  var game = with_dasher_traced()
  game.act(:unlink_last)
  expect game.trail().prints == dasher_prints()[..4]
    and game.print_at_cursor() == dasher_prints()[3]
}

test "a cut frees the rest of a trail, but a first print comes off alone" {
  var game = with_dasher_traced()
  game.act_on(dasher_prints()[3], :cut)
  game.act_on(dasher_prints()[0], :cut)
  expect game.trail().prints == dasher_prints()[1..3]
  game.act(:cut)
  expect game.notice == :refused(:not_in_a_trail)
}

test "an animal can take the trail at the cursor" {
  var game = with_dasher_traced()
  game.act(:select_later(1))
  game.act(:take_trail)
  expect game.trail().animal.species is :mudpup and game.trail().prints == dasher_prints()
}

test "the selection follows an animal through the order of arrival, as far as the end" {
  var game = small_game()
  for _ in 0..3 { game.act(:arrive_later(1)) }
  expect game.tracing.trails.map(trail => trail.animal.species) == [:mudpup, :tallneck, :dasher]
  expect game.selected == 2
}

test "following that links nothing leaves the cursor, and adds nothing to undo" {
  var game = if each(true, false) { small_game() } else { with_dasher_traced() }
  game.act(:move(:south))
  before = game
  game.act(:follow)
  expect game.notice is some(:followed(outcome)) and outcome.linked_count == 0
  expect Game { ..game, notice: none } == before
}

test "following stops short of another trail's print, with the cursor on the last one linked" {
  var game = small_game()
  for print in dasher_prints()[..3] { game.act_on(print, :link(:last)) }
  game.act(:select_later(1))
  game.act_on(dasher_prints()[4], :link(:last))
  game.act(:select_later(-1))
  game.act(:follow)
  expect wording.notice(game.notice else panic("it has just followed"), game.trail())
    == "Linked 1 print. The only print that fits is already in Mudpup's trail."
  expect game.print_at_cursor() == dasher_prints()[3]
  game.act(:move(:east))
  expect game.notice is none
}

test "undo goes back through every change, one at a time" (choices: List<u8>) {
  var game = with_dasher_traced(), seen = List<Tracing>()
  game.past.clear()
  for choice in choices {
    before = game.tracing
    game.act(plain_actions[choice % plain_actions.size])
    if game.tracing != before { seen.push(before) }
  }

  for earlier in seen.reversed() {
    game.act(:undo)
    expect game.tracing == earlier
  }

  game.act(:undo)
  expect game.notice == :refused(:nothing_to_undo)
}

fn Game.hint_words(self) -> Text { wording.hint(self, @hint else panic("no hint is showing")) }

fn Game.ask(edit self) -> Text {
  @act(:hint)
  @hint_words()
}

test "a hint stays while the cursor moves, and any other action ends it" {
  var game = with_dasher_traced()
  game.act(:unlink_last)
  game.act_on(each(dasher_prints()[1], dasher_prints()[4]), :hint)
  action = (plain_actions + [:undo])[each(0..=plain_actions.size)]
  game.act(action)
  expect (game.hint is not none) == (action is :move(_))
}

test "a hint on the order names who treads on whom, and goes to the print on top" {
  [dasher, mudpup, tallneck] = crossroads() else panic("there are three")
  var game = game_of(traced(slab_of(crossroads()), [dasher, tallneck, mudpup]))
  expect game.ask()
    .starts_with("Order: Tallneck treads on Mudpup's print here, so it arrived later.")
  expect game.print_at_cursor() == tallneck.prints[3]

  // Doing as it says explains the slab.
  game.act(:select_later(1))
  game.act(:arrive_later(1))
  expect game.tracing.is_explained()
}

test "a hint on a wrong link names its animal, and goes to that print" {
  var game = small_game()
  game.act(:select_later(1))
  for print in [crossroads()[1].prints[1], crossroads()[1].prints[3], dasher_prints()[0]] {
    game.act_on(print, :link(:last))
  }

  game.act(:select_later(1))
  expect game.ask() == "Foot: that makes two right feet in a row for Mudpup."
  expect game.print_at_cursor() == crossroads()[1].prints[3]
}

test "a hint on a circle names its animals, and goes to the first one's print on top" {
  steps = [step(0, 1), step(0, 2)]
  truth = samples.stamped([
    walk(:dasher, (0, 0), :east, steps, 4),
    walk(:waddler, (0, 0), :east, steps, 3),
  ])
  var game = game_of(Tracing.new(slab_of(truth)))
  for print in [truth[0].prints[0], truth[1].prints[1]] { game.act_on(print, :link(:last)) }
  game.act(:select_later(1))
  for print in [truth[1].prints[0], truth[0].prints[1]] { game.act_on(print, :link(:last)) }
  expect game.ask() == "Order: Dasher treads on Waddler, who treads on Dasher; none can be first."
  expect game.print_at_cursor() == truth[1].prints[1]
}

test "a hint on a long trail gives both counts, and goes to its last print" {
  steps = [step(0, 1), step(0, 2)]
  var trail = walk(:mudpup, (0, 0), :east, steps, 5)
  trail.animal.print_count = 4
  trails = [crossroads()[0], trail]
  var game = game_of(traced(slab_of(trails), trails))
  expect game.ask() == "Mudpup left only 4 prints, and its trail has 5."
  expect game.print_at_cursor() == trail.prints[4]
}

test "with nothing wrong, a hint is about the selected animal" {
  var game = with_dasher_traced()
  expect game.ask().starts_with("Dasher's trail has all its prints, and no conflict.")
  game.act(:select_later(1))
  expect game.ask()
    .starts_with("Mudpup walked in over an edge. Begin its trail on a print with pads")
}

test "a hint counts the prints that are open and crossed out, and words each cross" {
  var game = small_game()
  game.act(:select_later(1))
  game.act_on(crossroads()[1].prints[0], :link(:last))
  expect game.ask() == """
    1 print could come next for Mudpup. Move onto an × to read its conflict.
    Ruled out: 9 for foot, 4 for stride, 0 for order.
    """
  game.act_on(dasher_prints()[1], :hint)
  expect game.hint_words() == "Foot: Mudpup has pads, and this print has claws."

  // The end of a trail that was begun too late leads nowhere.
  game.act(:unlink_last)
  game.act_on(crossroads()[1].prints[3], :link(:last))
  expect game.ask().starts_with("No free print can come next")
}

test "undo selects the animal that was selected before the change" {
  var game = with_dasher_traced()
  game.act(:arrive_later(1))
  game.act(:select_later(1))
  game.act(:undo)
  expect game.trail().animal.species is :dasher
}

test "a hint on a wrong link describes that print, and not another of the trail" {
  var game = with_dasher_traced()
  game.act_on(crossroads()[1].prints[0], :link(:last))
  expect game.ask() == "Foot: Dasher has claws, and this print has pads."
}

fn step_from(prints: [Print], at: Int) -> Step {
  step_between(prints[at], prints[at + 1]) else panic("no step leads to the next print")
}

// A plain model of the edges. Returns the first end that falls short of one, and its step.
fn short_end(trail: Trail) -> (Print, Step)? {
  Trail { animal, prints } = trail
  gait = List.filled_by(animal.gait.size, at => step_from(prints, at))
  (first, onto) = (prints[0], gait[gait.size - 1])
  if stays_on_slab(first, 4, onto.stride) { return (first, onto) }
  (last, next) = (prints[prints.size - 1], gait[(prints.size - 1) % gait.size])
  if stays_on_slab(last, next.turn, next.stride) { return (last, next) }
  none
}

fn stays_on_slab(from: Print, turn: Int, distance: Int) -> Bool {
  eighths = (Int(from.heading) + turn).floor_mod(8)
  column = from.spot.column + distance * [0, 1, 1, 1, 0, -1, -1, -1][eighths]
  row = from.spot.row + distance * [-1, -1, 0, 1, 1, 1, 0, -1][eighths]
  0 <= column < 12 and 0 <= row < 9
}

test "of all the trails with no conflict in a link, just those that go from edge to edge pass" (
  number: SlabNumber,
  chosen: u8,
) {
  jumble = quarry.dig(number)
  truth = solver.explanations(jumble)[0]
  whole = jumble.animals.flat_map(
    animal => extensions(Trail { animal }, jumble.prints, animal.print_count)
  )
  for trail in whole {
    expect tracing.is_finished(trail) == (short_end(trail) is none)
    expect tracing.is_finished(trail) or not truth.has(trail)

    var game = game_of(traced(jumble, [trail]))
    game.act(:select_later(chosen))
    words = game.ask()
    if short_end(trail) is some((print, missing)) {
      expect game.print_at_cursor() == print and words.starts_with("Stride: ")
      expect words.contains(wording.name(trail)) and words.contains(wording.step_sign(missing))
      expect words.contains("first") == (print == trail.prints[0])
      expect words.contains("last") == (print != trail.prints[0])
    } else {
      expect game.hint is some(:finished | :not_begun)
    }
  }
}

// What a hint may say of a trail's first print. Each is listed only if it's true.
fn truths_of_first(trail: Trail) -> List<Text> {
  Trail { animal, prints } = trail
  (first, who, period) = (prints[0], animal.species.title, animal.gait.size)
  var truths = List<Text>()
  if first.shape != animal.species.shape {
    truths.push(
      "Foot: {who} has {animal.species.shape.name}, and this print has {first.shape.name}."
    )
  }

  if first.foot == prints[1].foot {
    truths.push("Foot: this print and the next make two {first.foot.name} feet in a row for {who}.")
  }

  if prints.any(later => later.spot == first.spot and later != first) and first.is_on_top {
    truths.push("Order: this print lies on top of one that {who} made later.")
  }

  taken = step_between(first, prints[1])
    else return truths + [
      "Stride: {who}'s next print isn't 1 to 3 spots from this one, pointing straight away from it.",
    ]

  sign = wording.step_sign(taken)
  if prints.size > period + 1 and step_from(prints, period) != taken {
    wanted = wording.step_sign(step_from(prints, period))
    truths.push(
      "Stride: {who} repeats every {period} steps, so the step from this print has to be {wanted}, and not {sign}."
    )
  }

  fits_notes = any shift in 0..period {
    every at in 0..prints.size - 1 {
      animal.gait[(at + shift) % period] is none
        or animal.gait[(at + shift) % period] == step_from(prints, at)
    }
  }

  if not fits_notes {
    truths.push(
      "Stride: the step from this print is {sign}, and {who}'s gait doesn't have that at this point in the trail."
    )
  }

  truths
}

// Links a wrong print at one end of a right piece of trail, and asks for a hint.
fn check_blame(jumble: Slab, piece: Trail, wrong: Print, end: End) {
  var game = game_of(traced(jumble, [piece]))
  game.act_on(wrong, :link(end))
  trail = copy game.trail()
  (usual, _) = conflicts.first_conflict(trail.animal, trail.prints) else return
  words = game.ask()
  blamed = game.print_at_cursor() else panic("the hint went to bare rock")
  without_last = trail.prints[..trail.prints.size - 1]
  if end is :first and conflicts.first_conflict(trail.animal, without_last) is not none {
    expect blamed == wrong and truths_of_first(trail).has(words)
  } else {
    expect blamed == trail.prints[usual]
  }

  game.act(:move(if blamed.spot.column == 0 { :east } else { :west }))
  expect game.marked_print() == blamed
  if blamed == wrong or end is :last {
    game.act_on(blamed, :cut)
    expect game.trail() == piece
  }
}

fn check_blames(number: SlabNumber, from: Size, size: Size) {
  jumble = quarry.dig(number)
  for trail in solver.explanations(jumble)[0] {
    piece = Trail { ..trail, prints: copy trail.prints[from..].first_items(size) }
    for wrong in jumble.prints.filter(print => not piece.prints.has(print)) {
      for end in End.all { check_blame(jumble, piece, wrong, end) }
    }
  }
}

test "a wrong print at either end of right ones is blamed, wherever the trail can tell" {
  check_blames(each(1..=3), each(0, 2), each(1..=6))
}

test "so it is on any slab" (number: SlabNumber, from: u8, size: u8) {
  check_blames(number, from % 6, 1 + size % 12)
}

test "explaining a slab gives it a star, which nothing takes away" (choices: List<u8>) {
  [dasher, mudpup, tallneck] = crossroads() else panic("there are three")
  var game = game_of(traced(slab_of(crossroads()), [mudpup, dasher, tallneck]))
  game.act(:hint)
  expect not game.has_star
  game.act(:arrive_later(1))
  expect game.has_star
  for choice in choices {
    game.act(all_actions[choice % all_actions.size])
    expect game.has_star
  }
}

test "a game comes back from its record, without its undo, hint, cursor or chosen animal" {
  var game = Visit.new(2, :nothing).game
  fresh = game
  for action in [Action.link(:last), :link(:first), :arrive_later(1), :move(:south), :hint] {
    game.act(action)
  }

  expect game.tracing.linked_count() == 1 and game.selected == 1
  expect Visit.new(2, :intact(game.to_record(Moment.epoch()))).game
    == Game { ..fresh, tracing: game.tracing }
}

test "a slab that can't be brought back opens fresh, and says why until the first action" {
  fresh = Visit.new(2, :nothing).game
  (found, reason): (Found, Loss) = each(
    (Found.damaged, Loss.damaged),
    (Found.unreadable, Loss.unreadable),
    (
      Found.intact(Record { ..with_dasher_traced().to_record(Moment.epoch()), number: 2 }),
      Loss.damaged,
    ),
  )
  var game = Visit.new(2, found).game
  expect fresh.notice is none and game == Game { ..fresh, notice: :lost(reason) }
  game.act(:move(:south))
  expect game.notice is none
}
