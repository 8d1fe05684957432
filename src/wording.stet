// What the game says to the player.
import ./conflicts { Conflict }
import ./dance { Figure }
import ./following { Outcome }
import ./game { Game, Notice, Refusal }
import ./hints { Hint, Objection, RuledOut }
import ./layout
import ./record { Loss }
import ./slab { Print, Step, Trail, Turn, step_between }

table turn_words(turn: Turn) -> (Str, Str) {
  -3   => ("↶", "double back left")
  -2   => ("«", "sharp left")
  -1   => ("‹", "veer left")
  0    => ("^", "straight on")
  1    => ("›", "veer right")
  2    => ("»", "sharp right")
  3    => ("↷", "double back right")
  else => ("v", "about turn")
}

// Two cells, as in the field notes.
pub fn step_sign(step: Step) -> Text { "{turn_words(step.turn).0}{step.stride}" }

fn step_words(step: Step) -> Text {
  "{step_sign(step)} ({turn_words(step.turn).1}, {step.stride.with_noun("spot", "spots")})"
}

pub fn name(trail: Trail) -> Str { trail.animal.species.title }

// `trail` is the selected one.
pub fn notice(given: Notice, trail: Trail) -> Text {
  match given {
    :lost(reason) => loss(reason)
    :refused(reason) => refusal(reason)
    :followed(outcome) => followed(trail, outcome)
    :started_over => "The slab was started over. Until you quit, u takes that back."
  }
}

fn refusal(reason: Refusal) -> Text {
  match reason {
    :no_print => "There's no print here."
    :taken(owner) => "That print is in {owner.title}'s trail. Press x to cut the trail here."
    :not_in_a_trail => "That print isn't in a trail."
    :own_trail => "That's its own trail already."
    :empty_trail => "This animal has no prints to take back."
    :nothing_to_undo => "There's nothing to undo."
  }
}

fn followed(trail: Trail, outcome: Outcome) -> Text {
  who = name(trail)
  reason: Text = match outcome.stop {
    :gait_not_shown => "{who}'s trail doesn't show the whole gait yet. That takes {trail.animal.gait.size + 1} prints."
    :has_conflict => "{who}'s trail has a conflict. Press h for a hint."
    :has_all_prints => "{who}'s trail has all its prints."
    :too_long => "{who}'s trail has all its prints, and {trail.prints.size - trail.animal.print_count} too many."
    :none_fits => "No print fits {who}'s next step."
    :two_fit(_) => "Two prints fit {who}'s next step: this one, and the one beneath it."
    :taken(owner) => "The only print that fits is already in {owner.title}'s trail."
  }

  if outcome.linked_count == 0 { return reason }
  "Linked {outcome.linked_count.with_noun("print", "prints")}. {reason}"
}

table loss(reason: Loss) -> Str {
  :damaged    => "What was kept for this slab is damaged, so it opens fresh. The damaged file will be set aside, and not overwritten."
  :unreadable => "What was kept for this slab couldn't be read, so it opens fresh."
}

pub table caption(figure: Figure) -> Str {
  :arrivals     => "The slab is explained! The mud is soft again, and here they come…"
  :together     => "And now, all together!"
  :curtain_call => "Not bad, after a hundred million years."
}

pub const no_such_slab = "No slab has that number. They go from 1 to {Int.max_value()}."

// More digits than this wouldn't fit the row, so only the latest are shown.
const shown_digits = 60

pub fn typed_number(digits: Str) -> Text {
  if digits.is_empty() { return "To open any other slab, type its number." }
  "Open slab: {if digits.size > shown_digits { "…" } else { "" }}{digits.last_bytes(shown_digits)}"
}

pub const not_saved = "not saved"

pub fn quit_question(is_saved: Bool, is_started_over: Bool) -> Text {
  var question = "Quit?"
  if is_started_over {
    question.add(" This slab was started over, and u can't take that back once you quit.")
  }

  if not is_saved { question.add(" What couldn't be saved will be lost.") }
  question
}

// These are for a screen that's too small for the game.
pub const needs_room = "The slab needs {layout.min_columns} by {layout.min_rows}."
pub const enlarge = "Enlarge the window."
pub const quit_question_briefly = "Press y to quit."
pub const started_over_briefly = "The slab was started over."

pub const not_explained = "Every print is in a trail, but the slab isn't explained yet. Is the order of arrival right? Press h for a hint."

// Says what's at the cursor, and how far it is from the end of the selected trail.
pub fn cursor(game: Game) -> Text {
  print = game.print_at_cursor() else return ""
  what = print_words(game, print)
  if game.tracing.owner(print) is some(owner) {
    return "{what} It's print {owner.at + 1} of {name(game.tracing.trails[owner.place])}'s trail."
  }

  last =
    game.trail().prints.last() else return "{what} Space begins {name(game.trail())}'s trail here."
  step = step_between(last, print) else return what
  "{what}\nFrom {name(game.trail())}'s last print, it's {step_words(step)}."
}

fn print_words(game: Game, print: Print) -> Text {
  layer = if print.is_on_top {
    ", on top of another"
  } else if game.cursor.is_beneath {
    ", beneath another"
  } else {
    ""
  }

  "A {print.foot.name} foot with {print.shape.name}{layer}."
}

table Topic | title: Str {
  foot      | "Foot"
  stride    | "Stride"
  order     | "Order"
}

fn topic(objection: Objection) -> Topic {
  match objection {
    :in_trail(:wrong_shape | :same_foot | :same_foot_as_next) => :foot
    :in_trail(:no_step | :breaks_repeat(_, _) | :off_notes(_)) => :stride
    :in_trail(:no_step_to_next | :first_breaks_repeat(_, _) | :first_off_notes(_)) => :stride
    :in_trail(:begins_on_slab(_) | :ends_on_slab(_)) => :stride
    :in_trail(:under_own_print | :over_own_print) | :circle(_) => :order
  }
}

// States an objection to a print in the trail at this place.
fn objection_words(objection: Objection, trails: [Trail], place: Size, print: Print) -> Text {
  reason = match objection {
    :in_trail(conflict) => conflict_words(conflict, trails[place], print)
    :circle(places) => circle_words(trails, places)
  }

  "{topic(objection).title}: {reason}"
}

fn conflict_words(conflict: Conflict, trail: Trail, print: Print) -> Text {
  who = name(trail)
  match conflict {
    :wrong_shape =>
      "{who} has {trail.animal.species.shape.name}, and this print has {print.shape.name}."
    :same_foot => "that makes two {print.foot.name} feet in a row for {who}."
    :no_step =>
      "this print isn't 1 to 3 spots from {who}'s previous one, pointing straight away from it."
    :breaks_repeat(taken, earlier) => "{who} repeats every {trail.animal.gait.size} steps, so this one has to be {step_words(earlier)}, and not {step_words(taken)}."
    :off_notes(taken) => "{who}'s gait doesn't have {step_words(taken)} at this point in the trail."
    :begins_on_slab(onto) => "this print is the trail's first, but {who}'s step onto it, {step_sign(onto)}, would have begun on the slab."
    :ends_on_slab(next) =>
      "this print is {who}'s last, but its next step, {step_sign(next)}, would land on the slab."
    :under_own_print => "this print lies beneath one that {who} had already made."
    :same_foot_as_next =>
      "this print and the next make two {print.foot.name} feet in a row for {who}."
    :no_step_to_next =>
      "{who}'s next print isn't 1 to 3 spots from this one, pointing straight away from it."
    :first_breaks_repeat(taken, later) => "{who} repeats every {trail.animal.gait.size} steps, so the step from this print has to be {step_sign(later)}, and not {step_sign(taken)}."
    :first_off_notes(taken) => "the step from this print is {step_sign(taken)}, and {who}'s gait doesn't have that at this point in the trail."
    :over_own_print => "this print lies on top of one that {who} made later."
  }
}

fn circle_words(trails: [Trail], places: [Size]) -> Text {
  names = places.map(place => name(trails[place]))
  "{names[0]} treads on {names[1..].join(", who treads on ")}; none can be first."
}

pub fn hint(game: Game, given: Hint) -> Text {
  words = hint_words(game, given)
  if game.marked_print() is none { words } else { at_the_mark(words) }
}

// Says which print is meant, after the topic that the words begin with.
fn at_the_mark(words: Str) -> Text {
  (title, some(reason)) = words.cut(':') else panic("a hint about a print has a topic")
  "{title}, at the !:{reason}"
}

fn hint_words(game: Game, given: Hint) -> Text {
  trails = game.tracing.trails
  who = name(game.trail())
  match given {
    :bad_print(place, at, conflict) =>
      objection_words(:in_trail(conflict), trails, place, trails[place].prints[at])
    :circle(places) => "{Topic.order.title}: {circle_words(trails, places)}"
    :too_long(place) => "{name(trails[place])} left only {trails[place].animal.print_count} prints, and its trail has {trails[place].prints.size}."
    :misplaced(pair) => "{Topic.order.title}: {name(trails[pair.earlier])} treads on {name(trails[pair.later])}'s print here, so it arrived later. Choose an animal with Tab, and move it with [ and ]."
    :not_begun => "{who} walked in over an edge. Begin its trail on a print with {game.trail().animal.species.shape.name}, and then ask again."
    :finished => "{who}'s trail has all its prints, and no conflict. Press Tab for another animal."
    :next_print(crossed) => next_print_words(game, crossed)
  }
}

fn next_print_words(game: Game, crossed: [RuledOut]) -> Text {
  if game.print_at_cursor() is some(print) and game.objection_to(print) is some(objection) {
    return objection_words(objection, game.tracing.trails, game.selected, print)
  }

  who = name(game.trail())
  open = game.tracing.slab.prints.size - game.tracing.linked_count() - crossed.size
  if open == 0 {
    return "No free print can come next: each × states its conflict. Does {who}'s trail begin earlier (b), stray, or go on through a print of another trail?"
  }

  counts = Topic.all.map(
    each_topic => "{crossed.count(out => topic(out.objection) == each_topic)} for {each_topic.name}"
  )
  "{open.with_noun("print", "prints")} could come next for {who}. Move onto an × to read its conflict.\nRuled out: {counts.join(", ")}."
}
