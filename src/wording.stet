// What the game says to the player.
import ./game { Game, Refusal }
import ./slab { Print, Step, Trail, Turn, step_between }

table turn_words(turn: Turn) -> (Str, Str) {
  -3   => ("↶", "double back left")
  -2   => ("«", "sharp left")
  -1   => ("‹", "veer left")
  0    => ("^", "straight on")
  1    => ("›", "veer right")
  2    => ("»", "sharp right")
  3    => ("↷", "double back right")
  else => ("v", "about turn")
}

// Two cells, as in the field notes.
pub fn step_sign(step: Step) -> Text { "{turn_words(step.turn).0}{step.stride}" }

fn step_words(step: Step) -> Text {
  "{step_sign(step)} ({turn_words(step.turn).1}, {step.stride.with_noun("spot", "spots")})"
}

pub fn name(trail: Trail) -> Str { trail.animal.species.title }

pub fn refusal(reason: Refusal) -> Text {
  match reason {
    :no_print => "There's no print here."
    :taken(owner) => "That print is in {owner.title}'s trail. Press x to cut the trail here."
    :not_in_a_trail => "That print isn't in a trail."
    :own_trail => "That's its own trail already."
    :empty_trail => "This animal has no prints to take back."
    :nothing_to_undo => "There's nothing to undo."
  }
}

// Says what's at the cursor, and how far it is from the end of the selected trail.
pub fn cursor(game: Game) -> Text {
  print = game.print_at_cursor() else return ""
  what = print_words(game, print)
  if game.tracing.owner(print) is some(owner) {
    return "{what} It's print {owner.at + 1} of {name(game.tracing.trails[owner.place])}'s trail."
  }

  last =
    game.trail().prints.last() else return "{what} Space begins {name(game.trail())}'s trail here."
  step = step_between(last, print) else return what
  "{what}\nFrom {name(game.trail())}'s last print, it's {step_words(step)}."
}

fn print_words(game: Game, print: Print) -> Text {
  layer = if print.is_on_top {
    ", on top of another"
  } else if game.cursor.is_beneath {
    ", beneath another"
  } else {
    ""
  }

  "A {print.foot.name} foot with {print.shape.name}{layer}."
}
