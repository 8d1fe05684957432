// Draws a card for each animal beside the slab, in order of arrival.
import extra/tui { Frame, Style }
import ./board
import ./dance { Pose }
import ./layout { Layout }
import ./palette
import ./slab { Step, Trail, step_between }
import ./tracing
import ./wording

// A card has room for this many of the trail's steps, and shows the latest.
const shown_steps = 5

pub fn draw(edit frame: Frame, at: Layout, trails: [Trail], selected: Size) {
  left = at.notes_left()
  frame.put(left, at.slab_top(), "In order of arrival", palette.muted)
  for place, trail in trails {
    draw_card(edit frame, left, card_top(at, place, trails.size), place, trail, place == selected)
  }

  frame.put(left, at.message_top() - 3, "« ‹ left  ^ on  › » right", palette.muted)
  frame.put(left, at.message_top() - 2, "and then 1, 2 or 3 spots", palette.muted)
}

// Shows each animal's whole gait, and marks the step that it has just danced.
pub fn draw_dancers(edit frame: Frame, at: Layout, trails: [Trail], poses: [Pose]) {
  left = at.notes_left()
  frame.put(left, at.slab_top(), "In order of arrival", palette.muted)
  for place, trail in trails {
    top = card_top(at, place, trails.size)
    coat = Style { ..palette.plain, color: palette.coat(trail.animal.species) }
    frame.put(left + 2, top, "{place + 1} {wording.name(trail)}", Style { ..coat, bold: true })

    size = trail.animal.gait.size
    for index, step in measured_steps(trail).first_items(size) {
      is_current = poses[place] is :step(landed) and landed > 0 and (landed - 1) % size == index
      frame.put(left + 4 + 3 * index, top + 1, signs([step], "--"), Style {
        ..coat,
        reverse: is_current,
      })
    }
  }
}

// There's a blank row between cards if there's room.
fn card_top(at: Layout, place: Size, count: Size) -> Int {
  height = if 4 * count + 4 <= at.slab_height() { 4 } else { 3 }
  at.slab_top() + 1 + place * height
}

fn draw_card(edit frame: Frame, left: Int, top: Int, place: Size, trail: Trail, is_selected: Bool) {
  animal = trail.animal
  coat = Style { ..palette.plain, color: palette.coat(animal.species) }
  (left_foot, right_foot) = board.outlines(animal.species.shape)
  count = "{trail.prints.size}/{animal.print_count}".pad_start(5)
  check = if tracing.is_finished(trail) { "✓" } else { " " }
  frame.put(
    left,
    top,
    "{if is_selected { "▶" } else { " " }} {place + 1} {wording.name(trail).pad_end(9)}{left_foot} {right_foot}  {count} {check} ",
    Style { ..coat, bold: true, reverse: is_selected },
  )

  frame.put(left + 4, top + 1, "gait  ", palette.muted)
  frame.append(signs(animal.gait, "??"), coat)
  if trail.prints.size > 1 {
    steps = measured_steps(trail)
    frame.put(
      left + 4,
      top + 2,
      if steps.size > shown_steps { "yours…" } else { "yours " },
      palette.muted,
    )
    frame.append(signs(steps.last_items(shown_steps), "--"), palette.plain)
  }
}

fn measured_steps(trail: Trail) -> List<Step?> {
  List.filled_by(trail.prints.size - 1, at => step_between(trail.prints[at], trail.prints[at + 1]))
}

fn signs(steps: [Step?], missing: Str) -> Text {
  steps
    .map(step => if step is some(known) { wording.step_sign(known) } else { "{missing}" })
    .join(" ")
}
