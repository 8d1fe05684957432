import ./quarry { SlabNumber }
import ./samples { crossroads }
import ./slab { Print }
import ./solver

fn landed_on(trail: Trail, pose: Pose) -> Print? {
  if pose is :step(at) { trail.prints[at] } else { none }
}

test "an animal waits to come in, so as to tread on a print two beats after it's made" {
  expect entrances(crossroads()) == [1, 4, 6]
}

test "in both figures, each animal steps on its own prints in order" (number: SlabNumber) {
  trails = solver.explanations(quarry.dig(number))[0]
  beats = choreograph(trails)
  for figure in [Figure.arrivals, Figure.together] {
    for place, trail in trails {
      expect beats
          .filter(beat => beat.figure == figure)
          .filter_map(beat => landed_on(trail, beat.poses[place]))
        == trail.prints
    }
  }
}

test "as they arrive, a print on top is made after the one beneath" (number: SlabNumber) {
  trails = solver.explanations(quarry.dig(number))[0]
  var made = List<Print>()
  for beat in choreograph(trails).filter(beat => beat.figure is :arrivals) {
    new = List
      .filled_by(trails.size, place => landed_on(trails[place], beat.poses[place]))
      .filter_map(print => print)
    for print in new {
      expect print.is_on_top == made.any(old_print => old_print.spot == print.spot)
    }

    made.extend(new)
  }
}

test "they set off together, and end with a bow together" {
  beats = choreograph(crossroads())
  expect beats.has(Beat { figure: :together, poses: [:step(0), :step(0), :step(0)] })
  expect beats.has(Beat { figure: :curtain_call, poses: [:bow, :bow, :bow] })
}
