// Trails and slabs that are made by hand, for the tests of several modules.
import ./slab {
  Animal, Column, Gait, Heading, Print, Row, Species, Spot, Step, Stride, Trail, Turn,
}

pub fn step(turn: Turn, stride: Stride) -> Step { Step { turn, stride } }

// Returns a trail that begins with a left foot, and whose field notes give every step.
pub fn walk(
  species: Species,
  start: (Column, Row),
  heading: Heading,
  steps: [Step],
  count: Size,
) -> Trail {
  spot = Spot { column: start.0, row: start.1 }
  var prints: List<Print> = [Print { spot, heading, foot: :left, shape: species.shape }]
  for at in 1..count {
    prints.push(prints[at - 1].after(steps[(at - 1) % steps.size]) else panic("it left the slab"))
  }

  gait: Gait = steps.map(known => some(known))
  Trail { animal: Animal { species, gait, print_count: count }, prints }
}
