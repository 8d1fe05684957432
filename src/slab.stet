// What is in the rock: prints on a grid of spots, and the steps that lead from one to another.

pub const columns = 12
pub const rows = 9
pub const max_stride = 3

pub type Column = Int where 0 <= it < columns
pub type Row = Int where 0 <= it < rows
pub data Spot { column: Column, row: Row }

// Returns none for a place that's off the slab.
pub fn spot_at(column: Int, row: Int) -> Spot? {
  Spot { column: try Column.of(column), row: try Row.of(row) }
}

// The cases go clockwise, so the difference between two of them is a turn.
pub table Heading | across: Int | down: Int {
  north           | 0           | -1
  north_east      | 1           | -1
  east            | 1           | 0
  south_east      | 1           | 1
  south           | 0           | 1
  south_west      | -1          | 1
  west            | -1          | 0
  north_west      | -1          | -1
}

// Eighths of a circle, clockwise. So -2 is a quarter turn to the left.
pub type Turn = Int where -3 <= it <= 4
pub type Stride = Int where 1 <= it <= max_stride

// An animal turns, and then goes straight ahead by `stride` spots.
pub data Step { turn: Turn, stride: Stride }

pub fn Heading.turned(self, turn: Turn) -> Heading { Heading.all[(Int(self) + turn + 8) % 8] }

// Returns none if that's off the slab. A negative distance goes backward.
pub fn Spot.ahead(self, heading: Heading, distance: Int) -> Spot? {
  spot_at(@column + heading.across * distance, @row + heading.down * distance)
}

// A diagonal move counts as one spot.
pub fn Spot.distance(self, other: Spot) -> Int {
  max((@column - other.column).abs(), (@row - other.row).abs())
}

pub type Foot = left | right
pub type Shape = claws | pads

pub fn Foot.other(self) -> Foot {
  if self is :left { :right } else { :left }
}

// A print points the way that its animal was going as it landed. A spot has two prints at most,
// and then the later one `is_on_top`.
pub data Print { spot: Spot, heading: Heading, foot: Foot, shape: Shape, is_on_top: Bool = false }

pub fn Print.covers(self, other: Print) -> Bool {
  @spot == other.spot and @is_on_top and not other.is_on_top
}

spec fn leads_to(from: Print, step: Step, to: Print) -> Bool {
  (Int(from.heading) + step.turn - Int(to.heading)) % 8 == 0
    and to.spot.column == from.spot.column + to.heading.across * step.stride
    and to.spot.row == from.spot.row + to.heading.down * step.stride
}

// Returns the step that leads from one print to the other, or none if no step does.
pub fn step_between(from: Print, to: Print) -> Step? {
  claim every step: Step { (result == some(step)) == leads_to(from, step, to) }

  stride = try Stride.of(from.spot.distance(to.spot))
  if from.spot.ahead(to.heading, stride) != some(to.spot) { return none }
  Step { turn: (Int(to.heading) - Int(from.heading) + 11) % 8 - 3, stride }
}

// Returns the print that the other foot makes after this step, or none if it's off the slab.
pub fn Print.after(self, step: Step) -> Print? {
  claim if result is some(next) { step_between(self, next) == some(step) }
  claim if result is none {
    every next: Print { step_between(self, next) != some(step) }
  }

  heading = @heading.turned(step.turn)
  Print { spot: try @spot.ahead(heading, step.stride), heading, foot: @foot.other(), shape: @shape }
}

// Returns the print from which this step would lead here, or none if that's off the slab.
pub fn Print.before(self, step: Step) -> Print? {
  claim if result is some(from) { step_between(from, self) == some(step) }
  claim if result is none {
    every from: Print { step_between(from, self) != some(step) }
  }

  spot = try @spot.ahead(@heading, -step.stride)
  heading = Heading.all[(Int(@heading) - step.turn + 8) % 8]
  Print { spot, heading, foot: @foot.other(), shape: @shape }
}

pub table Species | title: Str | shape: Shape {
  dasher          | "Dasher"   | :claws
  sailback        | "Sailback" | :claws
  waddler         | "Waddler"  | :claws
  hornface        | "Hornface" | :pads
  tallneck        | "Tallneck" | :pads
  mudpup          | "Mudpup"   | :pads
}

// The steps that an animal repeats. A step is none if the player has to work it out.
pub type Gait = List<Step?> where 2 <= it.size <= 4

// What the field notes say about one animal. Its trail may begin at any step of its gait.
pub data Animal { species: Species, gait: Gait, print_count: Size }

pub data Slab { prints: List<Print>, animals: List<Animal> }

pub fn Slab.is_stacked(self, spot: Spot) -> Bool {
  @prints.any(print => print.spot == spot and print.is_on_top)
}

// The prints that one animal is said to have made, from first to last.
pub data Trail { animal: Animal, prints: List<Print> = [] }
