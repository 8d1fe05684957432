// The state of the game, and what the player can do to it. It knows nothing about the screen.
import ./cursor { Cursor }
import ./quarry { SlabNumber }
import ./slab { Heading, Print }
import ./tracing { Tracing }

pub type Game {
  pub readonly number: SlabNumber,
  pub readonly tracing: Tracing,
  pub readonly cursor: Cursor,
}

pub fn Game.new(number: SlabNumber) -> Game {
  jumble = quarry.dig(number)
  Game { number, cursor: Cursor.on(jumble, jumble.prints[0]), tracing: Tracing.new(jumble) }
}

pub fn Game.print_at_cursor(self) -> Print? { @cursor.print(@tracing.slab) }

pub fn Game.move_cursor(edit self, heading: Heading) {
  @cursor = @cursor.moved(@tracing.slab, heading)
}
