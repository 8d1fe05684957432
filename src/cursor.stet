// The player's place on the slab. A covered print is drawn just below the one on top of it, so the
// cursor stops there on its way up or down.
import ./slab { Heading, Print, Slab, Spot }

pub data Cursor { spot: Spot, is_beneath: Bool = false }

pub fn Cursor.on(jumble: Slab, print: Print) -> Cursor {
  Cursor { spot: print.spot, is_beneath: jumble.is_stacked(print.spot) and not print.is_on_top }
}

pub fn Cursor.print(self, jumble: Slab) -> Print? {
  try jumble.prints.first_where(print => print.spot == @spot and Cursor.on(jumble, print) == self)
}

// Stays where it is at the edge of the slab.
pub fn Cursor.moved(self, jumble: Slab, heading: Heading) -> Cursor {
  if jumble.is_stacked(@spot) and heading == if @is_beneath { :north } else { :south } {
    return Cursor { spot: @spot, is_beneath: not @is_beneath }
  }

  spot = @spot.ahead(heading, 1) else return self
  Cursor { spot, is_beneath: heading is :north and jumble.is_stacked(spot) }
}
