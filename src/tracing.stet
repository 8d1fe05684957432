// The player's account of a slab: a trail for each animal, in order of arrival.
import ./conflicts
import ./order
import ./rules
import ./slab { Print, Slab, Trail }

pub type Tracing { pub readonly slab: Slab, pub readonly trails: List<Trail> }
  claim rules.shares_no_print(@trails)
  // Trails are made of the slab's own prints.
  claim every trail in @trails {
    every print in trail.prints { @slab.prints.has(print) }
  }
  // The animals are the slab's, whatever order they're put in.
  claim @trails.size == @slab.animals.size
  claim every animal in @slab.animals {
    any trail in @trails { trail.animal == animal }
  }
  // Nothing that the player does changes the slab.
  claim every method { @slab == old @slab }

// Where a print is: its trail's place in the order of arrival, and its position in that trail.
pub data Owner { place: Size, at: Size }

pub type End = first | last

pub fn Tracing.new(take slab: Slab) -> Tracing {
  trails = slab.animals.map(animal => Trail { animal })
  Tracing { slab, trails }
}

// Takes trails that come from outside the game. Returns none unless they're an account of this
// slab.
pub fn Tracing.of(slab: Slab, trails: [Trail]) -> Tracing? {
  claim (result is not none) == rules.is_account_of(trails, slab)
  claim if result is some(account) { account.slab == slab and account.trails == trails }

  fits = trails.size == slab.animals.size
    and slab.animals.all(animal => trails.any(trail => trail.animal == animal))
    and trails.all(trail => trail.prints.all(print => slab.prints.has(print)))
    and uses_prints_once(trails)
  if fits { Tracing { slab, trails } } else { none }
}

fn uses_prints_once(trails: [Trail]) -> Bool {
  claim result == rules.shares_no_print(trails)

  every place in 0..trails.size {
    has_no_repeat(trails[place].prints) and every earlier in 0..place {
      not trails[place].prints.any(print => trails[earlier].prints.has(print))
    }
  }
}

fn has_no_repeat(prints: [Print]) -> Bool {
  claim result == prints.all_distinct(print => print)

  every at in 0..prints.size { not prints[..at].has(prints[at]) }
}

// The print is on the slab, and in no trail.
pub spec fn Tracing.is_free(self, print: Print) -> Bool {
  @slab.prints.has(print) and every trail in @trails { not trail.prints.has(print) }
}

pub fn Tracing.owner(self, print: Print) -> Owner? {
  claim (result is none) == every trail in @trails { not trail.prints.has(print) }
  claim if result is some(owner) {
    owner.place < @trails.size and @trails[owner.place].prints.get(owner.at) == some(print)
  }

  for place, trail in @trails {
    if trail.prints.find(print) is some(at) { return Owner { place, at } }
  }

  none
}

// Adds a print at one end of a trail. Returns false if a trail has it already.
pub fn Tracing.link(edit self, place: Size, end: End, print: Print) -> Bool {
  require place < @trails.size
  proved require @slab.prints.has(print)
  claim result == ((old self).owner(print) is none)
  claim if not result { self == old self }
  claim if result {
    @trails[place].prints == match end {
      :first => [print] + (old @trails)[place].prints
      :last => (old @trails)[place].prints + [print]
    }
  }

  if @owner(print) is not none { return false }
  match end {
    :first => @trails[place].prints.insert(0, print)
    :last => @trails[place].prints.push(print)
  }

  true
}

// Frees the prints of a trail that come before `from`, and those from `to` on.
pub fn Tracing.trim(edit self, place: Size, from: Size, to: Size) {
  require place < @trails.size and from <= to <= @trails[place].prints.size

  @trails[place].prints = copy @trails[place].prints[from..to]
}

// Swaps two animals in the order of arrival. Each keeps its trail.
pub fn Tracing.swap_arrivals(edit self, a: Size, b: Size) {
  require a < @trails.size and b < @trails.size

  @trails.swap(a, b)
}

// Gives each of two animals the other's trail. They keep their places in the order.
pub fn Tracing.swap_trails(edit self, a: Size, b: Size) {
  require a < @trails.size and b < @trails.size

  first = Trail { animal: @trails[a].animal, prints: @trails[b].prints }
  second = Trail { animal: @trails[b].animal, prints: @trails[a].prints }
  @trails[a] = first
  @trails[b] = second
}

pub fn Tracing.linked_count(self) -> Int { @trails.sum(trail => trail.prints.size) }

pub fn Tracing.has_every_print(self) -> Bool {
  claim result == every print in @slab.prints {
    any trail in @trails { trail.prints.has(print) }
  }

  @slab.prints.all(print => @owner(print) is not none)
}

pub fn Tracing.is_explained(self) -> Bool {
  claim result == rules.explains(@trails, @slab.prints)
  claim result == rules.is_explanation(@trails, @slab)

  @has_every_print()
    and @trails.all(trail => conflicts.is_whole(trail))
    and order.misplaced(@trails) is none
}

// Whether a trail is all that its animal's field notes ask for, and goes from edge to edge.
pub fn is_finished(trail: Trail) -> Bool {
  claim result == rules.is_finished(trail)

  conflicts.is_whole(trail) and conflicts.edge_conflict(trail) is none
}
