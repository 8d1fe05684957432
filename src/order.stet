// What the stamped-over prints say about the order of arrival.
import ./rules
import ./slab { Print, Trail }

// Returns a print of the upper trail that lies on top of one of the lower trail's.
pub fn stamp(upper: Trail, lower: Trail) -> Print? {
  claim (result is not none) == rules.treads_on(upper, lower)
  claim if result is some(top) {
    upper.prints.has(top) and any beneath in lower.prints { top.covers(beneath) }
  }

  for top in upper.prints {
    if lower.prints.any(beneath => top.covers(beneath)) { return top }
  }

  none
}

// Two places in the order of arrival, and a print that shows them to be the wrong way round.
pub data Misplaced { earlier: Size, later: Size, top: Print }

pub spec fn Misplaced.is_true(self, trails: [Trail]) -> Bool {
  @earlier < @later < trails.size
    and trails[@earlier].prints.has(@top)
    and any beneath in trails[@later].prints { @top.covers(beneath) }
}

pub fn misplaced(trails: [Trail]) -> Misplaced? {
  claim (result is none) == rules.is_in_order(trails)
  claim if result is some(pair) { pair.is_true(trails) }

  for later in 0..trails.size {
    for earlier in 0..later {
      if stamp(trails[earlier], trails[later]) is some(top) {
        return Misplaced { earlier, later, top }
      }
    }
  }

  none
}

// Each of the trails at these places treads on the next.
pub spec fn is_chain(trails: [Trail], places: [Size]) -> Bool {
  (every place in places { place < trails.size }) and every at in 1..places.size {
    places[at - 1] != places[at] and rules.treads_on(trails[places[at - 1]], trails[places[at]])
  }
}

// A chain that comes back to its start. No order of arrival can explain one.
pub spec fn is_circle(trails: [Trail], places: [Size]) -> Bool {
  places.size >= 3 and places[0] == places[places.size - 1] and is_chain(trails, places)
}

pub spec fn is_in_a_circle(trails: [Trail], place: Int) -> Bool {
  any places: List<Size> { is_circle(trails, places) and places[0] == place }
}

// Returns a circle that begins and ends at this place, if there is one.
pub fn circle_from(trails: [Trail], place: Size) -> List<Size>? {
  require place < trails.size
  claim if result is some(places) { is_circle(trails, places) and places[0] == place }
  claim (result is not none) == is_in_a_circle(trails, place)

  close_chain(trails, [place])
}

// `way` goes on from the end of a chain to its start, and meets no other part of it.
spec fn leads_back(trails: [Trail], chain: [Size], way: [Size]) -> Bool {
  chain.size > 0
    and way.size >= 2
    and is_chain(trails, way)
    and way[0] == chain[chain.size - 1]
    and way[way.size - 1] == chain[0]
    and every at in 1..way.size { way[at] == chain[0] or not chain.has(way[at]) }
}

// Leaves out the first step of a way back, and any loops that return to where that step led.
spec fn rest_of(way: [Size]) -> [Size] {
  if way.size < 2 { return way }
  way[way.find_last_where(place => place == way[1]) else 1..]
}

fn close_chain(trails: [Trail], chain: [Size]) -> List<Size>? {
  proved require chain.size > 0 and is_chain(trails, chain)
  claim if result is some(places) { is_circle(trails, places) and places[0] == chain[0] }
  claim if result is none {
    every way: List<Size> { not leads_back(trails, chain, way) }
  }

  last = chain[chain.size - 1]
  for next in 0..trails.size {
    invariant every way: List<Size> {
      if leads_back(trails, chain, way) { way[1] >= next }
    }

    // A way back that begins with this step gives one for the longer chain, which is searched next.
    prove every way: List<Size> {
      if leads_back(trails, chain, way) and way[1] == next and next != chain[0] {
        leads_back(trails, chain + [next], rest_of(way))
      }
    }

    if next == last or stamp(trails[last], trails[next]) is none { continue }
    var longer = copy chain
    longer.push(next)
    if next == chain[0] { return longer }
    if not chain.has(next) and close_chain(trails, longer) is some(circle) { return circle }
  }

  none
}
