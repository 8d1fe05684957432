// What the stamped-over prints say about the order of arrival.
import ./rules
import ./slab { Print, Trail }

// Returns a print of the upper trail that lies on top of one of the lower trail's.
pub fn stamp(upper: Trail, lower: Trail) -> Print? {
  claim (result is not none) == rules.treads_on(upper, lower)
  claim if result is some(top) {
    upper.prints.has(top) and any beneath in lower.prints { top.covers(beneath) }
  }

  for top in upper.prints {
    if lower.prints.any(beneath => top.covers(beneath)) { return top }
  }

  none
}

// Two places in the order of arrival, and a print that shows them to be the wrong way round.
pub data Misplaced { earlier: Size, later: Size, top: Print }

pub fn misplaced(trails: [Trail]) -> Misplaced? {
  claim (result is none) == rules.is_in_order(trails)
  claim if result is some(pair) {
    pair.earlier < pair.later < trails.size
      and rules.treads_on(trails[pair.earlier], trails[pair.later])
  }

  for later in 0..trails.size {
    for earlier in 0..later {
      if stamp(trails[earlier], trails[later]) is some(top) {
        return Misplaced { earlier, later, top }
      }
    }
  }

  none
}

// Each of the trails at these places treads on the next.
pub spec fn is_chain(trails: [Trail], places: [Size]) -> Bool {
  (every place in places { place < trails.size }) and every at in 1..places.size {
    places[at - 1] != places[at] and rules.treads_on(trails[places[at - 1]], trails[places[at]])
  }
}

// A chain that comes back to its start. No order of arrival can explain one.
pub spec fn is_circle(trails: [Trail], places: [Size]) -> Bool {
  places.size >= 3 and places[0] == places[places.size - 1] and is_chain(trails, places)
}

// Returns a circle that begins and ends at this place, if there is one.
pub fn circle_from(trails: [Trail], place: Size) -> List<Size>? {
  require place < trails.size
  claim if result is some(places) { is_circle(trails, places) and places[0] == place }

  close_chain(trails, [place])
}

fn close_chain(trails: [Trail], chain: [Size]) -> List<Size>? {
  proved require chain.size > 0 and is_chain(trails, chain)
  claim if result is some(places) { is_circle(trails, places) and places[0] == chain[0] }

  last = chain[chain.size - 1]
  for next in 0..trails.size {
    if next == last or stamp(trails[last], trails[next]) is none { continue }
    var longer = copy chain
    longer.push(next)
    if next == chain[0] { return longer }
    if not chain.has(next) and close_chain(trails, longer) is some(circle) { return circle }
  }

  none
}
