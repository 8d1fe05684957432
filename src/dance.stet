// The dance for an explained slab: what each animal does on each beat.
import ./slab { Trail }

pub type Figure =
  // The animals come in one by one, and the prints are made again in fresh mud.
  | arrivals
  // They all set off at once.
  | together
  | curtain_call

pub type Pose =
  | offstage
  // Lands on the print at this position in its trail.
  | step(Size)
  // Turns on its last print, until the others have finished.
  | twirl
  | lined_up
  | bow

// There's a pose for each trail.
pub data Beat { figure: Figure, poses: List<Pose> }

// An animal comes in, or treads on another's print, at least this many beats behind that one.
const courtesy = 2
const twirl_beats = 2

// The trails have to be in order of arrival.
pub fn choreograph(trails: [Trail]) -> List<Beat> {
  retrace(:arrivals, trails, entrances(trails))
    + retrace(:together, trails, List.filled(trails.size, 0))
    + curtain_call(trails.size)
}

// Returns the beat on which each animal comes in. It's as early as the stamped prints allow, so
// that several animals are usually on the slab at once.
fn entrances(trails: [Trail]) -> List<Int> {
  var beats = List<Int>()
  for place, trail in trails {
    var entrance = if beats.last() is some(previous) { previous + courtesy } else { 1 }
    for earlier in 0..place {
      for at, top in trail.prints {
        if trails[earlier].prints.find_where(print => top.covers(print)) is some(beneath) {
          entrance = max(entrance, beats[earlier] + beneath + courtesy - at)
        }
      }
    }

    beats.push(entrance)
  }

  beats
}

fn retrace(figure: Figure, trails: [Trail], entrances: [Int]) -> List<Beat> {
  var end = 0
  for place, trail in trails { end = max(end, entrances[place] + trail.prints.size) }
  List.filled_by(end + twirl_beats, beat => Beat {
    figure,
    poses: List.filled_by(trails.size, place => pose(trails[place], beat - entrances[place])),
  })
}

fn pose(trail: Trail, beats_since_entrance: Int) -> Pose {
  at = Size.of(beats_since_entrance) else return :offstage
  if at < trail.prints.size { :step(at) } else { :twirl }
}

// They line up, bow in their order of arrival, and then bow twice together.
fn curtain_call(count: Size) -> List<Beat> {
  standing = List.filled(count, Pose.lined_up)
  bowing = List.filled(count, Pose.bow)
  var rows: List<List<Pose>> = [standing, standing]
  for place in 0..count {
    rows.push(List.filled_by(count, other => if other == place { Pose.bow } else { Pose.lined_up }))
  }

  rows.append([standing, bowing, standing, bowing, bowing, standing, standing])
  rows.map(poses => Beat { figure: :curtain_call, poses })
}
