// The dance for an explained slab: what each animal does on each beat.
import ./slab { Trail }

pub type Figure =
  // The animals come in one by one, and the prints are made again in fresh mud.
  | arrivals
  // They all set off at once.
  | together
  | curtain_call

pub type Pose =
  | offstage
  // Lands on the print at this position in its trail.
  | step(Size)
  // Turns on its last print, until the others have finished.
  | twirl
  | lined_up
  | bow

// There's a pose for each trail.
pub data Beat { figure: Figure, poses: List<Pose> }

// An animal comes in, or treads on another's print, at least this many beats behind that one.
const courtesy = 2
const twirl_beats = 2

// In this figure, the animal at this place steps on its `count` prints in order, one on each beat
// from `entrance` on, and takes no other step.
pub spec fn walks_from(
  beats: [Beat],
  figure: Figure,
  place: Int,
  count: Int,
  entrance: Int,
) -> Bool {
  0 <= entrance <= beats.size - count and every now, beat in beats {
    0 <= place < beat.poses.size
      and if entrance <= now < entrance + count {
        beat.figure == figure and beat.poses[place] is :step(at) and at == now - entrance
      } else {
        beat.figure != figure or beat.poses[place] is not :step(_)
      }
  }
}

spec fn is_increasing(entrances: [Int]) -> Bool {
  every place in 1..entrances.size { entrances[place - 1] < entrances[place] }
}

// Each animal walks its trail, and comes in on a later beat than the one listed before it.
pub spec fn arrive_in_order(beats: [Beat], trails: [Trail]) -> Bool {
  any starts: List<Int> {
    starts.size == trails.size and is_increasing(starts) and every place, trail in trails {
      walks_from(beats, :arrivals, place, trail.prints.size, starts[place])
    }
  }
}

// Each animal walks its trail, and they all begin on the same beat.
pub spec fn set_off_together(beats: [Beat], trails: [Trail]) -> Bool {
  any start in 0..=beats.size {
    every place, trail in trails {
      walks_from(beats, :together, place, trail.prints.size, start)
    }
  }
}

// The trails have to be in order of arrival.
pub fn choreograph(trails: [Trail]) -> List<Beat> {
  claim arrive_in_order(result, trails)
  claim set_off_together(result, trails)

  starts = entrances(trails)
  arrivals = retrace(:arrivals, trails, starts)
  spec second_start = arrivals.size
  beats =
    arrivals + retrace(:together, trails, List.filled(trails.size, 0)) + curtain_call(trails.size)

  // These give the beats on which the animals begin, in the first figure and in the second.
  prove every place, trail in trails {
    walks_from(beats, :arrivals, place, trail.prints.size, starts[place])
  }

  prove every place, trail in trails {
    walks_from(beats, :together, place, trail.prints.size, second_start)
  }

  beats
}

// Returns the beat on which each animal comes in. It's as early as the stamped prints allow, so
// that several animals are usually on the slab at once.
fn entrances(trails: [Trail]) -> List<Int> {
  claim result.size == trails.size and every beat in result { beat >= 0 }
  claim is_increasing(result)

  var beats = List<Int>()
  for place, trail in trails {
    var entrance = if beats.last() is some(previous) { previous + courtesy } else { 1 }
    for earlier in 0..place {
      for at, top in trail.prints {
        if trails[earlier].prints.find_where(print => top.covers(print)) is some(beneath) {
          entrance = max(entrance, beats[earlier] + beneath + courtesy - at)
        }
      }
    }

    beats.push(entrance)
  }

  beats
}

fn retrace(figure: Figure, trails: [Trail], entrances: [Int]) -> List<Beat> {
  proved require entrances.size == trails.size and every beat in entrances { beat >= 0 }
  claim every beat in result { beat.figure == figure and beat.poses.size == trails.size }
  claim every place, trail in trails {
    walks_from(result, figure, place, trail.prints.size, entrances[place])
  }

  var end = 0
  for place, trail in trails { end = max(end, entrances[place] + trail.prints.size) }
  List.filled_by(end + twirl_beats, beat => Beat {
    figure,
    poses: List.filled_by(trails.size, place => pose(trails[place], beat - entrances[place])),
  })
}

fn pose(trail: Trail, beats_since_entrance: Int) -> Pose {
  at = Size.of(beats_since_entrance) else return :offstage
  if at < trail.prints.size { :step(at) } else { :twirl }
}

// They line up, bow in their order of arrival, and then bow twice together.
fn curtain_call(count: Size) -> List<Beat> {
  claim every beat in result { beat.figure is :curtain_call and beat.poses.size == count }

  standing = List.filled(count, Pose.lined_up)
  bowing = List.filled(count, Pose.bow)
  var rows: List<List<Pose>> = [standing, standing]
  for place in 0..count {
    rows.push(List.filled_by(count, other => if other == place { Pose.bow } else { Pose.lined_up }))
  }

  rows.append([standing, bowing, standing, bowing, bowing, standing, standing])
  rows.map(poses => Beat { figure: :curtain_call, poses })
}
