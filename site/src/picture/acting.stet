// The rules settle a whole outing at once. This turns it into beats for the dog to act out.
import ../rules/grid { Spot, column_of }
import ../rules/outing { Outing, yard_after }
import ../rules/yard { Dig, Outcome, Yard }
import ./stage { Point, center_of }

pub table Pose | seconds: F64 {
  waiting      | 1.0
  running      | 0.19
  sniffing     | 0.8
  digging      | 0.9
  puzzled      | 0.8
  delighted    | 0.9
  smug         | 1.3
  asleep       | 1.8
}

// He acts a beat along `walk`, which is a single spot unless he's running.
pub data Beat {
  pose: Pose,
  walk: List<Spot>,
  yard: Yard,
  digs_done: Size = 0,
  starts_facing_left: Bool = false,
} where walk.size > 0

// `progress` goes from 0 to 1 through the pose.
pub data Stance { pose: Pose, position: Point, faces_left: Bool, progress: F64 }

pub fn Stance.spot(self) -> Spot {
  stage.spot_under(@position) else panic("he never leaves the garden")
}

table reaction_to(outcome: Outcome) -> Pose {
  :nothing  => :puzzled
  :found    => :delighted
  :reburied => :smug
}

// Between outings he faces the middle of the garden.
pub fn waiting_in(yard: Yard) -> Beat {
  Beat {
    pose: :waiting,
    walk: [yard.dog],
    yard,
    starts_facing_left: column_of(yard.dog) > grid.columns / 2,
  }
}

pub spec fn Beat.shows(self, pose: Pose, walk: [Spot], outing: Outing, digs: Int) -> Bool {
  @pose == pose
    and @walk == walk
    and @digs_done == digs
    and @yard == yard_after(outing.before, outing.stops, digs)
}

// He runs the dig's own walk, sniffs and digs at its goal, and only then does the garden change.
pub spec fn act_dig(beats: [Beat], outing: Outing, digs: Int, dig: Dig) -> Bool {
  (first, there) = (4 * digs, [dig.choice.goal])
  0 <= first <= beats.size - 4
    and beats[first].shows(:running, dig.choice.walk, outing, digs)
    and beats[first + 1].shows(:sniffing, there, outing, digs)
    and beats[first + 2].shows(:digging, there, outing, digs)
    and beats[first + 3].shows(reaction_to(dig.outcome), there, outing, digs + 1)
}

// The beats are every dig in order, his walk home and his sleep, and nothing else.
pub spec fn act_outing(beats: [Beat], outing: Outing) -> Bool {
  digs = outing.stops.size
  beats.size == 4 * digs + 2
    and beats[4 * digs].shows(:running, outing.way_home, outing, digs)
    and beats[4 * digs + 1].shows(:asleep, [outing.before.home], outing, digs)
    and every i, stop in outing.stops { act_dig(beats, outing, i, stop.dig) }
}

pub fn script(outing: Outing) -> List<Beat> {
  claim act_outing(result, outing)

  // He never jumps from one beat to the next.
  claim result[0].walk[0] == outing.before.dog
  claim every i in 1..result.size { result[i - 1].walk.last() == result[i].walk[0] }

  var beats = List<Beat>(), yard = outing.before
  for digs_done, stop in outing.stops {
    invariant beats.size == 4 * digs_done and yard.home == outing.before.home
    invariant yard == yard_after(outing.before, outing.stops, digs_done)
    invariant every i in 0..digs_done { act_dig(beats, outing, i, outing.stops[i].dig) }
    invariant every i in 1..beats.size { beats[i - 1].walk.last() == beats[i].walk[0] }
    invariant if beats.last() is some(last) { last.walk.last() == yard.dog }

    choice = stop.dig.choice
    beats.push(Beat { pose: :running, walk: choice.walk, yard, digs_done })
    beats.push(Beat { pose: :sniffing, walk: [choice.goal], yard, digs_done })
    beats.push(Beat { pose: :digging, walk: [choice.goal], yard, digs_done })
    yard = stop.after
    pose = reaction_to(stop.dig.outcome)
    beats.push(Beat { pose, walk: [choice.goal], yard, digs_done: digs_done + 1 })
  }

  beats.push(Beat { pose: :running, walk: outing.way_home, yard, digs_done: outing.stops.size })
  beats.push(Beat { pose: :asleep, walk: [yard.home], yard, digs_done: outing.stops.size })

  keep_facing(edit beats, waiting_in(outing.before).starts_facing_left)
  beats
}

// He starts each beat facing the way that he ended the last.
fn keep_facing(edit beats: List<Beat>, starts_facing_left: Bool) {
  claim beats.size == old beats.size
  claim every i, beat in beats {
    identical(beat, Beat { ..(old beats)[i], starts_facing_left: beat.starts_facing_left })
  }

  var faces_left = starts_facing_left
  for edit beat in beats {
    beat.starts_facing_left = faces_left
    faces_left = beat.stance(beat.seconds()).faces_left
  }
}

// A run takes its pose's time for each step.
pub fn Beat.seconds(self) -> F64 { @pose.seconds * F64(max(@walk.size - 1, 1)) }

pub fn Beat.stance(self, elapsed: F64) -> Stance {
  progress = (elapsed / @seconds()).clamp(0.0, 1.0)
  last = @walk.size - 1
  steps = progress * F64(last)
  behind = steps.floor().to_int_clamped(0, last)
  ahead = min(behind + 1, last)
  (from, to) = (center_of(@walk[behind]), center_of(@walk[ahead]))
  position = from + (to - from) * (steps - F64(behind))
  Stance { pose: @pose, position, faces_left: @faces_left_at(ahead), progress }
}

// He keeps facing the way that he last stepped sideways.
fn Beat.faces_left_at(self, step: Int) -> Bool {
  for i in reverse 0..step {
    (from, to) = (column_of(@walk[i]), column_of(@walk[i + 1]))
    if from != to { return to < from }
  }

  @starts_facing_left
}
