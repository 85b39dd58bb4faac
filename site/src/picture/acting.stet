// The rules settle a whole outing at once. This turns it into beats for the dog to act out.
import ../rules/grid { Spot, column_of }
import ../rules/outing { Outing }
import ../rules/yard { Outcome, Yard }
import ./stage { Point, center_of }

pub table Pose | seconds: F64 {
  waiting      | 1.0
  running      | 0.19
  sniffing     | 0.8
  digging      | 0.9
  puzzled      | 0.8
  delighted    | 0.9
  smug         | 1.3
  asleep       | 1.8
}

// He acts a beat along `walk`, which is a single spot unless he's running.
pub data Beat {
  pose: Pose,
  walk: List<Spot>,
  yard: Yard,
  digs_done: Size = 0,
  starts_facing_left: Bool = false,
} where walk.size > 0

// `progress` goes from 0 to 1 through the pose.
pub data Stance { pose: Pose, position: Point, faces_left: Bool, progress: F64 }

pub fn Stance.spot(self) -> Spot {
  stage.spot_under(@position) else panic("he never leaves the garden")
}

table reaction_to(outcome: Outcome) -> Pose {
  :nothing  => :puzzled
  :found    => :delighted
  :reburied => :smug
}

// Between outings he faces the middle of the garden.
pub fn waiting_in(yard: Yard) -> Beat {
  Beat {
    pose: :waiting,
    walk: [yard.dog],
    yard,
    starts_facing_left: column_of(yard.dog) > grid.columns / 2,
  }
}

pub fn script(outing: Outing) -> List<Beat> {
  var beats = List<Beat>(), yard = outing.before
  for digs_done, stop in outing.stops {
    choice = stop.dig.choice
    beats.push(Beat { pose: :running, walk: choice.walk, yard, digs_done })
    beats.push(Beat { pose: :sniffing, walk: [choice.goal], yard, digs_done })
    beats.push(Beat { pose: :digging, walk: [choice.goal], yard, digs_done })
    yard = stop.after
    pose = reaction_to(stop.dig.outcome)
    beats.push(Beat { pose, walk: [choice.goal], yard, digs_done: digs_done + 1 })
  }

  beats.push(Beat { pose: :running, walk: outing.way_home, yard, digs_done: outing.stops.size })
  beats.push(Beat { pose: :asleep, walk: [yard.home], yard, digs_done: outing.stops.size })

  var faces_left = waiting_in(outing.before).starts_facing_left
  for edit beat in beats {
    beat.starts_facing_left = faces_left
    faces_left = beat.stance(beat.seconds()).faces_left
  }

  beats
}

// A run takes its pose's time for each step.
pub fn Beat.seconds(self) -> F64 { @pose.seconds * F64(max(@walk.size - 1, 1)) }

pub fn Beat.stance(self, elapsed: F64) -> Stance {
  progress = (elapsed / @seconds()).clamp(0.0, 1.0)
  last = @walk.size - 1
  steps = progress * F64(last)
  behind = steps.floor().to_int_clamped(0, last)
  ahead = min(behind + 1, last)
  (from, to) = (center_of(@walk[behind]), center_of(@walk[ahead]))
  position = from + (to - from) * (steps - F64(behind))
  Stance { pose: @pose, position, faces_left: @faces_left_at(ahead), progress }
}

// He keeps facing the way that he last stepped sideways.
fn Beat.faces_left_at(self, step: Int) -> Bool {
  for i in reverse 0..step {
    (from, to) = (column_of(@walk[i]), column_of(@walk[i + 1]))
    if from != to { return to < from }
  }

  @starts_facing_left
}
