// Where the dog digs: at the reachable spot that matches most of his clues, and the nearest in a
// tie.
import ./garden { Garden }
import ./grid { Spot, spot_count }
import ./memory { Memory }
import ./walking { Distances, is_walk }

// `taken` has the spots that he won't dig at, though they're lawn.
pub data Search { garden: Garden, from: Spot, clues: Memory, taken: List<Spot> = [] }

pub fn Search.can_dig(self, spot: Spot) -> Bool { @garden[spot] == :lawn and not @taken.has(spot) }

pub fn Search.matches(self, spot: Spot) -> Int {
  claim result == @clues.count(clue => clue.is_true_of(@garden, spot))

  memory.matches(@clues, @garden, spot)
}

// `walk` has both of its ends, so its last spot is `goal`.
pub data Choice { goal: Spot, walk: List<Spot> }

pub spec fn Search.allows(self, choice: Choice) -> Bool {
  is_walk(@garden, @from, choice.walk)
    and choice.walk.last() == choice.goal
    and @garden[choice.goal] == :lawn
    and not @taken.has(choice.goal)
}

// Of two spots that match equally and are equally near, he takes the first in reading order.
pub spec fn Search.is_no_worse(self, choice: Choice, other: Choice) -> Bool {
  if @matches(choice.goal) != @matches(other.goal) {
    @matches(choice.goal) > @matches(other.goal)
  } else if choice.walk.size != other.walk.size {
    choice.walk.size < other.walk.size
  } else {
    choice.goal <= other.goal
  }
}

// This is the rule itself. It compares his choice with every walk that he could have taken.
pub spec fn Search.is_best(self, choice: Choice) -> Bool {
  @allows(choice) and every other: Choice {
    if @allows(other) { @is_no_worse(choice, other) }
  }
}

pub fn Search.choose(self) -> Choice? {
  claim if result is some(choice) { @is_best(choice) }
  claim if result is none {
    every other: Choice { not @allows(other) }
  }

  distances = Distances(@garden, @from)
  prove every other: Choice {
    if @allows(other) {
      distances.steps[other.goal] is some(steps) and steps < other.walk.size
    }
  } by {
    walking.no_walk_is_shorter(distances, other.walk)
  }

  best = try @best_candidate(distances)
  Choice { goal: best.spot, walk: distances.walk_to(best.spot) }
}

data Candidate { spot: Spot, matches: Int, steps: Int }

fn Candidate.beats(self, other: Candidate) -> Bool {
  @matches > other.matches or (@matches == other.matches and @steps < other.steps)
}

fn Search.candidate(self, distances: Distances, spot: Spot) -> Candidate? {
  if not @can_dig(spot) { return none }
  Candidate { spot, steps: try distances.steps[spot], matches: @matches(spot) }
}

fn Search.best_candidate(self, distances: Distances) -> Candidate? {
  var best: Candidate? = none
  for spot in 0..spot_count {
    invariant if best is some(leader) {
      leader.spot < spot and @candidate(distances, leader.spot) == leader
    }

    invariant every earlier in 0..spot {
      if @candidate(distances, earlier) is some(other) {
        best is some(leader)
          and not other.beats(leader)
          and (leader.beats(other) or leader.spot <= earlier)
      }
    }

    candidate = @candidate(distances, spot) else continue
    if best is some(leader) and not candidate.beats(leader) { continue }
    best = candidate
  }

  best
}
