// Where the dog can get to, and by what way.
import ./garden { Garden }
import ./grid { Spot, are_adjacent, spot_count }

// A walk starts at `from`, and each of its steps goes to an adjacent spot that a dog can stand on.
pub spec fn is_walk(garden: Garden, from: Spot, walk: [Spot]) -> Bool {
  walk.size > 0 and walk[0] == from and every i in 1..walk.size {
    are_adjacent(walk[i - 1], walk[i]) and garden[walk[i]].is_walkable()
  }
}

// How many steps it takes to walk from one spot to each other, or none where there's no way.
pub type Distances {
  pub readonly garden: Garden,
  pub readonly from: Spot,
  pub readonly steps: [Size?; spot_count],
}
  claim @steps[@from] == 0
  claim every spot: Spot { has_way_back(@garden, @from, @steps, spot) }
  claim every spot: Spot {
    every next: Spot { has_no_shortcut(@garden, @steps, spot, next) }
  }

// A spot that was reached is the start, or lies next to one that's a step nearer.
spec fn has_way_back(garden: Garden, from: Spot, steps: [Size?], spot: Spot) -> Bool {
  if steps[spot] is some(count) and spot != from {
    count > 0
      and garden[spot].is_walkable()
      and any last: Spot { are_adjacent(last, spot) and steps[last] == count - 1 }
  } else {
    true
  }
}

// If the dog can step from `spot` to `next`, then `next` is at most one step further.
spec fn has_no_shortcut(garden: Garden, steps: [Size?], spot: Spot, next: Spot) -> Bool {
  if steps[spot] is some(count) and are_adjacent(spot, next) and garden[next].is_walkable() {
    steps[next] is some(next_count) and next_count <= count + 1
  } else {
    true
  }
}

// The claims of Distances hold, except that the search has yet to go on from `ring`.
spec fn is_searched_to(ring: Int, garden: Garden, from: Spot, steps: [Size?]) -> Bool {
  steps[from] == 0 and every spot: Spot {
    has_way_back(garden, from, steps, spot) and every next: Spot {
      (steps[spot] else 0) >= ring or has_no_shortcut(garden, steps, spot, next)
    }
  }
}

spec fn unreached(steps: [Size?]) -> Int { steps.count(count => count is none) }

// This searches outward in rings, each a step further than the last.
pub fn Distances.new(garden: Garden, from: Spot) -> Distances {
  claim result.garden == garden and result.from == from

  var steps: [Size?; spot_count] = [none; spot_count]
  steps[from] = 0
  var ring: Size = 0
  loop {
    decreases spot_count - ring

    // Each ring reaches a new spot, so the search ends.
    invariant ring + unreached(steps) <= spot_count
    invariant is_searched_to(ring, garden, from, steps)

    var has_grown = false
    for spot in 0..spot_count {
      invariant ring + Int(has_grown) + unreached(steps) <= spot_count
      invariant is_searched_to(ring, garden, from, steps)
      invariant every other: Spot {
        (steps[other] else 0) <= if has_grown { ring + 1 } else { ring }
      }

      invariant every last: Spot {
        every next in 0..spot {
          steps[last] != ring or has_no_shortcut(garden, steps, last, next)
        }
      }

      if steps[spot] is none
          and garden[spot].is_walkable()
          and neighbor_in(ring, steps, spot) is not none {
        steps[spot] = ring + 1
        has_grown = true
      }
    }

    if not has_grown { return Distances { garden, from, steps } }
    ring += 1
  }
}

fn neighbor_in(ring: Size, steps: [Size?; spot_count], spot: Spot) -> Spot? {
  claim if result is some(found) { are_adjacent(found, spot) and steps[found] == ring }
  claim if result is none {
    every other: Spot { not (are_adjacent(other, spot) and steps[other] == ring) }
  }

  grid.neighbors(spot).first_where(other => steps[other] == ring)
}

// Returns a shortest walk to `goal`, with both of its ends.
pub fn Distances.walk_to(self, goal: Spot) -> List<Spot> {
  proved require @steps[goal] is not none
  claim is_walk(@garden, @from, result) and result.last() == goal
  claim @steps[goal] == result.size - 1
  decreases @steps[goal] else 0

  if goal == @from { return [goal] }
  count = @steps[goal] else panic("the goal was reached")
  last = neighbor_in(count - 1, @steps, goal) else panic("a spot that was reached has a way back")
  var walk = @walk_to(last)
  walk.push(goal)
  walk
}

// Wherever a walk ends, the search has been there too, and in no more steps.
pub proof fn no_walk_is_shorter(distances: Distances, walk: [Spot]) {
  require is_walk(distances.garden, distances.from, walk)
  claim distances.steps[walk[walk.size - 1]] is some(count) and count < walk.size

  if walk.size > 1 { no_walk_is_shorter(distances, walk[..walk.size - 1]) }
}

// Anyone who can get to `from` can get to `to`, here or in any garden with the same obstacles.
pub spec fn leads_to(garden: Garden, from: Spot, to: Spot) -> Bool {
  every distances: Distances {
    if have_same_obstacles(garden, distances.garden) and distances.steps[from] is not none {
      distances.steps[to] is not none
    }
  }
}

pub spec fn have_same_obstacles(a: Garden, b: Garden) -> Bool {
  every spot: Spot { a[spot].is_walkable() == b[spot].is_walkable() }
}

// He can always go back the way he came.
pub proof fn walks_lead_back(garden: Garden, from: Spot, walk: [Spot]) {
  require is_walk(garden, from, walk) and garden[from].is_walkable()
  claim leads_to(garden, walk[walk.size - 1], from)

  if walk.size > 1 { walks_lead_back(garden, from, walk[..walk.size - 1]) }
}
