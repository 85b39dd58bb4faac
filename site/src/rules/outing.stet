// One day in the dog's life: he digs until he has moved a bone or given up, and then goes home.
import ./grid { Spot }
import ./yard { Dig, Outcome, Place, Yard, is_dig }
import ./walking
import ./choosing { Choice }

// He gives up after this many empty holes.
pub const patience = 4

// Each stop keeps the yard as that dig left it, so that the page can act the day out.
pub data Stop { dig: Dig, after: Yard }

// Only `let_out` makes one of these.
pub type Outing {
  pub readonly before: Yard,
  pub readonly stops: List<Stop>,
  pub readonly way_home: List<Spot>,
}
  // He sets out from his mat, makes each dig from where the last one left him, and walks back.
  claim @before.dog == @before.home
  claim are_digs(@before, @stops)
  claim is_way_home(yard_after(@before, @stops, @stops.size), @way_home)
  // He digs until he's done, unless there's nowhere left that he can reach.
  claim every made in 0..@stops.size { not is_done(@stops[..made]) }
  claim is_done(@stops) or is_shut_in(yard_after(@before, @stops, @stops.size))

pub spec fn yard_after(before: Yard, stops: [Stop], digs: Int) -> Yard {
  if 1 <= digs <= stops.size { stops[digs - 1].after } else { before }
}

spec fn are_digs(before: Yard, stops: [Stop]) -> Bool {
  every i, stop in stops { is_dig(yard_after(before, stops, i), stop.dig, stop.after) }
}

spec fn is_way_home(yard: Yard, walk: [Spot]) -> Bool {
  walking.is_walk(yard.garden, yard.dog, walk) and walk.last() == yard.home
}

spec fn is_done(stops: [Stop]) -> Bool {
  stops.count(stop => stop.dig.outcome == :nothing) >= 4 or stops.last()?.dig.outcome == :reburied
}

spec fn is_shut_in(yard: Yard) -> Bool {
  every choice: Choice { not yard.search().allows(choice) }
}

// The morning's yard is as his last dig left it, except that he's home, he has the next bone in
// mind, and the trees are a night older.
pub spec fn Outing.is_followed_by(self, morning: Yard) -> Bool {
  evening = yard_after(@before, @stops, @stops.size)
  morning.bones == evening.bones
    and morning.home == @before.home
    and morning.dog == morning.home
    and morning.wanted == evening.wanted_after(@before.wanted)
    and every spot: Spot { morning.garden[spot] == evening.garden[spot].a_night_older() }
}

pub spec fn has_dig(stops: [Stop], spot: Spot, outcome: Outcome) -> Bool {
  any stop in stops { stop.dig.choice.goal == spot and stop.dig.outcome == outcome }
}

// No hole appears that he isn't seen to dig, and none goes.
pub spec fn explain_holes(stops: [Stop], before: Yard, after: Yard) -> Bool {
  every spot: Spot {
    (after.garden[spot] == :hole)
      == (before.garden[spot] == :hole
        or has_dig(stops, spot, :nothing)
        or has_dig(stops, spot, :found))
  }
}

// No bone leaves a spot unless he's seen to find it there, or turns up unless he's seen to bury it.
pub spec fn explain_bones(stops: [Stop], before: Yard, after: Yard) -> Bool {
  after.bones.size == before.bones.size and every i, bone in before.bones {
    (from, to) = (bone.place, after.bones[i].place)
    from == to or (is_seen(stops, from, :found) and is_seen(stops, to, :reburied))
  }
}

pub spec fn is_seen(stops: [Stop], place: Place, outcome: Outcome) -> Bool {
  if place is :buried(spot) { has_dig(stops, spot, outcome) } else { true }
}

// A line of his diary. `matches` is how many of his `clues` the spot matched when he chose it.
pub data Entry { spot: Spot, outcome: Outcome, matches: Int, clues: Int, steps: Int }

pub fn Outing.diary(self) -> List<Entry> {
  claim result.size == @stops.size
  claim every i, stop in @stops { result[i].tells_of(stop.dig, yard_after(@before, @stops, i)) }

  var entries = List<Entry>()
  for i, stop in @stops {
    // Reburying changes his clues, so they're taken from before the dig.
    search = if i == 0 { @before.search() } else { @stops[i - 1].after.search() }
    Dig { choice, outcome } = stop.dig
    entries.push(Entry {
      spot: choice.goal,
      outcome,
      matches: search.matches(choice.goal),
      clues: search.clues.size,
      steps: choice.walk.size - 1,
    })
  }

  entries
}

pub spec fn Entry.tells_of(self, dig: Dig, before: Yard) -> Bool {
  @spot == dig.choice.goal
    and @outcome == dig.outcome
    and @matches == before.clues().count(clue => clue.is_true_of(before.garden, @spot))
    and @clues == before.clues().size
    and @steps == dig.choice.walk.size - 1
}

// This is true if he stopped only because there was nowhere left to dig.
pub fn Outing.ended_early(self) -> Bool {
  claim result == not is_done(@stops)

  empty_holes(@stops) < patience and @stops.last()?.dig.outcome != :reburied
}

fn empty_holes(stops: [Stop]) -> Int { stops.count(stop => stop.dig.outcome == :nothing) }

pub fn let_out(edit yard: Yard) -> Outing {
  proved require yard.dog == yard.home
  claim never panics except ["deep recursion"]
  claim terminates
  claim result.before == old yard and result.is_followed_by(yard)
  claim every spot: Spot {
    was = (old yard).garden[spot]
    yard.garden[spot] == was.a_night_older() or (was == :lawn and yard.garden[spot] == :hole)
  }

  claim explain_holes(result.stops, old yard, yard)
  claim explain_bones(result.stops, old yard, yard)
  claim yard.bones.size == (old yard).bones.size
  claim if result.stops.all(stop => stop.dig.outcome == :nothing) { yard.bones == (old yard).bones }
  claim every spot: Spot {
    if yard.garden[spot].is_tree() { (old yard).garden[spot].is_tree() }
  }

  // Whatever he digs up, no bone loses its turn, unless he comes home with one in his mouth.
  claim yard.is_carrying() or yard.wanted == ((old yard).wanted + 1) % yard.bones.size

  before = copy yard
  var stops = List<Stop>()
  while empty_holes(stops) < patience {
    decreases (patience - empty_holes(stops), Int(not yard.is_carrying()))
    invariant yard.garden[yard.dog].is_walkable()
    invariant yard.home == before.home and walking.leads_to(yard.garden, yard.dog, yard.home)
    invariant are_digs(before, stops) and yard == yard_after(before, stops, stops.size)
    invariant every made in 0..stops.size { not is_done(stops[..made]) }
    invariant stops.last()?.dig.outcome != :reburied
    invariant every spot: Spot {
      was = before.garden[spot]
      yard.garden[spot] == was or (was == :lawn and yard.garden[spot] == :hole)
    }

    invariant explain_holes(stops, before, yard)
    invariant explain_bones(stops, before, yard)

    spec last = yard
    dig = yard.dig() else break
    proof walking.walks_lead_back(last.garden, last.dog, dig.choice.walk)
    stops.push(Stop { dig, after: yard })
    if dig.outcome == :reburied { break }
  }

  way_home = yard.go_home()
  yard.think_of_bone_after(before.wanted)
  yard.grow_trees()
  Outing { before, stops, way_home }
}
