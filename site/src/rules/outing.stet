// One day in the dog's life: he digs until he has moved a bone or given up, and then goes home.
import ./grid { Spot }
import ./yard { Dig, Yard }
import ./walking

// He gives up after this many empty holes.
pub const patience = 4

// Each stop keeps the yard as that dig left it, so that the page can act the day out.
pub data Stop { dig: Dig, after: Yard }
pub data Outing { before: Yard, stops: List<Stop>, way_home: List<Spot> }

// This is true if he stopped only because there was nowhere left to dig.
pub fn Outing.ended_early(self) -> Bool {
  empty_holes(@stops) < patience and @stops.last()?.dig.outcome != :reburied
}

fn empty_holes(stops: [Stop]) -> Int { stops.count(stop => stop.dig.outcome == :nothing) }

pub fn let_out(edit yard: Yard) -> Outing {
  proved require yard.dog == yard.home
  claim never panics except ["deep recursion"]
  claim terminates
  claim yard.home == (old yard).home and yard.dog == yard.home
  claim yard.bones.size == (old yard).bones.size
  claim if result.stops.all(stop => stop.dig.outcome == :nothing) { yard.bones == (old yard).bones }
  claim every spot: Spot {
    if yard.garden[spot].is_tree() { (old yard).garden[spot].is_tree() }
  }

  before = copy yard
  var stops = List<Stop>()
  while empty_holes(stops) < patience {
    decreases (patience - empty_holes(stops), Int(not yard.is_carrying()))
    invariant yard.garden[yard.dog].is_walkable()
    invariant yard.home == before.home and walking.leads_to(yard.garden, yard.dog, yard.home)

    spec last = yard
    dig = yard.dig() else break
    proof walking.walks_lead_back(last.garden, last.dog, dig.choice.walk)
    stops.push(Stop { dig, after: yard })
    if dig.outcome == :reburied { break }
  }

  way_home = yard.go_home()
  yard.think_of_next_bone()
  yard.grow_trees()
  Outing { before, stops, way_home }
}
