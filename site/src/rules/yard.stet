// A garden with a dog and his bones in it. Only this file can change one.
import json { Json }
import ./choosing { Choice, Search }
import ./garden { Age, Garden, Piece, Tile, grown_age }
import ./grid { Spot }
import ./memory { Memory, memorize }
import ./plan { Plan }
import ./tools { Refusal, SpotTool }
import ./walking { Distances }

pub type Place = buried(Spot) | carried
pub data Bone { place: Place, memory: Memory }

// `wanted` is the index of the bone that's on his mind.
pub type Yard {
  pub readonly garden: Garden,
  pub readonly bones: List<Bone>,
  pub readonly wanted: Size,
  pub readonly dog: Spot,
  pub readonly home: Spot,
}
  claim @wanted < @bones.size
  // No bone is ever built over, and the only one that he can carry is the one on his mind.
  claim every i, bone in @bones {
    if bone.place is :buried(spot) { @garden[spot] == :lawn } else { i == @wanted }
  }
  claim are_apart(@bones)
  claim @garden[@home] == :mat

pub Place is Json
pub Bone is Json
pub Yard is Json

fn are_apart(bones: [Bone]) -> Bool {
  for later in 0..bones.size {
    for earlier in 0..later {
      if bones[earlier].place == bones[later].place { return false }
    }
  }

  true
}

pub fn Yard.new(plan: Plan) -> Yard {
  claim result.bones.size == plan.bones.size
  claim result.garden == plan.garden and result.home == plan.home and result.dog == plan.home
  claim every i, spot in plan.bones {
    result.bones[i] == Bone { place: :buried(spot), memory: memorize(plan.garden, spot) }
  }

  bones = plan.bones.map(spot => Bone { place: :buried(spot), memory: memorize(plan.garden, spot) })
  if bones.is_empty()
      or not are_apart(bones)
      or plan.bones.any(spot => plan.garden[spot] != :lawn) {
    panic("a plan needs bones, each under its own piece of lawn")
  }

  Yard { garden: plan.garden, bones, wanted: 0, dog: plan.home, home: plan.home }
}

pub fn Yard.is_carrying(self) -> Bool { @bones[@wanted].place == :carried }

pub fn Yard.clues(self) -> Memory { @bones[@wanted].memory }

pub fn Yard.bone_under(self, spot: Spot) -> Size? {
  @bones.find_where(bone => bone.place == :buried(spot))
}

// He looks for a hiding place just as he looks for a bone, but he never buries one on another.
pub fn Yard.search(self) -> Search {
  claim result.garden == @garden and result.from == @dog
  claim result.clues == @bones[@wanted].memory
  claim every spot: Spot {
    result.taken.has(spot)
      == (@is_carrying() and any bone in @bones { bone.place == :buried(spot) })
  }

  var taken = List<Spot>()
  for bone in @bones {
    if @is_carrying() and bone.place is :buried(spot) { taken.push(spot) }
  }

  Search { garden: @garden, from: @dog, clues: @clues(), taken }
}

// These are the two figures that decide where he digs. `steps` is none if he can't get there.
pub data Appeal { spot: Spot, matches: Int, clues: Int, steps: Size? }

pub Appeal is Json

pub fn Yard.appeal_of(self, spot: Spot) -> Appeal {
  claim result.spot == spot and result.clues == @clues().size
  claim result.matches == @clues().count(clue => clue.is_true_of(@garden, spot))
  claim result.steps == Distances(@garden, @dog).steps[spot]

  steps = Distances(@garden, @dog).steps[spot]
  Appeal { spot, matches: @search().matches(spot), clues: @clues().size, steps }
}

pub type Outcome = nothing | found | reburied
pub data Dig { choice: Choice, outcome: Outcome }

// The dog walks to the spot that he thinks best, and digs. It's none if he can't reach any lawn.
pub fn Yard.dig(edit self) -> Dig? {
  claim if result is some(dig) { is_dig(old self, dig, self) }
  claim if result is none {
    identical(self, old self) and every choice: Choice { not @search().allows(choice) }
  }

  choice = try @search().choose()
  @dog = choice.goal
  if @is_carrying() {
    @bones[@wanted] = Bone { place: :buried(@dog), memory: memorize(@garden, @dog) }
    return Dig { choice, outcome: :reburied }
  }

  found = @bone_under(@dog)
  @garden[@dog] = :hole
  @wanted = found else return Dig { choice, outcome: :nothing }
  @bones[@wanted].place = :carried
  Dig { choice, outcome: :found }
}

// He digs at the best spot from where he stood, and `after` differs by just what that dig did.
pub spec fn is_dig(before: Yard, dig: Dig, after: Yard) -> Bool {
  goal = dig.choice.goal
  before.search().is_best(dig.choice)
    and after.dog == goal
    and after.home == before.home
    and bones_agree_with(dig.outcome, before, after)
    and every spot: Spot {
      after.garden[spot]
        == if spot == goal and dig.outcome != :reburied { :hole } else { before.garden[spot] }
    }
}

pub spec fn bones_agree_with(outcome: Outcome, before: Yard, after: Yard) -> Bool {
  if after.bones.size != before.bones.size { return false }
  (was, now) = (before.bones[after.wanted], after.bones[after.wanted])
  here = Place.buried(after.dog)
  before.is_carrying() == (outcome == :reburied)
    and (outcome == :found or after.wanted == before.wanted)
    and (every i, bone in before.bones { i == after.wanted or after.bones[i] == bone })
    and match outcome {
      :nothing => now == was and every bone in before.bones { bone.place != here }
      :found => was.place == here and now == Bone { ..was, place: :carried }
      :reburied => now == Bone { place: here, memory: memorize(before.garden, after.dog) }
    }
}

// This is the brief's rule about bones, which would catch a slip in `is_dig`.
pub proof fn bones_move_only_when_carried(before: Yard, dig: Dig, after: Yard) {
  require is_dig(before, dig, after)
  claim only_the_dog_moved_bones(before, after)
}

// There are as many bones as before. Each is where it was, or he has picked it up from under his
// feet, or he has carried it to where he stands and buried it.
spec fn only_the_dog_moved_bones(before: Yard, after: Yard) -> Bool {
  after.bones.size == before.bones.size and every i, bone in before.bones {
    (from, to) = (bone.place, after.bones[i].place)
    from == to
      or (from == :buried(after.dog) and to == :carried)
      or (from == :carried and to == :buried(after.dog))
  }
}

// Returns his walk back to the mat.
pub fn Yard.go_home(edit self) -> List<Spot> {
  proved require walking.leads_to(@garden, @dog, @home)
  claim identical(self, Yard { ..old self, dog: @home })
  claim walking.is_walk(@garden, old @dog, result) and result.last() == @home

  distances = Distances(@garden, @dog)
  @dog = @home
  distances.walk_to(@home)
}

// His mind moves on from the bone that he set out for, unless he still has one in his mouth.
pub fn Yard.think_of_bone_after(edit self, sought: Size) {
  proved require sought < @bones.size
  claim identical(self, Yard { ..old self, wanted: @wanted })
  claim @wanted == (old self).wanted_after(sought)

  if not @is_carrying() { @wanted = (sought + 1) % @bones.size }
}

pub spec fn Yard.wanted_after(self, sought: Size) -> Int {
  if @is_carrying() { @wanted } else if sought == @bones.size - 1 { 0 } else { sought + 1 }
}

pub fn Yard.grow_trees(edit self) {
  claim identical(self, Yard { ..old self, garden: @garden })
  claim every spot: Spot { @garden[spot] == (old @garden)[spot].a_night_older() }

  for edit tile in @garden { tile = tile.a_night_older() }
}

pub fn Yard.grow_trees_fully(edit self) {
  claim identical(self, Yard { ..old self, garden: @garden })
  claim every spot: Spot { @garden[spot] == older_by(grown_age, (old @garden)[spot]) }
  claim every piece: Piece {
    @garden.count(tile => tile == :piece(piece))
      == (old @garden).count(tile => tile == :piece(piece))
  }

  for _nights in 0..grown_age {
    invariant every spot: Spot { @garden[spot] == older_by(_nights, (old @garden)[spot]) }

    @grow_trees()
  }
}

pub spec fn older_by(nights: Age, tile: Tile) -> Tile {
  if tile is :tree(species, age) { :tree(species, min(age + nights, grown_age)) } else { tile }
}

// The gardener uses a tool on one spot.
pub fn Yard.work(edit self, tool: SpotTool, spot: Spot) {
  claim identical(self, Yard { ..old self, garden: @garden })
  claim every other: Spot { other == spot or @garden[other] == (old @garden)[other] }
  claim if fails { identical(self, old self) }
  claim if succeeds and @garden[spot].is_tree() { (old @garden)[spot] == :hole }
  claim if succeeds { @garden[spot] != :hole }
  claim succeeds
    == (tool.used_on((old @garden)[spot]) succeeds
      and every bone in @bones { bone.place != :buried(spot) })
  claim if succeeds {
    @garden == (old @garden).with_item_at(spot, tool.used_on((old @garden)[spot]))
  }

  claim if tool is :sapling(_) and (old @garden)[spot] == :hole { @garden[spot].is_tree() }

  if @bone_under(spot) is not none { fail Refusal.bone_below }
  @garden[spot] = tool.used_on(@garden[spot])
}

// Returns the piece or the tree on a spot, or fails with why there's none to pick up.
pub fn Yard.movable_at(self, spot: Spot) -> Tile {
  if @bone_under(spot) is not none { fail Refusal.bone_below }
  match @garden[spot] {
    :kennel | :mat => fail Refusal.is_his
    :lawn | :hole => fail Refusal.nothing_to_move
    :piece(_) | :tree(_, _) => @garden[spot]
  }
}

// The gardener takes a piece or a tree to another spot, and leaves lawn behind.
pub fn Yard.move(edit self, from: Spot, to: Spot) {
  claim identical(self, Yard { ..old self, garden: @garden })
  claim if fails { identical(self, old self) }
  claim succeeds == (old self).can_move(from, to)
  claim if succeeds {
    @garden == (old @garden).with_item_at(to, (old @garden)[from]).with_item_at(from, :lawn)
  }

  thing = @movable_at(from)
  if @bone_under(to) is not none { fail Refusal.bone_below }
  if tools.refusal_to_move(thing, @garden[to]) is some(refusal) { fail refusal }
  @garden[to] = thing
  @garden[from] = :lawn
}

// A piece goes on lawn that hides no bone, and a tree goes in a hole.
pub spec fn Yard.can_move(self, from: Spot, to: Spot) -> Bool {
  match @garden[from] {
    :piece(_) => @garden[to] == :lawn and every bone in @bones { bone.place != :buried(to) }
    :tree(_, _) => @garden[to] == :hole
    else => false
  }
}

// Takes away each piece that stands where `first` had lawn.
pub fn Yard.clear_pieces_since(edit self, first: Garden) {
  claim identical(self, Yard { ..old self, garden: @garden })
  claim every spot: Spot { @garden[spot] == cleared(first[spot], (old @garden)[spot]) }

  for spot, edit tile in @garden {
    if tile is :piece(_) and first[spot] == :lawn { tile = :lawn }
  }
}

pub spec fn cleared(first: Tile, now: Tile) -> Tile {
  if first == :lawn and now is :piece(_) { :lawn } else { now }
}
