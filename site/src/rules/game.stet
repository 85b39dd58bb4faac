// One garden in play, with the limits of its job or challenge on top of the yard's own rules.
import json { Json }
import ./challenge { Challenge, Tally }
import ./garden { Garden, Piece, Species, Tile, grown_age }
import ./grid { Spot }
import ./lawful
import ./outing { Outing }
import ./plots { Plot, PlotName }
import ./puzzle
import ./setter
import ./terms { Rosette, Standing, Terms, added, keeps_to, only_lawn_changed, pieces_added }
import ./tools { Refusal, SpotTool, Tool }
import ./yard { Appeal, Yard, cleared, older_by }

pub type Game {
  pub readonly name: PlotName,
  pub readonly yard: Yard,
  pub readonly days_gone: Size = 0,
  // This is the most pieces that were out on any one day.
  pub readonly pieces_used: Int = 0,
  // This is how each flag looked to him as he last set out. Older saves lack it.
  pub readonly appeals: List<Appeal> = [],
  pub readonly challenge: Challenge? = none,
  pub readonly tally: Tally = Tally {},
  // This is for the challenge that has just been won, until the next outing or challenge.
  pub readonly prize: Rosette? = none,
}
  // The number of bones never changes.
  claim @yard.bones.size == @name.plot().plan.bones.size
  // Between outings he's on his mat, which never moves.
  claim @yard.home == @name.plot().plan.home and @yard.dog == @yard.home
  claim if terms_of(@name, @challenge) is some(terms) { keeps_to(terms, @yard.garden, @days_gone) }
  // A challenge is only in your own garden, its flags were set on lawn, and it ends once it's won.
  claim if @challenge is some(open) {
    @name.plot().job is none
      and (every flag in open.puzzle.flags { open.garden[flag] == :lawn })
      and any flag in open.puzzle.flags { not @yard.garden[flag].is_tree() }
  }
  // This is part of `keeps_to`. Saying it again lets a proof use it without working out the terms.
  claim if @challenge is some(open) { only_lawn_changed(open.garden, @yard.garden) }
  claim @pieces_used >= 0
  claim every method { @name == old @name }
  // Nothing but letting him out moves a bone or takes a day.
  claim every method except [let_out] {
    @yard.bones == (old @yard).bones
      and @yard.wanted == (old @yard).wanted
      and @days_gone == old @days_gone
  }
  claim every method except [let_out, set_challenge] { @pieces_used == old @pieces_used }
  claim every method except [work] { @tally == old @tally }
  // All that stood in the garden as a challenge was set still does, even as that challenge ends.
  claim every method {
    if old @challenge is some(open) {
      only_lawn_changed(open.garden, @yard.garden) and (@challenge is none or @challenge == open)
    }
  }
  // A hole that has been won at a flag is never lost, and nor is the tree that's planted in it.
  claim every method {
    every flag in (old self).flags() {
      (was, now) = ((old @yard).garden[flag], @yard.garden[flag])
      if was is :hole | :tree(_, _) { now == was or now.is_tree() }
    }
  }

fn terms_of(name: PlotName, challenge: Challenge?) -> Terms? {
  if challenge is some(open) { open.terms() } else { name.plot().terms() }
}

pub Game is Json

pub fn Game.new(name: PlotName) -> Game {
  claim result.name == name and result.is_fresh()

  Game { name, yard: Yard(name.plot().plan) }
}

pub spec fn Game.is_fresh(self) -> Bool {
  plan = @plot().plan
  @days_gone == 0
    and @pieces_used == 0
    and @yard.garden == plan.garden
    and every i, spot in plan.bones { @yard.bones[i].place == :buried(spot) }
}

pub fn Game.plot(self) -> read Plot { @name.plot() }

// It's none if there are no limits.
pub fn Game.terms(self) -> Terms? {
  claim (result is none) == (@plot().job is none and @challenge is none)
  claim if result is some(terms) and @plot().job is some(job) {
    terms.garden == @plot().plan.garden
      and terms.flags == @plot().plan.flags
      and terms.barrow == job.barrow
      and terms.par == job.par
      and terms.last_day == job.days
  }

  claim if result is some(terms) and @challenge is some(open) {
    terms.garden == open.garden
      and terms.flags == open.puzzle.flags
      and terms.par == open.puzzle.answer.size
      and terms.last_day == open.days_gone + 1
  }

  terms_of(@name, @challenge)
}

pub fn Game.flags(self) -> List<Spot> { @terms()?.flags else [] }

pub fn Game.flags_planted(self) -> Int { @flags().count(flag => @yard.garden[flag].is_tree()) }

pub fn Game.flags_with_holes(self) -> Int { @flags().count(flag => @yard.garden[flag] == :hole) }

pub spec fn Game.is_all_planted(self) -> Bool {
  @terms() is some(terms) and every flag in terms.flags { @yard.garden[flag].is_tree() }
}

pub spec fn Game.is_all_dug(self) -> Bool {
  @terms() is some(terms)
    and every flag in terms.flags { @yard.garden[flag] is :hole | :tree(_, _) }
}

pub fn Game.standing(self) -> Standing {
  claim (result == :finished) == @is_all_planted()
  claim (result == :ready_to_plant) == (@is_all_dug() and not @is_all_planted())
  claim (result == :out_of_days) == (not @is_all_dug() and @terms()?.last_day == @days_gone)

  terms = @terms() else return :laying_out
  terms.standing(@yard.garden, @days_gone)
}

pub fn Game.rosette(self) -> Rosette? {
  claim (result is not none) == @is_all_planted()
  claim (result == :gold)
    == (@is_all_planted() and @plot().job is some(job) and @pieces_used <= job.par)

  terms = try @plot().terms()
  if terms.is_all_planted(@yard.garden) { terms.rosette_for(@pieces_used) } else { none }
}

// These are the pieces that stand where there was lawn as the job or the challenge began.
pub fn Game.pieces_out(self) -> List<Piece> {
  claim if @terms() is some(terms) { are_added(result, terms.garden, @yard.garden) }

  first = @terms()?.garden else return []
  var pieces = List<Piece>()
  for spot, tile in @yard.garden {
    invariant are_added(pieces, first[..spot], @yard.garden[..spot])

    if tile is :piece(piece) and first[spot] == :lawn { pieces.push(piece) }
  }

  pieces
}

spec fn are_added(pieces: [Piece], first: [Tile], now: [Tile]) -> Bool {
  pieces.size == pieces_added(first, now)
    and every piece: Piece { pieces.count_of(piece) == added(piece, first, now) }
}

// It's none if there's no limit.
pub fn Game.left_in_barrow(self, piece: Piece) -> Int? {
  claim (result is none) == (@terms() is none)
  claim if @terms() is some(terms) and result is some(left) {
    0 <= left and left + added(piece, terms.garden, @yard.garden) == terms.barrow.count_of(piece)
  }

  prove Piece.all[Int(piece)] == piece
  terms = try @terms()
  terms.barrow.count(other => other == piece) - @pieces_out().count(other => other == piece)
}

pub fn Game.tools(self) -> List<Tool> {
  var tools = List<Tool>()
  terms = @terms()
  for piece in Piece.all {
    if terms?.barrow.has(piece) else true { tools.push(:on_spot(:piece(piece))) }
  }

  for species in Species.all {
    if (terms?.species else species) == species { tools.push(:on_spot(:sapling(species))) }
  }

  tools.push(:on_spot(:rake))
  tools.push(:move)
  tools
}

// Uses a tool on one spot. Planting the last flag finishes a job, or wins a challenge.
pub fn Game.work(edit self, tool: SpotTool, spot: Spot) {
  claim if fails { identical(self, old self) }
  claim if lawful.is_forbidden(old self, tool, spot) { fails }

  // Fair work is accepted, and does what was asked.
  claim if lawful.fair_result(old self, tool, spot) is some(tile) {
    succeeds
      and @yard.garden[spot] == if @is_all_planted() { older_by(grown_age, tile) } else { tile }
  }

  claim lawful.plants_only_in_holes(old self, self)
  claim lawful.changes_only(spot, old self, self)
  claim lawful.wins_just_at_last_flag(old self, self)

  terms = @terms() else return @yard.work(tool, spot)
  if @refusal_to_work(terms, tool, spot) is some(refusal) { fail refusal }
  prove if tool is :piece(piece) and @yard.garden[spot] == :lawn {
    added(piece, terms.garden, @yard.garden) < terms.barrow.count_of(piece)
  }

  @yard.work(tool, spot)
  prove keeps_to(terms, @yard.garden, @days_gone)
  if not terms.is_all_planted(@yard.garden) { return }

  if @challenge is none {
    // A finished job is shown as it will look once its trees have grown.
    @yard.grow_trees_fully()
  } else {
    @prize = challenge.win(edit @challenge, edit @yard, edit @tally, @pieces_used)
  }
}

// These are the refusals that a job or a challenge adds to the yard's own.
fn Game.refusal_to_work(self, terms: Terms, tool: SpotTool, spot: Spot) -> Refusal? {
  standing = terms.standing(@yard.garden, @days_gone)
  if standing == :finished { return :job_finished }
  if standing == :out_of_days { return :out_of_days }
  if terms.garden[spot] == :hole { return :old_hole }
  if tool is :sapling(_) { return none }
  if terms.flags.has(spot) { return :kept_for_tree }
  if terms.garden[spot] is :piece(_) | :tree(_, _) {
    return if @challenge is none { :not_yours } else { :was_there }
  }

  if tool is :piece(piece) and @yard.garden[spot] == :lawn and @left_in_barrow(piece) == 0 {
    return :none_left
  }

  none
}

// Returns the piece or the tree on a spot, or fails with why it can't be picked up.
pub fn Game.movable_at(self, spot: Spot) -> Tile {
  claim succeeds == lawful.can_pick_up(self, spot)
  claim if succeeds { result == @yard.garden[spot] }

  thing = @yard.movable_at(spot)

  // A job or a challenge lets you move just what it would let you rake away.
  if @terms() is some(terms) and @refusal_to_work(terms, :rake, spot) is some(refusal) {
    fail refusal
  }

  thing
}

pub fn Game.move(edit self, from: Spot, to: Spot) {
  claim succeeds == lawful.can_move(old self, from, to)
  claim if fails { identical(self, old self) }

  // The thing goes where it was asked to, and leaves lawn behind. Nothing else changes.
  spec was = (old @yard).garden
  claim if succeeds {
    @yard.garden == was.with_item_at(to, was[from]).with_item_at(from, :lawn)
  }

  claim identical(self, Game { ..old self, yard: @yard })

  // No piece or tree is added or lost. A tree of another age would be another tile.
  claim every kind: Tile {
    if kind is :piece(_) | :tree(_, _) {
      @yard.garden.count(tile => tile == kind) == was.count(tile => tile == kind)
    }
  }

  claim every piece: Piece { @left_in_barrow(piece) == (old self).left_in_barrow(piece) }

  // A win would grow trees or take pieces away, so no move is one.
  claim @is_all_planted() == (old self).is_all_planted()

  thing = @movable_at(from)
  if @terms()?.refusal_to_move(@yard.garden, thing, to) is some(refusal) { fail refusal }
  @yard.move(from, to)
}

// Plays a day. It's none if the job has no more days, or needs no more holes.
pub fn Game.let_out(edit self) -> Outing? {
  claim (result is not none) == ((old self).standing() == :laying_out)
  claim if result is none { identical(self, old self) }
  claim if result is some(day) {
    day.before == old @yard and day.is_followed_by(@yard) and @days_gone == old @days_gone + 1
  }

  claim if result is not none and @terms() is some(terms) {
    @pieces_used == max(old @pieces_used, pieces_added(terms.garden, (old @yard).garden))
  }

  claim if result is not none { @yard == puzzle.morning_after(old @yard) }
  claim @challenge == old @challenge
  claim if result is not none {
    @appeals == @flags().map(flag => (old @yard).appeal_of(flag))
  }

  if @standing() != :laying_out { return none }
  @appeals = @flags().map(flag => @yard.appeal_of(flag))
  @pieces_used = max(@pieces_used, @pieces_out().size)
  @days_gone += 1
  @prize = none
  outing.let_out(edit @yard)
}

// Returns false if there's a job or a challenge already, or if no fair one is found.
pub fn Game.set_challenge(edit self) -> Bool {
  claim @yard == old @yard
  claim if result {
    (old self).terms() is none
      and @pieces_used == 0
      and @challenge is some(open)
      and open.puzzle == setter.devise(@yard, @tally.wins)
      and open.puzzle.is_fair(@yard)
      and open.garden == @yard.garden
      and open.days_gone == @days_gone
  } else {
    identical(self, old self) and (@terms() is not none or setter.has_none_of_one_piece(@yard))
  }

  if @terms() is not none { return false }
  found = setter.devise(@yard, @tally.wins) else return false
  spares = setter.spares(@yard, @tally.wins)
  @challenge = Challenge { puzzle: found, spares, garden: @yard.garden, days_gone: @days_gone }
  @pieces_used = 0
  @appeals = []
  @prize = none
  true
}

// Returns false if no challenge is open.
pub fn Game.give_up(edit self) -> Bool {
  claim result == (old @challenge is not none) and @challenge is none
  claim if old @challenge is some(open) {
    every spot: Spot {
      @yard.garden[spot] == cleared(open.garden[spot], (old @yard).garden[spot])
    }
  } else {
    identical(self, old self)
  }

  challenge.end(edit @challenge, edit @yard) is not none
}
