// What a job or a challenge asks for, and the limits that it sets.
import json { Json }
import ./garden { Garden, Piece, Species, Tile }
import ./grid { Spot }
import ./tools { Refusal }

pub data Terms {
  // This is the garden as the job began or the challenge was set. All that it had must stay.
  garden: Garden,
  flags: List<Spot>,
  barrow: List<Piece>,
  par: Int,
  // It's none if any will do.
  species: Species?,
  // It's lost if a flag has no hole once this many days have gone.
  last_day: Int,
}

pub type Standing = laying_out | ready_to_plant | finished | out_of_days
pub type Rosette = silver | gold

pub Rosette is Json

pub fn Terms.is_all_planted(self, garden: Garden) -> Bool {
  @flags.all(flag => garden[flag].is_tree())
}

pub fn Terms.standing(self, garden: Garden, days_gone: Int) -> Standing {
  if @is_all_planted(garden) { return :finished }
  if @flags.all(flag => garden[flag] is :hole | :tree(_, _)) { return :ready_to_plant }
  if days_gone < @last_day { :laying_out } else { :out_of_days }
}

pub fn Terms.rosette_for(self, pieces_used: Int) -> Rosette {
  if pieces_used <= @par { :gold } else { :silver }
}

// These are the refusals that the terms add to the yard's own, for putting a thing down with Move.
pub fn Terms.refusal_to_move(self, garden: Garden, thing: Tile, to: Spot) -> Refusal? {
  if @garden[to] == :hole { return :old_hole }
  if not @flags.has(to) { return none }
  if not thing.is_tree() { return :kept_for_tree }

  // Filling the last flag grows a job's trees, or clears away a challenge's pieces.
  var filled = copy garden
  filled[to] = thing
  if garden[to] == :hole and @is_all_planted(filled) { :needs_new_tree } else { none }
}

// A job or a challenge never runs over its days, or has more of any piece out than its barrow held.
// All that was there stays where it was, and no piece stands on a flag.
pub spec fn keeps_to(terms: Terms, garden: Garden, days_gone: Int) -> Bool {
  days_gone <= terms.last_day
    and (every piece in Piece.all {
      added(piece, terms.garden, garden) <= terms.barrow.count(other => other == piece)
    })
    and only_lawn_changed(terms.garden, garden)
    and every flag in terms.flags { garden[flag] is not :piece(_) }
}

pub spec fn added(piece: Piece, first: [Tile], now: [Tile]) -> Int {
  now.count(tile => tile == :piece(piece)) - first.count(tile => tile == :piece(piece))
}

pub spec fn pieces_added(first: [Tile], now: [Tile]) -> Int {
  now.count(tile => tile is :piece(_)) - first.count(tile => tile is :piece(_))
}

pub spec fn only_lawn_changed(first: Garden, now: Garden) -> Bool {
  every spot, tile in first { tile == :lawn or still_stands(tile, now[spot]) }
}

// It's the same thing, though a young tree may have grown.
pub spec fn still_stands(was: Tile, now: Tile) -> Bool {
  now == was
    or (was is :tree(kind, age) and now is :tree(same, later) and same == kind and later > age)
}
