// Works out what's most likely to be in the way, in a yard where no challenge can be found.
import ./walking { Distances }
import ./yard { Yard }

// With no lawn to dig, it matters whether he can reach a hole, which could be raked over, and
// whether he's cut off from lawn that he could dig.
pub type Hindrance =
  | no_lawn(reaches_hole: Bool, is_cut_off: Bool)
  | bone_in_mouth
  | no_landmarks
  | nothing_obvious

pub fn find(yard: Yard) -> Hindrance {
  if yard.search().choose() is none { return why_no_lawn(yard) }
  if yard.is_carrying() { return :bone_in_mouth }
  if yard.clues().is_empty() { :no_landmarks } else { :nothing_obvious }
}

fn why_no_lawn(yard: Yard) -> Hindrance {
  search = yard.search()
  walks = Distances(yard.garden, yard.dog)
  var reaches_hole = false, is_cut_off = false
  for spot, tile in yard.garden {
    is_in_reach = walks.steps[spot] is not none
    if is_in_reach and tile == :hole { reaches_hole = true }
    if not is_in_reach and search.can_dig(spot) { is_cut_off = true }
  }

  :no_lawn(reaches_hole, is_cut_off)
}
